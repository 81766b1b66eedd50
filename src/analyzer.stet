// The controller's cycle: choose a gas, run it, and publish or reject what was measured.
import ./calibration {
  Calibration, factory, has_excessive_unidentified_area, is_good_reference, matches_certificate,
  measure_reference,
}
import ./gas { Component, Composition }
import ./instrument { Instrument, Stream }
import ./matching { NamedPeak, is_in_order, name_peaks, peak_of }
import ./integrator { Chromatogram, Peak }
import ./rejection { Rejection }
import ./sequencer { BackflushTick, Plan, Sequencer, has_been_steady, has_kept_position }
import ./tolerance { is_near, is_within_percent }
import ./valve_timing {
  can_time_valve, is_mistimed, pentane_times_valve, right_backflush_tick, right_tick,
  splits_cleanly,
}

pub type SampleCount = Int where it >= 1

pub type Outcome = published(Composition) | rejected(Rejection)

// What one cycle did. Its backflush time is the one that it ran with.
pub data Cycle { stream: Stream, backflush_tick: BackflushTick, outcome: Outcome }

pub type Analyzer {
  sequencer: Sequencer = Sequencer(),
  pub readonly backflush_tick: BackflushTick,
  pub readonly holds_valve: Bool,  // whether that time was agreed, so that no run may move it
  samples_per_reference: SampleCount,
  calibration: Calibration = factory,
  samples_left: Int = 0,  // before reference gas is due
  was_rejected: Bool = false,
}
  // Whenever a sample may be run, the valve is timed by the reference run that will measure it, or
  // is held within 4% of that time.
  claim if @samples_left > 0 {
    wanted = 960 * @calibration.ticks[Int(Component.pentane)] / 10_500
    if @holds_valve {
      is_within_percent(@backflush_tick, wanted, percent: 4)
    } else {
      @backflush_tick == wanted
    }
  }

pub fn Analyzer.new(
  backflush_tick: BackflushTick,
  samples_per_reference: SampleCount,
  holds_valve: Bool = false,
) -> Analyzer {
  // The first cycle is of reference gas, so no sample is measured by the factory's figures.
  claim result.samples_left == 0
  claim result.backflush_tick == backflush_tick and result.holds_valve == holds_valve
  claim result.samples_per_reference == samples_per_reference

  Analyzer { backflush_tick, holds_valve, samples_per_reference }
}

pub fn Analyzer.run_cycle(edit self) -> Cycle {
  // A cycle is one run, of the gas that it names.
  claim Sequencer.run.calls.size == 1
  claim Instrument.select called
    and every Instrument.select(chosen) returned _ { chosen == result.stream }

  // The valve switches once after an injection, on the very tick that the cycle names.
  claim Instrument.inject.calls.size <= 1
  claim Instrument.backflush.calls.size == Instrument.inject.calls.size
  claim after Instrument.inject() returned _ { Instrument.read.calls.size == 15_000 }
  claim after Instrument.backflush() returned _ {
    Instrument.read.calls.size == 15_000 - result.backflush_tick
  }

  claim result.backflush_tick == old @backflush_tick

  // Nothing moves a held valve, or lets go of it.
  claim @holds_valve == old @holds_valve
  claim if @holds_valve { @backflush_tick == old @backflush_tick }

  // After a rejection, the columns get five minutes more to clear.
  claim @was_rejected == (result.outcome is :rejected(_))
  claim before Instrument.inject() {
    if old @was_rejected { has_been_steady(ticks: 16_500) }
  }

  // Nothing is published, and the valve's time isn't moved, unless the valve was where it should be
  // in every reading of the run. A run in which it was is never said to have had it elsewhere.
  claim if result.outcome is :published(_) or @backflush_tick != old @backflush_tick {
    Instrument.inject called and has_kept_position(result.backflush_tick)
  }

  claim if result.outcome is :rejected(:valve_out_of_position) {
    Instrument.inject called and not has_kept_position(result.backflush_tick)
  }

  // A composition is only published for an undisturbed run, whose peaks were named in order and
  // left little area unidentified.
  claim if result.outcome is :published(_) {
    any Sequencer.run(_, _) returned found {
      not found.is_cut_off and any name_peaks(peaks, _, _, _) returned named {
        peaks == found.peaks and is_in_order(named) and not has_excessive_unidentified_area(named)
      }
    }
  }

  // A published reference run had its valve within 4% of the time that its own peaks call for. Its
  // shares are those peaks' by the factory's figures, and they become the calibration.
  claim if result.stream is :reference and result.outcome is :published(measured) {
    any Sequencer.run(_, _) returned found {
      named = name_peaks(found.peaks, factory.ticks, result.backflush_tick, :wide)
      was_well_timed(named, result.backflush_tick)
        and factory.gives(named, measured)
        and factory.fills_loop(named, percent: 20)
        and matches_certificate(measured)
        and @calibration.is_from(named)
    }
  }

  // A published sample has methane, and each of its named peaks but C6+ came within 4% of its time
  // in the calibration. Its shares are its own peaks' by that calibration.
  claim if result.stream is :sample and result.outcome is :published(measured) {
    any Sequencer.run(_, _) returned found {
      named = name_peaks(found.peaks, @calibration.ticks, result.backflush_tick, :narrow)
      is_good_sample(named, @calibration)
        and @calibration.gives(named, measured)
        and @suits_valve(named)
    }
  }

  // Held or not, the valve never cuts into a published sample's pentane or lets its hexane through,
  // as far as the time of its own pentane peak shows.
  claim if result.stream is :sample and result.outcome is :published(_) {
    any Sequencer.run(_, _) returned found {
      named = name_peaks(found.peaks, @calibration.ticks, result.backflush_tick, :narrow)
      if peak_of(named, :pentane) is some(pentane) {
        is_between_pentane_and_hexane(result.backflush_tick, pentane.tick)
      }
    }
  }

  // The calibration is always from the last reference run that was published.
  claim if result.stream is :sample or result.outcome is :rejected(_) {
    @calibration == old @calibration
  }

  // A sample that's within every limit is published. Past 2%, it brings the reference gas forward.
  claim every Sequencer.run(_, _) returned found {
    named = name_peaks(found.peaks, @calibration.ticks, result.backflush_tick, :narrow)
    has_stayed = has_methane_within(named, @calibration, percent: 2)
    is_good = is_good_sample(named, @calibration) and @suits_valve(named)
    if result.stream is :sample and not found.is_cut_off and is_good {
      result.outcome is :published(_)
        and @samples_left == if has_stayed { old @samples_left - 1 } else { 0 }
    }
  }

  // A reference run that's within every limit is published too, and starts the count of samples.
  claim every Sequencer.run(_, _) returned found {
    named = name_peaks(found.peaks, factory.ticks, result.backflush_tick, :wide)
    is_good = was_well_timed(named, result.backflush_tick) and is_good_reference(named)
    if result.stream is :reference and not found.is_cut_off and is_good {
      result.outcome is :published(_)
    }
  }

  claim @samples_per_reference == old @samples_per_reference
  claim if result.stream is :reference and result.outcome is :published(_) {
    @samples_left == @samples_per_reference
  }

  // If a reference run's peaks give a valve time, a valve that isn't held moves there, even after a
  // rejection.
  claim every Sequencer.run(_, _) returned found {
    named = name_peaks(found.peaks, factory.ticks, result.backflush_tick, :wide)
    wanted = if can_time_valve(named) { right_tick(named) } else { result.backflush_tick }
    if result.stream is :reference and not @holds_valve { @backflush_tick == wanted }
  }

  // A held valve that's over 4% from that time rejects the run, with the time as the reason.
  claim every Sequencer.run(_, _) returned found {
    named = name_peaks(found.peaks, factory.ticks, result.backflush_tick, :wide)
    is_off = can_time_valve(named) and not was_well_timed(named, result.backflush_tick)
    if result.stream is :reference and @holds_valve and is_off {
      result.outcome is :rejected(:held_valve_mistimed(tick)) and tick == right_tick(named)
    }
  }

  // A run that the sequencer rejects keeps its reason, and leaves the valve alone.
  claim every Sequencer.run(_, _) failed reason {
    result.outcome == :rejected(reason) and @backflush_tick == old @backflush_tick
  }

  // Only reference gas moves the valve, and after a rejection no sample is run until it has passed.
  claim if result.stream is :sample { @backflush_tick == old @backflush_tick }
  claim (result.stream is :sample) == (old @samples_left > 0)
  claim if result.outcome is :rejected(_) { @samples_left == 0 }

  stream: Stream = if @samples_left > 0 { :sample } else { :reference }
  plan = Plan { stream, backflush_tick: @backflush_tick, clears_columns: @was_rejected }
  outcome = Outcome.published(@analyze(plan)) catch reason { Outcome.rejected(reason) }

  // Whatever spoiled a run may have left gas in the columns, or changed the instrument.
  @was_rejected = outcome is :rejected(_)
  if @was_rejected { @samples_left = 0 }
  Cycle { stream, backflush_tick: plan.backflush_tick, outcome }
}

spec fn was_well_timed(named: [NamedPeak], used_tick: Int) -> Bool {
  can_time_valve(named) and is_within_percent(used_tick, right_tick(named), percent: 4)
}

spec fn is_good_sample(named: [NamedPeak], calibration: Calibration) -> Bool {
  has_methane_within(named, calibration, percent: 4)
    and has_peaks_within(named, calibration, percent: 4)
    and not has_excessive_unidentified_area(named)
    and calibration.fills_loop(named, percent: 3)
}

// A held valve has to be in the gap that a sample's pentane shows. If the sample has C6+ but no
// pentane, that's taken to have moved twice as far as its methane.
spec fn Analyzer.suits_valve(self, named: [NamedPeak]) -> Bool {
  if not @holds_valve { return true }
  if peak_of(named, :pentane) is some(pentane) {
    return is_between_pentane_and_hexane(@backflush_tick, pentane.tick)
  }

  if peak_of(named, :heavies) is none { return true }
  methane = peak_of(named, :methane) else return false
  usual = @calibration.ticks[Int(Component.methane)]
  stretched = @calibration.ticks[Int(Component.pentane)] * (usual + 2 * (methane.tick - usual))
  usual != 0 and is_between_pentane_and_hexane(@backflush_tick, stretched / usual)
}

// From 8.58% of the time of pentane's peak, to 10.42% of it less 0.86 seconds.
spec fn is_between_pentane_and_hexane(backflush_tick: Int, pentane_tick: Int) -> Bool {
  858 * pentane_tick <= 10_000 * backflush_tick <= 1042 * pentane_tick - 430_000
}

spec fn has_methane_within(named: [NamedPeak], calibration: Calibration, percent: Int) -> Bool {
  methane = peak_of(named, :methane) else return false
  is_within_percent(methane.tick, calibration.ticks[Int(Component.methane)], percent)
}

spec fn has_peaks_within(named: [NamedPeak], calibration: Calibration, percent: Int) -> Bool {
  every each in named {
    if each.component is some(component) and component is not :heavies {
      is_within_percent(each.peak.tick, calibration.ticks[Int(component)], percent)
    }
  }
}

fn Analyzer.analyze(edit self, plan: Plan) -> Composition {
  proved require (plan.stream is :sample) == (@samples_left > 0)

  found = @sequencer.run(plan)
  match plan.stream {
    :reference => @analyze_reference(found)
    :sample => @analyze_sample(found)
  }
}

fn Analyzer.analyze_reference(edit self, found: Chromatogram) -> Composition {
  proved require @samples_left <= 0

  // The factory's pattern is used each time, so that one bad calibration can't lead to another.
  named = name_peaks(found.peaks, factory.ticks, @backflush_tick, :wide)
  wanted_tick = right_backflush_tick(named)
  was_mistimed = is_mistimed(@backflush_tick, wanted_tick)
  if @holds_valve {
    if was_mistimed { fail Rejection.held_valve_mistimed(wanted_tick) }
  } else {
    @backflush_tick = wanted_tick
    if was_mistimed { fail Rejection.valve_mistimed(wanted_tick) }
  }

  // This has to come after the valve is timed, since a late valve's hexane may be what was cut off.
  if found.is_cut_off { fail Rejection.cut_off }

  (measured, calibration) = measure_reference(named)
  proof pentane_times_valve(named)
  @calibration = calibration
  @samples_left = @samples_per_reference
  measured
}

fn Analyzer.analyze_sample(edit self, found: Chromatogram) -> Composition {
  if found.is_cut_off { fail Rejection.cut_off }
  named = name_peaks(found.peaks, @calibration.ticks, @backflush_tick, :narrow)

  // A sample may have nothing but methane to show whether the valve's time still holds.
  methane = peak_of(named, :methane) else fail Rejection.missing(:methane)
  if named.any(each => has_drifted(each, @calibration)) { fail Rejection.drifted }

  @samples_left = if brings_reference_early(methane, @calibration) { 0 } else { @samples_left - 1 }
  measured = @calibration.measure_sample(named)

  // A held valve may have been 4% off already, and with a sample's own 4% that can be too much.
  if @holds_valve and not splits_cleanly(@backflush_tick, named, @calibration) {
    fail Rejection.drifted_from_held_valve
  }

  measured
}

// Whether a sample's peak is too far from its time in the reference run for the valve's time to
// still hold. The heavies' time follows the valve's, so it says nothing about the columns.
fn has_drifted(named: NamedPeak, calibration: Calibration) -> Bool {
  component = named.component else return false
  component is not :heavies
    and not is_near(named.peak.tick, calibration.ticks[Int(component)], percent: 4)
}

// Reference gas is due once methane is halfway to that limit, before a sample is lost to it.
fn brings_reference_early(methane: Peak, calibration: Calibration) -> Bool {
  not is_near(methane.tick, calibration.ticks[Int(Component.methane)], percent: 2)
}
