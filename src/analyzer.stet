// The controller's cycle: choose a gas, run it, and publish or reject what was measured.
import ./calibration {
  Calibration, factory, has_excessive_unidentified_area, is_good_reference, matches_certificate,
  measure_reference,
}
import ./gas { Component, Composition }
import ./instrument { Instrument, Stream }
import ./matching { NamedPeak, is_in_order, name_peaks, peak_of }
import ./integrator { Chromatogram, Peak }
import ./rejection { Rejection }
import ./sequencer { BackflushTick, Plan, Sequencer, has_been_steady, has_kept_position }
import ./tolerance { is_near, is_within_percent }
import ./valve_timing {
  can_time_valve, is_mistimed, pentane_times_valve, right_backflush_tick, right_tick,
  splits_cleanly,
}

part cycle_rules

pub type SampleCount = Int where it >= 1

pub type Outcome = published(Composition) | rejected(Rejection)

// What one cycle did. Its backflush time is the one that it ran with.
pub data Cycle { stream: Stream, backflush_tick: BackflushTick, outcome: Outcome }

pub type Analyzer {
  sequencer: Sequencer = Sequencer(),
  pub readonly backflush_tick: BackflushTick,
  pub readonly holds_valve: Bool,  // whether that time was agreed, so that no run may move it
  samples_per_reference: SampleCount,
  calibration: Calibration = factory,
  samples_left: Int = 0,  // before reference gas is due
  was_rejected: Bool = false,
}
  // Whenever a sample may be run, the valve is timed by the reference run that will measure it, or
  // is held within 4% of that time.
  claim if @samples_left > 0 {
    wanted = 960 * @calibration.ticks[Int(Component.pentane)] / 10_500
    if @holds_valve {
      is_within_percent(@backflush_tick, wanted, percent: 4)
    } else {
      @backflush_tick == wanted
    }
  }

pub fn Analyzer.new(
  backflush_tick: BackflushTick,
  samples_per_reference: SampleCount,
  holds_valve: Bool = false,
) -> Analyzer {
  // The first cycle is of reference gas, so no sample is measured by the factory's figures.
  claim result.samples_left == 0
  claim result.backflush_tick == backflush_tick and result.holds_valve == holds_valve
  claim result.samples_per_reference == samples_per_reference

  Analyzer { backflush_tick, holds_valve, samples_per_reference }
}

pub fn Analyzer.run_cycle(edit self) -> Cycle {
  // Each of these rules is spelled out in cycle_rules.stet.
  claim keeps_the_schedule(old self, self, result)
  claim works_the_valves(result)
  claim heeds_the_readings(old self, self, result)
  claim times_the_valve(old self, self, result)
  claim publishes_only_good_runs(self, result)
  claim publishes_every_good_run(self, result)
  claim measures_by_the_last_reference(old self, self, result)

  // After a rejection, the columns get five minutes more to clear.
  claim @was_rejected == (result.outcome is :rejected(_))
  claim before Instrument.inject() {
    if old @was_rejected { has_been_steady(ticks: 16_500) }
  }

  stream: Stream = if @samples_left > 0 { :sample } else { :reference }
  plan = Plan { stream, backflush_tick: @backflush_tick, clears_columns: @was_rejected }
  outcome = Outcome.published(@analyze(plan)) catch reason { Outcome.rejected(reason) }

  // Whatever spoiled a run may have left gas in the columns, or changed the instrument.
  @was_rejected = outcome is :rejected(_)
  if @was_rejected { @samples_left = 0 }
  Cycle { stream, backflush_tick: plan.backflush_tick, outcome }
}

fn Analyzer.analyze(edit self, plan: Plan) -> Composition {
  proved require (plan.stream is :sample) == (@samples_left > 0)

  found = @sequencer.run(plan)
  match plan.stream {
    :reference => @analyze_reference(found)
    :sample => @analyze_sample(found)
  }
}

fn Analyzer.analyze_reference(edit self, found: Chromatogram) -> Composition {
  proved require @samples_left <= 0

  // The factory's pattern is used each time, so that one bad calibration can't lead to another.
  named = name_peaks(found.peaks, factory.ticks, @backflush_tick, :wide)
  wanted_tick = right_backflush_tick(named)
  was_mistimed = is_mistimed(@backflush_tick, wanted_tick)
  if @holds_valve {
    if was_mistimed { fail Rejection.held_valve_mistimed(wanted_tick) }
  } else {
    @backflush_tick = wanted_tick
    if was_mistimed { fail Rejection.valve_mistimed(wanted_tick) }
  }

  // This has to come after the valve is timed, since a late valve's hexane may be what was cut off.
  if found.is_cut_off { fail Rejection.cut_off }

  (measured, calibration) = measure_reference(named)
  proof pentane_times_valve(named)
  @calibration = calibration
  @samples_left = @samples_per_reference
  measured
}

fn Analyzer.analyze_sample(edit self, found: Chromatogram) -> Composition {
  if found.is_cut_off { fail Rejection.cut_off }
  named = name_peaks(found.peaks, @calibration.ticks, @backflush_tick, :narrow)

  // A sample may have nothing but methane to show whether the valve's time still holds.
  methane = peak_of(named, :methane) else fail Rejection.missing(:methane)
  if named.any(each => has_drifted(each, @calibration)) { fail Rejection.drifted }

  @samples_left = if brings_reference_early(methane, @calibration) { 0 } else { @samples_left - 1 }
  measured = @calibration.measure_sample(named)

  // A held valve may have been 4% off already, and with a sample's own 4% that can be too much.
  if @holds_valve and not splits_cleanly(@backflush_tick, named, @calibration) {
    fail Rejection.drifted_from_held_valve
  }

  measured
}

// Whether a sample's peak is too far from its time in the reference run for the valve's time to
// still hold. The heavies' time follows the valve's, so it says nothing about the columns.
fn has_drifted(named: NamedPeak, calibration: Calibration) -> Bool {
  component = named.component else return false
  component is not :heavies
    and not is_near(named.peak.tick, calibration.ticks[Int(component)], percent: 4)
}

// Reference gas is due once methane is halfway to that limit, before a sample is lost to it.
fn brings_reference_early(methane: Peak, calibration: Calibration) -> Bool {
  not is_near(methane.tick, calibration.ticks[Int(Component.methane)], percent: 2)
}
