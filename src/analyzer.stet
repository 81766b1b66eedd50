// The controller's cycle: choose a gas, run it, and publish or reject what was measured.
import ./calibration { Calibration, factory, has_excessive_unidentified_area, measure_reference }
import ./gas { Component, Composition }
import ./instrument { Stream }
import ./matching { is_in_order, name_peaks, peak_of }
import ./integrator { Chromatogram }
import ./rejection { Rejection }
import ./sequencer { BackflushTick, Plan, Sequencer }
import ./valve_timing { fit, right_backflush_tick }

pub type SampleCount = Int where it >= 1

pub type Outcome = published(Composition) | rejected(Rejection)

// What one cycle did. Its backflush time is the one that it ran with.
pub data Cycle { stream: Stream, backflush_tick: BackflushTick, outcome: Outcome }

pub type Analyzer {
  sequencer: Sequencer = Sequencer(),
  backflush_tick: BackflushTick,
  samples_per_reference: SampleCount,
  calibration: Calibration = factory,
  samples_left: Int = 0,  // before reference gas is due
  was_rejected: Bool = false,
}

pub fn Analyzer.new(backflush_tick: BackflushTick, samples_per_reference: SampleCount) -> Analyzer {
  Analyzer { backflush_tick, samples_per_reference }
}

pub fn Analyzer.run_cycle(edit self) -> Cycle {
  // A composition is only published for an undisturbed run, whose peaks were named in order and
  // left little area unidentified.
  claim if result.outcome is :published(_) {
    any Sequencer.run(_, _) returned found {
      not found.is_cut_off and any name_peaks(peaks, _, _) returned named {
        peaks == found.peaks and is_in_order(named) and not has_excessive_unidentified_area(named)
      }
    }
  }

  // Only reference gas moves the valve, and after a rejection no sample is run until it has passed.
  claim if result.stream is :sample { @backflush_tick == old @backflush_tick }
  claim (result.stream is :sample) == (old @samples_left > 0)
  claim if result.outcome is :rejected(_) { @samples_left == 0 }

  stream: Stream = if @samples_left > 0 { :sample } else { :reference }
  plan = Plan { stream, backflush_tick: @backflush_tick, clears_columns: @was_rejected }
  outcome = Outcome.published(@analyze(plan)) catch reason { Outcome.rejected(reason) }

  // Whatever spoiled a run may have left gas in the columns, or changed the instrument.
  @was_rejected = outcome is :rejected(_)
  if @was_rejected { @samples_left = 0 }
  Cycle { stream, backflush_tick: plan.backflush_tick, outcome }
}

fn Analyzer.analyze(edit self, plan: Plan) -> Composition {
  found = @sequencer.run(plan)
  match plan.stream {
    :reference => @analyze_reference(found)
    :sample => @analyze_sample(found)
  }
}

fn Analyzer.analyze_reference(edit self, found: Chromatogram) -> Composition {
  // The factory's pattern is used each time, so that one bad calibration can't lead to another.
  named = name_peaks(found.peaks, factory.ticks, @backflush_tick)
  used_tick = replace(edit @backflush_tick, right_backflush_tick(named))
  if fit(used_tick, @backflush_tick) is :bad { fail Rejection.valve_mistimed(@backflush_tick) }

  // This has to come after the valve is moved, since a late valve's hexane may be what was cut off.
  if found.is_cut_off { fail Rejection.cut_off }

  (measured, calibration) = measure_reference(named)
  @calibration = calibration
  @samples_left = @samples_per_reference
  measured
}

fn Analyzer.analyze_sample(edit self, found: Chromatogram) -> Composition {
  if found.is_cut_off { fail Rejection.cut_off }
  named = name_peaks(found.peaks, @calibration.ticks, @backflush_tick)

  // A sample may have no pentane, so its methane has to show whether the valve's time still holds.
  methane = peak_of(named, :methane) else fail Rejection.missing(:methane)
  match fit(methane.tick, @calibration.ticks[Int(Component.methane)]) {
    :good => @samples_left -= 1
    :fair => @samples_left = 0
    :bad => fail Rejection.drifted
  }

  @calibration.measure_sample(named)
}
