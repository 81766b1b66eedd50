// Takes the instrument through one run, a tick at a time: wait, inject, backflush and integrate.
import ./instrument {
  Instrument, Readings, Stream, carrier_pascals, oven_millidegrees, run_ticks, ticks_per_second,
}
import ./integrator { Chromatogram, Integrator, is_on_scale }
import ./oven { Thermostat }
import ./rejection { Condition, Rejection }
import ./spikes { SpikeWatch }

const millidegree_tolerance = 100
const pascal_tolerance = 2000

// How long the conditions have to hold before an injection. That also purges the sample loop.
const settle_ticks = 30 * ticks_per_second

const max_wait_ticks = 30 * 60 * ticks_per_second
const refill_tick = 5 * ticks_per_second

// The valve may switch from 12 to 28 seconds after the injection. Any later, and the heavies would
// come back among the light components.
pub type BackflushTick = Int where 12 * ticks_per_second <= it <= 28 * ticks_per_second

pub data Plan {
  stream: Stream,
  backflush_tick: BackflushTick,
  clears_columns: Bool = false,  // Wait a whole run longer, for what the last one left behind.
}

pub type Sequencer { thermostat: Thermostat = Thermostat() }

pub fn Sequencer.new() -> Sequencer { Sequencer {} }

// Within 0.1 degrees of 80, and 2 kPa of 400.
spec fn is_steady(answer: Readings?) -> Bool {
  readings = answer else return false
  79_900 <= readings.millidegrees <= 80_100 and 398_000 <= readings.pascals <= 402_000
}

// Whether so many of the latest readings were all steady.
pub spec fn has_been_steady(ticks: Int) -> Bool {
  reads = Instrument.read.calls
  reads.size >= ticks and every at in reads.size - ticks..reads.size { is_steady(reads[at].result) }
}

spec fn has_stayed_on_scale() -> Bool {
  every Instrument.read() returned readings { is_on_scale(readings.detector) }
}

// Returns the run's peaks, or fails with a Rejection.
pub fn Sequencer.run(edit self, plan: Plan) -> Chromatogram {
  // No sample is injected unless every reading of the last 30 seconds was steady.
  claim before Instrument.inject() { has_been_steady(ticks: 1500) }
  claim before Instrument.inject() {
    if plan.clears_columns { has_been_steady(ticks: 16_500) }
  }

  // The planned gas has been filling the loop for all of that time.
  claim Instrument.select called
  claim before Instrument.select(stream) { stream == plan.stream and Instrument.read never called }

  // The sample is never left to go down the slow column, even if the run is rejected.
  claim Instrument.inject.calls.size <= 1
  claim Instrument.backflush.calls.size == Instrument.inject.calls.size

  // The backflush comes on its planned tick, counted from the injection.
  claim after Instrument.inject() returned _ { Instrument.read.calls.size == 15_000 }
  claim after Instrument.backflush() returned _ {
    Instrument.read.calls.size == 15_000 - plan.backflush_tick
  }

  // The short column stays reversed to the run's end, and is then ready for the next one.
  claim after Instrument.forward() returned _ { Instrument.read never called }
  claim after Instrument.backflush() returned _ { Instrument.forward called }

  // A run that isn't rejected was injected, and was steady from then to its end.
  claim if succeeds { Instrument.inject called and has_been_steady(ticks: 15_000) }

  // The integrator is given just the run's readings, and none of them was off the scale.
  claim before Integrator.push(_, reading) {
    Instrument.inject called
      and last Instrument.read returned readings
      and readings.detector == reading
  }

  claim if succeeds { Integrator.push.calls.size == 15_000 }
  claim if succeeds {
    after Instrument.inject() returned _ { has_stayed_on_scale() }
  }

  claim if succeeds { last Integrator.finish returned found and found == result }

  // A steady instrument gets its sample, and only a flaw in the signal can then reject the run.
  claim if every Instrument.read() returned readings { is_steady(readings) } {
    Instrument.inject.calls.size == 1
      and (succeeds or fails Rejection.bad_signal(_) or fails Rejection.spike)
  }

  claim if fails Rejection.bad_signal(_) { Integrator.finish failed _ }

  Instrument.select(plan.stream)
  @wait_until_steady(if plan.clears_columns { settle_ticks + run_ticks } else { settle_ticks })

  // Once a sample is in, the valves go through their whole sequence, whatever else goes wrong.
  var integrator = Integrator(), watch = SpikeWatch(), upset: Condition? = none
  Instrument.inject()
  @record(refill_tick, edit integrator, edit watch, edit upset)
  Instrument.refill()
  @record(plan.backflush_tick - refill_tick, edit integrator, edit watch, edit upset)
  Instrument.backflush()
  @record(run_ticks - plan.backflush_tick, edit integrator, edit watch, edit upset)
  Instrument.forward()

  if upset is some(condition) { fail Rejection.disturbed(condition) }
  found = integrator.finish() catch flaw { fail Rejection.bad_signal(flaw) }

  // This comes last, since a peak that's clipped by the end of the scale has sharp corners too.
  if watch.saw_spike { fail Rejection.spike }
  found
}

inline fn unsteady_condition(readings: Readings) -> Condition? {
  if (Int(readings.millidegrees) - oven_millidegrees).abs() > millidegree_tolerance {
    :temperature
  } else if (Int(readings.pascals) - carrier_pascals).abs() > pascal_tolerance {
    :pressure
  } else {
    none
  }
}

inline fn Sequencer.tick(edit self) -> Readings {
  readings = Instrument.read()
  Instrument.heat(@thermostat.step(readings.millidegrees))
  readings
}

// Returns after so many steady readings in a row. It gives up at the first unsteady one that comes
// after the longest wait.
fn Sequencer.wait_until_steady(edit self, needed: Int) {
  claim if succeeds { has_been_steady(needed) }

  var steady = 0, waited = 0
  while steady < needed {
    waited += 1
    if unsteady_condition(@tick()) is some(condition) {
      if waited >= max_wait_ticks { fail Rejection.never_steady(condition) }
      steady = 0
    } else {
      steady += 1
    }
  }
}

// Integrates the next readings, and notes any spike and the first condition that isn't steady.
fn Sequencer.record(
  edit self,
  ticks: Int,
  edit integrator: Integrator,
  edit watch: SpikeWatch,
  edit upset: Condition?,
) {
  require ticks >= 0

  claim Instrument.read.calls.size == ticks and Integrator.push.calls.size == ticks
  claim integrator.went_off_scale()
    == (old integrator.went_off_scale() or not has_stayed_on_scale())
  claim (upset is none)
    == (old upset is none and every at in 0..ticks { is_steady(Instrument.read.calls[at].result) })

  for tick in 0..ticks {
    invariant Instrument.read.calls.size == tick and Integrator.push.calls.size == tick

    readings = @tick()
    integrator.push(readings.detector)
    watch.push(readings.detector)
    if upset is none { upset = unsteady_condition(readings) }
  }
}
