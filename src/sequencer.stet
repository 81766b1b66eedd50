// Takes the instrument through one run, a tick at a time: wait, inject, backflush and integrate.
import ./instrument {
  Instrument, Readings, Stream, ValvePosition, carrier_pascals, oven_millidegrees, run_ticks,
  ticks_per_second,
}
import ./integrator { Chromatogram, Integrator, is_on_scale }
import ./oven { Thermostat }
import ./rejection { Condition, Rejection }
import ./spikes { SpikeWatch }

const millidegree_tolerance = 100
const pascal_tolerance = 2000

// How long the conditions have to hold before an injection. That also purges the sample loop.
const settle_ticks = 30 * ticks_per_second

const max_wait_ticks = 30 * 60 * ticks_per_second
const refill_tick = 5 * ticks_per_second

// The valve may switch from 12 to 28 seconds after the injection. Any later, and the heavies would
// come back among the light components.
pub type BackflushTick = Int where 12 * ticks_per_second <= it <= 28 * ticks_per_second

pub data Plan {
  stream: Stream,
  backflush_tick: BackflushTick,
  clears_columns: Bool = false,  // Wait a whole run longer, for what the last one left behind.
}

pub type Sequencer { thermostat: Thermostat = Thermostat() }

pub fn Sequencer.new() -> Sequencer { Sequencer {} }

// Within 0.1 degrees of 80, and 2 kPa of 400.
spec fn is_steady(answer: Readings?) -> Bool {
  readings = answer else return false
  79_900 <= readings.millidegrees <= 80_100 and 398_000 <= readings.pascals <= 402_000
}

// Whether so many of the latest readings were all steady.
pub spec fn has_been_steady(ticks: Int) -> Bool {
  reads = Instrument.read.calls
  reads.size >= ticks and every at in reads.size - ticks..reads.size { is_steady(reads[at].result) }
}

// Whether, in a run that has just ended, the valve reported forward in every reading up to its
// switching time, and backward in every one after.
pub spec fn has_kept_position(backflush_tick: Int) -> Bool {
  reads = Instrument.read.calls
  start = reads.size - 15_000
  start >= 0 and every at in start..reads.size {
    reads[at].result?.valve == if at < start + backflush_tick { :forward } else { :backward }
  }
}

spec fn has_stayed_on_scale() -> Bool {
  every Instrument.read() returned readings { is_on_scale(readings.detector) }
}

spec fn detector_at(at: Int) -> Int { Instrument.read.calls[at].result?.detector else 0 }

// Whether five readings in a row have a fourth difference of at most 1,200 counts.
spec fn is_smooth(a: Int, b: Int, c: Int, d: Int, e: Int) -> Bool {
  -1200 <= a - 4 * b + 6 * c - 4 * d + e <= 1200
}

// Whether there's no spike in so many of the latest readings.
spec fn has_been_smooth(ticks: Int) -> Bool {
  size = Instrument.read.calls.size
  size >= ticks and every at in size - ticks + 4..size {
    is_smooth(
      detector_at(at - 4),
      detector_at(at - 3),
      detector_at(at - 2),
      detector_at(at - 1),
      detector_at(at),
    )
  }
}

// A spike can span two stages of a run, so this counts back into the readings that a watch holds.
spec fn detector_after(watch: SpikeWatch, at: Int) -> Int {
  if at < 0 { watch.latest[at + 4] } else { detector_at(at) }
}

// Whether `now` is the watch that `start` becomes after so many of the readings.
spec fn has_watched(start: SpikeWatch, now: SpikeWatch, ticks: Int) -> Bool {
  is_clean = every at in 0..ticks {
    start.count + at < 4
      or is_smooth(
        detector_after(start, at - 4),
        detector_after(start, at - 3),
        detector_after(start, at - 2),
        detector_after(start, at - 1),
        detector_at(at),
      )
  }

  now.count == start.count + ticks
    and now.latest[0] == detector_after(start, ticks - 4)
    and now.latest[1] == detector_after(start, ticks - 3)
    and now.latest[2] == detector_after(start, ticks - 2)
    and now.latest[3] == detector_after(start, ticks - 1)
    and now.saw_spike == (start.saw_spike or not is_clean)
}

// Returns the run's peaks, or fails with a Rejection.
pub fn Sequencer.run(edit self, plan: Plan) -> Chromatogram {
  // No sample is injected unless every reading of the last 30 seconds was steady.
  claim before Instrument.inject() { has_been_steady(ticks: 1500) }
  claim before Instrument.inject() {
    if plan.clears_columns { has_been_steady(ticks: 16_500) }
  }

  // The planned gas has been filling the loop for all of that time.
  claim Instrument.select called
  claim before Instrument.select(stream) { stream == plan.stream and Instrument.read never called }

  // The sample valve goes back five seconds after an injection, or the next gas couldn't get in.
  claim Instrument.refill.calls.size == Instrument.inject.calls.size
  claim after Instrument.refill() returned _ { Instrument.read.calls.size == 14_750 }

  // The sample is never left to go down the slow column, even if the run is rejected.
  claim Instrument.inject.calls.size <= 1
  claim Instrument.backflush.calls.size == Instrument.inject.calls.size

  // The backflush comes on its planned tick, counted from the injection.
  claim after Instrument.inject() returned _ { Instrument.read.calls.size == 15_000 }
  claim after Instrument.backflush() returned _ {
    Instrument.read.calls.size == 15_000 - plan.backflush_tick
  }

  // With its wait, a run takes under an hour, which is what the table's time column has room for.
  claim Instrument.read.calls.size < 180_000

  // The short column stays reversed to the run's end, and is then ready for the next one.
  claim after Instrument.forward() returned _ { Instrument.read never called }
  claim after Instrument.backflush() returned _ { Instrument.forward called }

  // A run that isn't rejected was injected, and was steady from then to its end.
  claim if succeeds { Instrument.inject called and has_been_steady(ticks: 15_000) }

  // A valve that's ever out of position rejects the run. That's the reason unless it was unsteady.
  claim if succeeds { has_kept_position(plan.backflush_tick) }
  claim (fails Rejection.valve_out_of_position)
    == (Instrument.inject called
      and has_been_steady(ticks: 15_000)
      and not has_kept_position(plan.backflush_tick))

  // The integrator is given just the run's readings, and none of them was off the scale.
  claim before Integrator.push(_, reading) {
    Instrument.inject called
      and last Instrument.read returned readings
      and readings.detector == reading
  }

  claim if succeeds { Integrator.push.calls.size == 15_000 }
  claim if succeeds {
    after Instrument.inject() returned _ { has_stayed_on_scale() }
  }

  claim if succeeds { last Integrator.finish returned found and found == result }

  // A steady instrument gets its sample, and only its valve or its signal can then reject the run.
  claim if every Instrument.read() returned readings { is_steady(readings) } {
    Instrument.inject.calls.size == 1
      and (succeeds
        or fails Rejection.valve_out_of_position
        or fails Rejection.bad_signal(_)
        or fails Rejection.spike)
  }

  claim if fails Rejection.bad_signal(_) { Integrator.finish failed _ }

  // A spike rejects the run, and a run without one is never said to have had one.
  claim if succeeds { has_been_smooth(ticks: 15_000) }
  claim if fails Rejection.spike {
    Instrument.inject called and not has_been_smooth(ticks: 15_000)
  }

  Instrument.select(plan.stream)
  @wait_until_steady(if plan.clears_columns { settle_ticks + run_ticks } else { settle_ticks })

  // Once a sample is in, the valves go through their whole sequence, whatever else goes wrong.
  // The proof about spikes goes a stage at a time, which is ten times quicker than all at once.
  var recording = Recording {}
  Instrument.inject()
  @record(refill_tick, :forward, edit recording)
  prove recording.watch.saw_spike == not has_been_smooth(refill_tick)
  Instrument.refill()
  @record(plan.backflush_tick - refill_tick, :forward, edit recording)
  prove recording.watch.saw_spike == not has_been_smooth(plan.backflush_tick)
  Instrument.backflush()
  @record(run_ticks - plan.backflush_tick, :backward, edit recording)
  prove recording.watch.saw_spike == not has_been_smooth(run_ticks)
  Instrument.forward()

  if recording.upset is some(condition) { fail Rejection.disturbed(condition) }
  if not recording.kept_position { fail Rejection.valve_out_of_position }
  found = recording.integrator.finish() catch flaw { fail Rejection.bad_signal(flaw) }

  // This comes last, since a peak that's clipped by the end of the scale has sharp corners too.
  if recording.watch.saw_spike { fail Rejection.spike }
  found
}

inline fn unsteady_condition(readings: Readings) -> Condition? {
  if (Int(readings.millidegrees) - oven_millidegrees).abs() > millidegree_tolerance {
    :temperature
  } else if (Int(readings.pascals) - carrier_pascals).abs() > pascal_tolerance {
    :pressure
  } else {
    none
  }
}

inline fn Sequencer.tick(edit self) -> Readings {
  readings = Instrument.read()
  Instrument.heat(@thermostat.step(readings.millidegrees))
  readings
}

// Returns after so many steady readings in a row. It gives up at the first unsteady one that comes
// after the longest wait.
fn Sequencer.wait_until_steady(edit self, needed: Int) {
  require needed >= 0

  claim if succeeds { has_been_steady(needed) }
  claim Instrument.read.calls.size <= max_wait_ticks + needed

  var steady = 0, waited = 0
  while steady < needed {
    waited += 1
    if unsteady_condition(@tick()) is some(condition) {
      if waited >= max_wait_ticks { fail Rejection.never_steady(condition) }
      steady = 0
    } else {
      steady += 1
    }
  }
}

// What a run's readings have shown so far.
type Recording {
  integrator: Integrator = Integrator(),
  watch: SpikeWatch = SpikeWatch(),
  upset: Condition? = none,    // the first that wasn't steady
  kept_position: Bool = true,  // whether the valve has always been where it should be
}

// Adds the next readings to a recording. The valve should report this position in all of them.
fn Sequencer.record(edit self, ticks: Int, position: ValvePosition, edit recording: Recording) {
  require ticks >= 0

  claim Instrument.read.calls.size == ticks and Integrator.push.calls.size == ticks
  claim recording.integrator.went_off_scale()
    == (old recording.integrator.went_off_scale() or not has_stayed_on_scale())
  claim has_watched(old recording.watch, recording.watch, ticks)
  claim (recording.upset is none)
    == (old recording.upset is none
      and every at in 0..ticks { is_steady(Instrument.read.calls[at].result) })
  claim recording.kept_position
    == (old recording.kept_position
      and every at in 0..ticks { Instrument.read.calls[at].result?.valve == position })

  for tick in 0..ticks {
    invariant Instrument.read.calls.size == tick and Integrator.push.calls.size == tick
    invariant has_watched(old recording.watch, recording.watch, tick)
    invariant (recording.upset is none)
      == (old recording.upset is none
        and every at in 0..tick { is_steady(Instrument.read.calls[at].result) })
    invariant recording.kept_position
      == (old recording.kept_position
        and every at in 0..tick { Instrument.read.calls[at].result?.valve == position })

    readings = @tick()
    recording.integrator.push(readings.detector)
    recording.watch.push(readings.detector)
    if recording.upset is none { recording.upset = unsteady_condition(readings) }
    if readings.valve != position { recording.kept_position = false }
  }
}
