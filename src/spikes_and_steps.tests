// Adds spikes, and steps in the baseline, to the simulator's signal, and sees what gets published.
import ./accuracy { expect_close }
import ./analyzer { Cycle, analyze_peaks, calibrated_ticks, make_reference_due }
import ./gas { Component, Composition }
import ./instrument { Counts, Instrument, Power, Readings, Stream, run_ticks }
import ./integrator { Chromatogram, Integrator }
import ./quality { Quality }
import ./rig { Rig, pipeline_gas, valve_tick_for }
import ./simulator { Simulator }

type RunTick = Int where 1 <= it <= 15_000
type Offset = Int where -250 <= it <= 250
type SpikeTicks = Int where 1 <= it <= 5
type SpikeCounts = Int where -100_000 <= it <= 100_000

// A simulated instrument, whose detector has counts added to one stretch of a run's readings. The
// run's first tick is 1.
type Interference { machine: Simulator, from: Int, ticks: Int, counts: Int, tick: Int? = none }

Interference is Instrument {
  fn read(edit self) -> Readings {
    readings = with Instrument = edit @machine { Instrument.read() }
    tick = (@tick else return readings) + 1
    @tick = tick
    if not (@from <= tick < @from + @ticks) { return readings }
    Readings { ..readings, detector: readings.detector + @counts }
  }

  fn inject(edit self) {
    @tick = 0
    with Instrument = edit @machine { Instrument.inject() }
  }

  fn heat(edit self, power: Power) {
    with Instrument = edit @machine { Instrument.heat(power) }
  }

  fn select(edit self, stream: Stream) {
    with Instrument = edit @machine { Instrument.select(stream) }
  }

  fn refill(edit self) {
    with Instrument = edit @machine { Instrument.refill() }
  }

  fn backflush(edit self) {
    with Instrument = edit @machine { Instrument.backflush() }
  }

  fn forward(edit self) {
    with Instrument = edit @machine { Instrument.forward() }
  }
}

// Runs a cycle with counts added to so many of its readings.
fn Rig.cycle_with_added(edit self, from: Int, ticks: Int, counts: Int) -> Cycle {
  var instrument = Interference { machine: @machine, from, ticks, counts }
  cycle = with Instrument = edit instrument { @analyzer.run_cycle() }
  @machine = take instrument.machine
  cycle
}

fn Rig.cycle_with_spike(edit self, from: Int, ticks: SpikeTicks, counts: Int) -> Cycle {
  @cycle_with_added(from, ticks, counts)
}

// A step lasts to the run's end.
fn Rig.cycle_with_step(edit self, from: Int, counts: Int) -> Cycle {
  @cycle_with_added(from, run_ticks, counts)
}

test "wherever a spike falls, in either gas, every sample that's published is true" (
  stream: Stream,
  anywhere: RunTick,
  offset: Offset,
  ticks: SpikeTicks,
  counts: SpikeCounts,
) {
  set_time_limit(120s)
  var start = Rig()
  expect start.letters([0.0]) == "R"
  if stream is :reference { make_reference_due(edit start.analyzer) }

  // A spike does the most harm on a peak, so it's tried near each one.
  for from in calibrated_ticks(start.analyzer).map(tick => tick + offset) + [anywhere] {
    var rig = copy start
    :published(measured) = rig.cycle_with_spike(from, ticks, counts).outcome else continue

    // A spoiled reference run would show in the sample after it.
    if stream is :sample {
      expect_close(measured.shares, pipeline_gas, :any_columns)
    } else {
      _ = rig.cycle()
    }
  }
}

// The next three tests keep README.md's figures for a step in the baseline true.

// How far a sample of pipeline gas is from the truth.
data Errors {
  methane: Int = 0,        // in parts per million
  other_share: Int = 0,    // the worst of them
  heating_value: Int = 0,  // in thousandths of a MJ/m³
}

fn Errors.of(measured: Composition) -> Errors {
  var errors = Component.all.map(each => (measured.share(each) - pipeline_gas.share(each)).abs())
  methane = errors.remove(Int(Component.methane))
  other_share = errors.max() else panic("there are other components")
  heating_value = Quality.of(measured).heating_value - Quality.of(pipeline_gas).heating_value
  Errors { methane, other_share, heating_value: heating_value.abs() }
}

fn expect_within_step_error(errors: Errors) {
  expect errors.methane <= 1100 and errors.other_share <= 700 and errors.heating_value <= 60
}

test "a step of 350 counts at 178 seconds passes, and adds a quarter to iC5" {
  var rig = Rig()
  expect rig.letters([0.0]) == "R"
  expect rig.cycle_with_step(178 * 50, 350).outcome is :published(measured)
    and measured.share(:isopentane) == 751
    and Quality.of(measured).heating_value == 39_274
}

type StepCounts = Int where -700 <= it <= 700
type UsablePercent = Int where -37 <= it <= 34

test "a step that passes, in either gas, is under 600 counts and does only so much harm" (
  stream: Stream,
  percent: UsablePercent,
  near: Component,
  offset: Offset,
  anywhere: RunTick,
  counts: StepCounts,
  seed: u8,
) {
  set_time_limit(120s)
  var start = Rig(backflush_tick: valve_tick_for(percent), seed: seed)
  expect start.letters([F64(percent) / 100.0]) == "R"
  if stream is :reference { make_reference_due(edit start.analyzer) }

  for from in [calibrated_ticks(start.analyzer)[Int(near)] + 2 * offset, anywhere] {
    var rig = copy start
    var cycle = rig.cycle_with_step(from, counts)
    if cycle.outcome is :rejected(_) { continue }

    // A step only shows in full if the run has two readings on each side of it.
    expect counts.abs() < 600 or from <= 2 or from == run_ticks
    if stream is :reference {
      cycle = with Instrument = edit rig.machine { rig.analyzer.run_cycle() }
    }

    expect cycle.outcome is :published(_)
    if cycle.outcome is :published(measured) { expect_within_step_error(Errors.of(measured)) }
  }
}

// Runs a cycle that has to be published, and returns the detector's readings from its injection on.
fn Rig.signal(edit self, drift: F64) -> List<Counts> {
  expect @cycle(drift).outcome is :published(_)
  Instrument.read.calls.last_items(run_ticks)
    .map(call => call.result?.detector else panic("it read"))
}

// The rule for spikes is left out here, so that no luck with the noise is needed to get past it.
test "the largest step that could pass comes near README.md's figures, and never exceeds them" {
  set_time_limit(120s)
  var worst = Errors {}

  // A search of every drift found the worst HV at the first, and the worst shares at the second.
  for percent in [-13, 18] {
    var rig = Rig(backflush_tick: valve_tick_for(percent))
    uncalibrated = copy rig.analyzer
    reference = rig.signal(F64(percent) / 100.0)
    sample = rig.signal(F64(percent) / 100.0)
    clean_sample = peaks_with_step(sample, 0, 0)
    for from in 0..run_ticks by 20 {
      for counts in [-600, 600] {
        for stream in Stream.all {
          measured = {
            var analyzer = if stream is :sample { copy rig.analyzer } else { copy uncalibrated }
            if stream is :sample {
              analyze_peaks(edit analyzer, :sample, peaks_with_step(sample, from, counts))
            } else {
              _ = analyze_peaks(edit analyzer, :reference, peaks_with_step(reference, from, counts))
              analyze_peaks(edit analyzer, :sample, clean_sample)
            }
          } catch _ {
            continue
          }

          errors = Errors.of(measured)
          expect_within_step_error(errors)
          worst.methane = max(worst.methane, errors.methane)
          worst.other_share = max(worst.other_share, errors.other_share)
          worst.heating_value = max(worst.heating_value, errors.heating_value)
        }
      }
    }
  }

  expect worst.methane > 850 and worst.other_share > 550 and worst.heating_value > 50
}

fn peaks_with_step(signal: [Counts], from: Int, counts: Int) -> Chromatogram {
  var integrator = Integrator()
  for reading in signal[..from] { integrator.push(reading) }
  for reading in signal[from..] { integrator.push(reading + counts) }
  integrator.finish()
}
