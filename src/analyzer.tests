import ./accuracy { expect_close }
import ./exact_peaks { factory_ticks, peaks_for }
import ./gas { PerComponent, certificate }
import ./instrument { Counts, Instrument, Power, Readings, run_ticks }
import ./integrator { Area, Integrator, Peak }
import ./quality { Quality }
import ./simulator { Fault, Simulator }
import ./wells { well_gas }

const pipeline_gas = well_gas(:pipeline)

// Returns the valve's right time on columns that have drifted by a percentage, or a time that's so
// many thousandths off it. New columns bring pentane at 211.4 seconds where the factory has 210, so
// there it's 966.4 ticks and not 960.
fn valve_tick_for(percent: Int, thousandths_off: Int = 0) -> BackflushTick {
  9664 * (100 + percent) * (1000 + thousandths_off) / 1_000_000
}

// The analyzer on a simulated instrument.
type Rig { analyzer: Analyzer, machine: Simulator, sample: Composition }

fn Rig.new(
  sample: Composition = pipeline_gas,
  backflush_tick: BackflushTick = 960,
  seed: Int = 1,
  holds_valve: Bool = false,
) -> Rig {
  analyzer = Analyzer(backflush_tick, 3, holds_valve)
  Rig { analyzer, machine: Simulator(seed, sample), sample }
}

// Runs a cycle, and holds whatever it publishes against the simulator's truth.
fn Rig.cycle(edit self, drift: F64 = 0.0) -> Cycle {
  @machine.set_drift(drift)
  cycle = with Instrument = edit @machine { @analyzer.run_cycle() }
  if cycle.outcome is :published(measured) {
    expect @machine.columns.heavies_leaked < 0.001 and @machine.columns.pentane_lost < 0.001
    if cycle.stream is :sample { expect_close(measured.shares, @sample, :any_columns) }
  }

  cycle
}

// Returns a letter for each cycle: R for reference gas and S for a sample, small if it's rejected.
fn Rig.letters(edit self, drifts: [F64]) -> Text {
  var letters = ""
  for drift in drifts {
    cycle = @cycle(drift)
    letter = if cycle.stream is :reference { "R" } else { "S" }
    letters.add(if cycle.outcome is :rejected(_) { letter.lower_ascii() } else { letter })
  }

  letters
}

test "reference gas comes first, and then on schedule" {
  var rig = Rig()
  expect rig.letters([0.0; 9]) == "RSSSRSSSR"
}

test "slow drift is followed, and no cycle is lost" {
  var rig = Rig()
  (step, last_tick) = each((0.005, 1255), (-0.005, 677))
  expect rig.letters(List.filled_by(61, at => step * F64(at))) == "RSSS".repeat(15) + "R"
  expect (rig.analyzer.backflush_tick - last_tick).abs() <= 2
}

test "faster drift brings the reference gas forward" {
  var rig = Rig()
  expect rig.letters([0.0, 0.035, 0.035, 0.035]) == "RSRS"
}

test "after a jump, nothing is published until the valve has been moved and checked" {
  var rig = Rig()
  drift = each(-0.3, -0.2, -0.1, 0.1, 0.2, 0.3)
  expect rig.letters([0.0]) == "R"
  expect rig.cycle(drift).outcome == :rejected(:drifted)
  expect rig.cycle(drift).outcome is :rejected(:valve_mistimed(_))
  expect rig.letters([drift, drift]) == "RS"
}

test "a valve that starts at either end of its range is put right by one run" {
  // The early valve is timed by butane, since the pentanes don't pass it.
  (start, corrected) = each((600, 967), (1400, 966))
  var rig = Rig(backflush_tick: start)
  expect rig.cycle().outcome == :rejected(:valve_mistimed(corrected))
  expect rig.letters([0.0, 0.0]) == "RS"
}

test "a held valve that's mistimed stays so, until the columns drift to suit it" {
  var rig = Rig(backflush_tick: 1050, holds_valve: true)
  expect rig.cycle().outcome == :rejected(:held_valve_mistimed(966))
  expect rig.letters([0.0, 0.03, 0.06, 0.07, 0.08]) == "rrRSS"
  expect rig.analyzer.backflush_tick == 1050
}

test "pure methane has nothing else" {
  methane = Composition.of([0, 0, 1, 0, 0, 0, 0, 0, 0, 0])
  var rig = Rig(sample: methane)
  expect rig.letters([0.0]) == "R" and rig.cycle().outcome == :published(methane)
}

test "a gas that's mostly something else isn't taken for methane" {
  var amounts = certificate.shares
  amounts.swap(2, each(1, 3, 4))
  var rig = Rig(sample: Composition.of(amounts))
  expect rig.letters([0.0, 0.0]) == "Rs"
}

type Percent = Int where -30 <= it <= 30

test "any natural gas is measured, on columns of any age" (
  minor: [u8; 10],
  drift_percent: Percent,
  seed: u8,
) {
  set_time_limit(120s)
  scale: PerComponent = [40, 400, 0, 300, 500, 300, 100, 100, 40, 40]
  var amounts = [0; 10]
  for at in 0..10 { amounts[at] = scale[at] * minor[at] }
  amounts[2] = 1_000_000 - amounts.sum()

  drift = F64(drift_percent) / 100.0
  var rig = Rig(Composition.of(amounts), valve_tick_for(drift_percent), seed)
  expect rig.letters([drift, drift]) == "RS"
}

test "hexane that's still arriving as a run ends doesn't keep the valve from being moved" {
  var rig = Rig(backflush_tick: 1400)
  expect rig.cycle(-0.065).outcome == :rejected(:valve_mistimed(904))
  expect rig.letters([-0.065, -0.065]) == "RS"
}

test "columns so slow that pentane doesn't finish are rejected" {
  var rig = Rig(backflush_tick: 1350)
  expect rig.cycle(0.4).outcome == :rejected(:cut_off)
}

test "columns too fast for the valve say so, even if nitrogen arrives before it switches" {
  var rig = Rig(backflush_tick: 1400)
  expect rig.cycle(-0.4).outcome is :rejected(:valve_out_of_range(_))
}

type Event = calm | fault(Fault) | two_faults(Fault, Fault) | jump(Percent) | creep(Bool)

// `Rig.cycle` checks that whatever is published is true.
test "whatever happens, nothing false is published, and the analyzer recovers" (
  events: [Event; 6],
  seed: u8,
) {
  set_time_limit(120s)
  var rig = Rig(seed: seed), drift = 0.0
  for event in events {
    var faults = List<Fault>()
    match event {
      :calm => {}
      :fault(fault) => faults = [fault]
      :two_faults(first, second) => faults = [first, second]
      :jump(percent) => drift = F64(percent) / 100.0
      :creep(is_slower) => drift = (drift + (if is_slower { 0.03 } else { -0.03 })).clamp(-0.3, 0.3)
    }

    rig.machine.set_faults(faults)
    cycle = rig.cycle(drift)
    if not faults.is_empty() { expect cycle.outcome is :rejected(_) }
  }

  rig.machine.set_faults([])
  expect rig.letters([drift; 4]).contains("S")
}

test "a trace of nitrogen is kept apart from methane on the fastest columns" {
  var rig = Rig(Composition.of([0, 400, 999_600, 0, 0, 0, 0, 0, 0, 0]), backflush_tick: 650)
  expect rig.letters(List.filled_by(12, at => -0.32 - 0.001 * F64(at))) == "RSSSRSSSRSSS"
}

test "from any valve time, on columns of any age, two reference runs are enough" {
  set_time_limit(120s)
  var rig = Rig(backflush_tick: 600 + 100 * each(0..=8))
  drift = 0.02 * F64(each(-18..=16))
  expect rig.letters([drift; 3]) is "RSS" | "rRS"
}

const hexane_in_methane = Composition.of([700, 0, 999_300, 0, 0, 0, 0, 0, 0, 0])

// The next two tests ask whether 4% is tight enough, by crossing that limit in small steps while
// `Rig.cycle` looks at where the hexane and the pentane really went.

test "the worst valve time that a reference run is published with does no harm" {
  set_time_limit(120s)
  (percent, sign) = (each(-34, 0, 34), each(-1, 1))
  var letters = ""
  for thousandths in 30..=54 by 3 {
    var rig = Rig(backflush_tick: valve_tick_for(percent, sign * thousandths))
    letters.add(rig.letters([F64(percent) / 100.0]))
  }

  expect letters.starts_with("R") and letters.ends_with("r")
}

test "the worst drift that a sample is published with does no harm" {
  set_time_limit(120s)
  (percent, sign) = (each(-37, -20, 0, 25), each(-1, 1))
  drift = F64(percent) / 100.0

  // A gas's last peak reaches the limit first. Pentane feels all of the drift, and methane 0.81.
  (sample, aging) = each((pipeline_gas, 1.0), (hexane_in_methane, 0.81))
  var rig = Rig(sample, backflush_tick: valve_tick_for(percent)), letters = ""
  expect rig.letters([drift]) == "R"
  for thousandths in 35..=47 {
    // This moves the last peak by so many thousandths.
    jump = F64(sign * thousandths) / 1000.0 * (1.0 / aging + drift)
    var later = copy rig
    letters.add(later.letters([drift + jump]))
  }

  expect letters.starts_with("S") and letters.ends_with("s")
}

// Returns a rig that has just published a reference run, with its valve held nearly 4% early or
// late.
fn Rig.held_at_the_limit(sample: Composition, percent: Int, sign: Int) -> Rig {
  right = valve_tick_for(percent)
  held = right + sign * (right * 38 / 1000)
  var rig = Rig(sample, backflush_tick: held, holds_valve: true)
  expect rig.letters([F64(percent) / 100.0]) == "R"
  rig
}

test "a sample is rejected for its held valve just before that would do harm" {
  set_time_limit(120s)

  // A late valve can only leak a thousandth of the hexane on fast columns.
  (percent, sign) = each((-35, -1), (0, -1), (30, -1), (-37, 1), (-30, 1))
  drift = F64(percent) / 100.0
  var rig = Rig.held_at_the_limit(pipeline_gas, percent, sign), published = 0, rejected = 0
  for thousandths in 20..=39 {
    var later = copy rig
    cycle = later.cycle(drift - F64(sign * thousandths) / 1000.0 * (1.0 + drift))
    if cycle.outcome is :published(_) { published += 1 }
    if cycle.outcome is :rejected(:drifted_from_held_valve) {
      rejected += 1
      expect max(later.machine.columns.heavies_leaked, later.machine.columns.pentane_lost) > 0.0007
    }
  }

  expect published > 0 and rejected > 0
}

test "a held valve does no harm to gas that has hexane, but no pentane to time it by" {
  set_time_limit(120s)
  (percent, sign) = (each(-35, -33, -20, 0, 25), each(-1, 1))
  drift = F64(percent) / 100.0
  var rig = Rig.held_at_the_limit(hexane_in_methane, percent, sign), letters = ""
  for thousandths in 0..=56 by 2 {
    var later = copy rig
    letters.add(later.letters([drift - F64(sign * thousandths) / 1000.0 * (1.0 + drift)]))
  }

  expect letters.starts_with("S") and letters.ends_with("s")
}

type HeldError = Int where -45 <= it <= 45
type Creep = Int where -40 <= it <= 40

// The valve's error and the columns' steps are in thousandths.
test "however the columns creep, a held valve stays put and nothing false is published" (
  percent: Percent,
  error: HeldError,
  steps: [(Creep, Fault?); 5],
  seed: u8,
) {
  set_time_limit(120s)
  held = valve_tick_for(percent, error)
  var rig = Rig(backflush_tick: held, seed: seed, holds_valve: true), drift = F64(percent) / 100.0
  expect rig.cycle(drift).backflush_tick == held
  for (creep, fault) in steps {
    drift += F64(creep) / 1000.0 * (1.0 + drift)
    rig.machine.set_faults(if fault is some(kind) { [kind] } else { [] })
    expect rig.cycle(drift).backflush_tick == held
  }
}

type RunTick = Int where 1 <= it <= 15_000
type Offset = Int where -250 <= it <= 250
type SpikeTicks = Int where 1 <= it <= 5
type SpikeCounts = Int where -100_000 <= it <= 100_000

// A simulated instrument, whose detector has counts added to one stretch of a run's readings. The
// run's first tick is 1.
type Interference { machine: Simulator, from: Int, ticks: Int, counts: Int, tick: Int? = none }

Interference is Instrument {
  fn read(edit self) -> Readings {
    readings = with Instrument = edit @machine { Instrument.read() }
    tick = (@tick else return readings) + 1
    @tick = tick
    if not (@from <= tick < @from + @ticks) { return readings }
    Readings { ..readings, detector: readings.detector + @counts }
  }

  fn inject(edit self) {
    @tick = 0
    with Instrument = edit @machine { Instrument.inject() }
  }

  fn heat(edit self, power: Power) {
    with Instrument = edit @machine { Instrument.heat(power) }
  }

  fn select(edit self, stream: Stream) {
    with Instrument = edit @machine { Instrument.select(stream) }
  }

  fn refill(edit self) {
    with Instrument = edit @machine { Instrument.refill() }
  }

  fn backflush(edit self) {
    with Instrument = edit @machine { Instrument.backflush() }
  }

  fn forward(edit self) {
    with Instrument = edit @machine { Instrument.forward() }
  }
}

// Runs a cycle with counts added to so many of its readings.
fn Rig.cycle_with_added(edit self, from: Int, ticks: Int, counts: Int) -> Cycle {
  var instrument = Interference { machine: @machine, from, ticks, counts }
  cycle = with Instrument = edit instrument { @analyzer.run_cycle() }
  @machine = take instrument.machine
  cycle
}

fn Rig.cycle_with_spike(edit self, from: Int, ticks: SpikeTicks, counts: Int) -> Cycle {
  @cycle_with_added(from, ticks, counts)
}

// A step lasts to the run's end.
fn Rig.cycle_with_step(edit self, from: Int, counts: Int) -> Cycle {
  @cycle_with_added(from, run_ticks, counts)
}

test "wherever a spike falls, in either gas, every sample that's published is true" (
  stream: Stream,
  anywhere: RunTick,
  offset: Offset,
  ticks: SpikeTicks,
  counts: SpikeCounts,
) {
  set_time_limit(120s)
  var start = Rig()
  expect start.letters([0.0]) == "R"
  if stream is :reference { start.analyzer.samples_left = 0 }

  // A spike does the most harm on a peak, so it's tried near each one.
  for from in start.analyzer.calibration.ticks.map(tick => tick + offset) + [anywhere] {
    var rig = copy start
    :published(measured) = rig.cycle_with_spike(from, ticks, counts).outcome else continue

    // A spoiled reference run would show in the sample after it.
    if stream is :sample {
      expect_close(measured.shares, pipeline_gas, :any_columns)
    } else {
      _ = rig.cycle()
    }
  }
}

// The next three tests keep README.md's figures for a step in the baseline true.

// How far a sample of pipeline gas is from the truth.
data Errors {
  methane: Int = 0,        // in parts per million
  other_share: Int = 0,    // the worst of them
  heating_value: Int = 0,  // in thousandths of a MJ/m³
}

fn Errors.of(measured: Composition) -> Errors {
  var errors = Component.all.map(each => (measured.share(each) - pipeline_gas.share(each)).abs())
  methane = errors.remove(Int(Component.methane))
  other_share = errors.max() else panic("there are other components")
  heating_value = Quality.of(measured).heating_value - Quality.of(pipeline_gas).heating_value
  Errors { methane, other_share, heating_value: heating_value.abs() }
}

fn expect_within_step_error(errors: Errors) {
  expect errors.methane <= 1100 and errors.other_share <= 700 and errors.heating_value <= 60
}

test "a step of 350 counts at 178 seconds passes, and adds a quarter to iC5" {
  var rig = Rig()
  expect rig.letters([0.0]) == "R"
  expect rig.cycle_with_step(178 * 50, 350).outcome is :published(measured)
    and measured.share(:isopentane) == 751
    and Quality.of(measured).heating_value == 39_274
}

type StepCounts = Int where -700 <= it <= 700
type UsablePercent = Int where -37 <= it <= 34

test "a step that passes, in either gas, is under 600 counts and does only so much harm" (
  stream: Stream,
  percent: UsablePercent,
  near: Component,
  offset: Offset,
  anywhere: RunTick,
  counts: StepCounts,
  seed: u8,
) {
  set_time_limit(120s)
  var start = Rig(backflush_tick: valve_tick_for(percent), seed: seed)
  expect start.letters([F64(percent) / 100.0]) == "R"
  if stream is :reference { start.analyzer.samples_left = 0 }

  for from in [start.analyzer.calibration.ticks[Int(near)] + 2 * offset, anywhere] {
    var rig = copy start
    var cycle = rig.cycle_with_step(from, counts)
    if cycle.outcome is :rejected(_) { continue }

    // A step only shows in full if the run has two readings on each side of it.
    expect counts.abs() < 600 or from <= 2 or from == run_ticks
    if stream is :reference {
      cycle = with Instrument = edit rig.machine { rig.analyzer.run_cycle() }
    }

    expect cycle.outcome is :published(_)
    if cycle.outcome is :published(measured) { expect_within_step_error(Errors.of(measured)) }
  }
}

// Runs a cycle that has to be published, and returns the detector's readings from its injection on.
fn Rig.signal(edit self, drift: F64) -> List<Counts> {
  expect @cycle(drift).outcome is :published(_)
  Instrument.read.calls.last_items(run_ticks)
    .map(call => call.result?.detector else panic("it read"))
}

// The rule for spikes is left out here, so that no luck with the noise is needed to get past it.
test "the largest step that could pass comes near README.md's figures, and never exceeds them" {
  set_time_limit(120s)
  var worst = Errors {}

  // A search of every drift found the worst HV at the first, and the worst shares at the second.
  for percent in [-13, 18] {
    var rig = Rig(backflush_tick: valve_tick_for(percent))
    uncalibrated = copy rig.analyzer
    reference = rig.signal(F64(percent) / 100.0)
    sample = rig.signal(F64(percent) / 100.0)
    clean_sample = peaks_with_step(sample, 0, 0)
    for from in 0..run_ticks by 20 {
      for counts in [-600, 600] {
        for stream in Stream.all {
          measured = {
            var analyzer = if stream is :sample { copy rig.analyzer } else { copy uncalibrated }
            if stream is :sample {
              analyzer.analyze_sample(peaks_with_step(sample, from, counts))
            } else {
              _ = analyzer.analyze_reference(peaks_with_step(reference, from, counts))
              analyzer.analyze_sample(clean_sample)
            }
          } catch _ {
            continue
          }

          errors = Errors.of(measured)
          expect_within_step_error(errors)
          worst.methane = max(worst.methane, errors.methane)
          worst.other_share = max(worst.other_share, errors.other_share)
          worst.heating_value = max(worst.heating_value, errors.heating_value)
        }
      }
    }
  }

  expect worst.methane > 850 and worst.other_share > 550 and worst.heating_value > 50
}

fn peaks_with_step(signal: [Counts], from: Int, counts: Int) -> Chromatogram {
  var integrator = Integrator()
  for reading in signal[..from] { integrator.push(reading) }
  for reading in signal[from..] { integrator.push(reading + counts) }
  integrator.finish()
}

// The rest of these tests hand the analyzer exact peaks, to try its limits to the tick.

// Returns the peaks that a gas gives the analyzer, on columns that take so many thousandths of the
// factory's time.
fn Analyzer.peaks_of(self, mixture: Composition, thousandths: Int = 1000) -> Chromatogram {
  named = peaks_for(mixture.shares, thousandths, @backflush_tick)
  Chromatogram { peaks: named.map(each => each.peak), is_cut_off: false }
}

fn calibrated() -> Analyzer {
  var analyzer = Analyzer(960, 3)
  expect analyzer.analyze_reference(analyzer.peaks_of(certificate)) == certificate
  analyzer
}

test "a reference run's valve may be 4% from the right time, and is moved either way" {
  (start, passes) = each((959, false), (960, true), (1040, true), (1041, false))
  var analyzer = Analyzer(start, 3)
  found = analyzer.peaks_of(certificate, 1042)
  if passes {
    expect analyzer.analyze_reference(found) == certificate
  } else {
    expect analyzer.analyze_reference(found) fails :valve_mistimed(1000)
  }

  expect analyzer.backflush_tick == 1000 and analyzer.samples_left == if passes { 3 } else { 0 }
}

test "a held valve may be 4% from the right time, and isn't moved either way" {
  (held, passes) = each((959, false), (960, true), (1040, true), (1041, false))
  var analyzer = Analyzer(held, 3, holds_valve: true)
  found = analyzer.peaks_of(certificate, 1042)
  if passes {
    expect analyzer.analyze_reference(found) == certificate
  } else {
    expect analyzer.analyze_reference(found) fails :held_valve_mistimed(1000)
  }

  expect analyzer.backflush_tick == held and analyzer.samples_left == if passes { 3 } else { 0 }
}

test "a mistimed held valve is the reason after one out of range, and ahead of a cut-off peak" {
  var analyzer = Analyzer(960, 3, holds_valve: true)
  (too_fast, slow, on_time) = (
    Chromatogram { ..analyzer.peaks_of(certificate, 600), is_cut_off: true },
    Chromatogram { ..analyzer.peaks_of(certificate, 1100), is_cut_off: true },
    Chromatogram { ..analyzer.peaks_of(certificate), is_cut_off: true },
  )
  expect analyzer.analyze_reference(too_fast) fails :valve_out_of_range(576)
  expect analyzer.analyze_reference(slow) fails :held_valve_mistimed(1056)
  expect analyzer.analyze_reference(on_time) fails :cut_off
}

test "a sample's methane may move by 4%, and by 2% before reference gas is due" {
  var analyzer = calibrated()
  sign = each(-1, 1)
  expect analyzer.analyze_sample(analyzer.peaks_of(pipeline_gas, 1000 + sign * 41)) fails :drifted

  (moved, samples_left) = each((20, 2), (21, 0), (40, 0))
  expect analyzer.analyze_sample(analyzer.peaks_of(pipeline_gas, 1000 + sign * moved))
    == pipeline_gas
  expect analyzer.samples_left == samples_left
}

test "each of a sample's peaks may move by exactly 4%, and not by a tick more" {
  (sign, at) = (each(-1, 1), each(1..10))
  var analyzer = calibrated(), found = analyzer.peaks_of(pipeline_gas, 1000 + sign * 40)
  expect analyzer.analyze_sample(found) == pipeline_gas
  found.peaks[at].tick += sign
  expect analyzer.analyze_sample(found) fails :drifted
}

test "a held valve has to be in the gap that a sample's pentane shows, to the tick" {
  (held, reference, sample, last_good_tick, step) =
    each((922, 1000, 1023, 10_745, 1), (655, 657, 638, 6699, -1))
  var analyzer = Analyzer(held, 3, holds_valve: true)
  expect analyzer.analyze_reference(analyzer.peaks_of(certificate, reference)) == certificate
  var found = analyzer.peaks_of(pipeline_gas, sample)
  found.peaks[9].tick = last_good_tick
  expect analyzer.analyze_sample(found) == pipeline_gas
  found.peaks[9].tick += step
  expect analyzer.analyze_sample(found) fails :drifted_from_held_valve
}

test "the held valve is a sample's last reason, and none for gas with no hexane or pentane" {
  var analyzer = Analyzer(922, 3, holds_valve: true)
  expect analyzer.analyze_reference(analyzer.peaks_of(certificate)) == certificate
  lean = Composition.of([0, 8000, 978_000, 4000, 9000, 1000, 0, 0, 0, 0])
  expect analyzer.analyze_sample(analyzer.peaks_of(lean, 1040)) == lean

  var found = analyzer.peaks_of(pipeline_gas, 1040)
  expect analyzer.analyze_sample(found) fails :drifted_from_held_valve
  found.peaks[2].area /= 2
  expect analyzer.analyze_sample(found) fails :wrong_total(_)
  found.peaks[9].tick += 1
  expect analyzer.analyze_sample(found) fails :drifted
}

test "C6+ may move by over 4%, as it does when the valve is moved that far" {
  var analyzer = Analyzer(960, 3)
  expect analyzer.analyze_reference(analyzer.peaks_of(certificate, 1042)) == certificate
  found = analyzer.peaks_of(pipeline_gas, 1042)
  expect analyzer.calibration.ticks[0] == 1200 and found.peaks[0].tick == 1250
  expect analyzer.analyze_sample(found) == pipeline_gas
}

test "methane alone decides whether reference gas comes early" {
  var analyzer = calibrated(), found = analyzer.peaks_of(pipeline_gas, 1035)
  found.peaks[2].tick = 2550
  expect analyzer.analyze_sample(found) == pipeline_gas and analyzer.samples_left == 2
}

test "a peak that has moved is the reason after a cut-off one, and ahead of the areas' reasons" {
  var analyzer = calibrated(), found = analyzer.peaks_of(pipeline_gas, 1030)
  found.peaks[9].tick = 11_025
  expect analyzer.analyze_sample(Chromatogram { ..found, is_cut_off: true }) fails :cut_off

  found.peaks[2].area /= 2
  expect analyzer.analyze_sample(found) fails :drifted
  found.peaks.push(Peak { tick: 14_000, area: 10_000_000 })
  expect analyzer.analyze_sample(found) fails :drifted
}

test "a sample whose pentane is 14% late is rejected, though its methane is on time" {
  // Each peak after methane is 2% later than the last, so they're all still named.
  var analyzer = calibrated(), found = analyzer.peaks_of(pipeline_gas)
  for at in 3..10 {
    found.peaks[at].tick = factory_ticks[at] * (100 + 2 * (at - 2)) / 100
  }

  expect analyzer.analyze_sample(found) fails :drifted
}

type MethaneShift = Int where -45 <= it <= 45
type Step = Int where -20 <= it <= 20

// These are in thousandths. Each peak moves by a step more than the one that it's expected by, so
// that they're all still named.
test "a sample is published just when every peak that it has is within 4%" (
  methane_shift: MethaneShift,
  steps: [Step; 10],
  is_absent: [Bool; 10],
) {
  var amounts = certificate.shares, ticks = List<Int>(), shift: Int = methane_shift, passes = true
  for at, component in Component.all {
    if is_absent[at] and component is not :methane {
      amounts[Int(Component.methane)] += certificate.shares[at]
      amounts[at] = 0
      continue
    }

    if at > Int(Component.methane) { shift += steps[at] }
    moved = match component {
      :heavies => steps[at]
      :nitrogen => shift + steps[at]
      else => shift
    }

    tick = factory_ticks[at] * (1000 + moved) / 1000
    ticks.push(tick)
    if (tick - factory_ticks[at]).abs() * 25 > factory_ticks[at] { passes = false }
  }

  mixture = Composition.of(amounts)
  var analyzer = calibrated(), found = analyzer.peaks_of(mixture)
  for at, edit peak in found.peaks { peak.tick = ticks[at] }
  if passes {
    expect analyzer.analyze_sample(found) == mixture
  } else {
    expect analyzer.analyze_sample(found) fails :drifted
  }
}

test "a sample that's cut off, or has no peaks, is rejected" {
  var analyzer = calibrated()
  found = analyzer.peaks_of(pipeline_gas)
  expect analyzer.analyze_sample(Chromatogram { ..found, is_cut_off: true }) fails :cut_off
  expect analyzer.analyze_sample(Chromatogram { ..found, peaks: [] }) fails :missing(:methane)
}

test "a sample is named by the last reference run, and a reference run by the factory's pattern" {
  // Pentane moves by 2% each time, so it's still in the last window when it leaves the factory's.
  var analyzer = Analyzer(960, 3), reference = analyzer.peaks_of(certificate)
  reference.peaks[9].tick = 10_710
  expect analyzer.analyze_reference(reference) == certificate

  var sample = analyzer.peaks_of(pipeline_gas)
  sample.peaks[9].tick = 10_920
  expect analyzer.analyze_sample(sample) == pipeline_gas

  analyzer.samples_left = 0
  reference = analyzer.peaks_of(certificate)
  reference.peaks[9].tick = 10_920
  expect analyzer.analyze_reference(reference) fails :missing(:pentane)
}

test "a sample is measured by the latest reference run" {
  // The detector gives 10% more, which no sample could pass by the first calibration.
  var analyzer = calibrated()
  analyzer.samples_left = 0
  var reference = analyzer.peaks_of(certificate), sample = analyzer.peaks_of(pipeline_gas)
  for edit peak in reference.peaks { peak.area = peak.area * 11 / 10 }
  for edit peak in sample.peaks { peak.area = peak.area * 11 / 10 }
  expect analyzer.analyze_reference(reference) == certificate
  expect analyzer.analyze_sample(sample) == pipeline_gas
}

// The integrator gives at most 32 peaks, and none before tick 120.
type FoundTick = Int where 120 <= it <= 15_000
type Strangers = List<(FoundTick, Area)> where it.size <= 22

test "a gas whose own peaks are right on time is measured truly or rejected, whatever else comes" (
  strangers: Strangers,
) {
  var analyzer = calibrated()
  stream = each(Stream.all)
  var found = analyzer.peaks_of(certificate)
  for (tick, area) in strangers {
    // A compound that arrives on a component's very tick would be part of its peak.
    if found.peaks.all(peak => peak.tick != tick) { found.peaks.push(Peak { tick, area }) }
  }

  found.peaks.sort_by(peak => peak.tick)
  if stream is :reference { analyzer.samples_left = 0 }
  measured = match stream {
    :reference => analyzer.analyze_reference(found)
    :sample => analyzer.analyze_sample(found)
  } catch _ {
    return
  }

  expect measured == certificate
}

test "32 peaks of the largest area don't overflow" {
  var analyzer = calibrated()
  peaks = List.filled_by(32, at => Peak { tick: 2500 + at, area: 15_000 * 16_777_215 })
  expect analyzer.analyze_sample(Chromatogram { peaks, is_cut_off: false }) fails :unidentified(
    968_750
  )
}
