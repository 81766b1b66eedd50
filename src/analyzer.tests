// These tests hand the analyzer exact peaks, to try its limits to the tick. It's run on the
// simulator in simulated_runs.tests and spikes_and_steps.tests.
import ./exact_peaks { factory_ticks, peaks_for }
import ./gas { PerComponent, certificate }
import ./integrator { Area }
import ./wells { well_gas }

const pipeline_gas = well_gas(:pipeline)

// spikes_and_steps.tests reaches the analyzer's private parts through these three functions.

pub fn make_reference_due(edit analyzer: Analyzer) { analyzer.samples_left = 0 }

pub fn calibrated_ticks(analyzer: Analyzer) -> PerComponent { analyzer.calibration.ticks }

pub fn analyze_peaks(edit analyzer: Analyzer, stream: Stream, found: Chromatogram) -> Composition {
  match stream {
    :reference => analyzer.analyze_reference(found)
    :sample => analyzer.analyze_sample(found)
  }
}

// Returns the peaks that a gas gives the analyzer, on columns that take so many thousandths of the
// factory's time.
fn Analyzer.peaks_of(self, mixture: Composition, thousandths: Int = 1000) -> Chromatogram {
  named = peaks_for(mixture.shares, thousandths, @backflush_tick)
  Chromatogram { peaks: named.map(each => each.peak), is_cut_off: false }
}

fn calibrated() -> Analyzer {
  var analyzer = Analyzer(960, 3)
  expect analyzer.analyze_reference(analyzer.peaks_of(certificate)) == certificate
  analyzer
}

test "a reference run's valve may be 4% from the right time, and is moved either way" {
  (start, passes) = each((959, false), (960, true), (1040, true), (1041, false))
  var analyzer = Analyzer(start, 3)
  found = analyzer.peaks_of(certificate, 1042)
  if passes {
    expect analyzer.analyze_reference(found) == certificate
  } else {
    expect analyzer.analyze_reference(found) fails :valve_mistimed(1000)
  }

  expect analyzer.backflush_tick == 1000 and analyzer.samples_left == if passes { 3 } else { 0 }
}

test "a held valve may be 4% from the right time, and isn't moved either way" {
  (held, passes) = each((959, false), (960, true), (1040, true), (1041, false))
  var analyzer = Analyzer(held, 3, holds_valve: true)
  found = analyzer.peaks_of(certificate, 1042)
  if passes {
    expect analyzer.analyze_reference(found) == certificate
  } else {
    expect analyzer.analyze_reference(found) fails :held_valve_mistimed(1000)
  }

  expect analyzer.backflush_tick == held and analyzer.samples_left == if passes { 3 } else { 0 }
}

test "a mistimed held valve is the reason after one out of range, and ahead of a cut-off peak" {
  var analyzer = Analyzer(960, 3, holds_valve: true)
  (too_fast, slow, on_time) = (
    Chromatogram { ..analyzer.peaks_of(certificate, 600), is_cut_off: true },
    Chromatogram { ..analyzer.peaks_of(certificate, 1100), is_cut_off: true },
    Chromatogram { ..analyzer.peaks_of(certificate), is_cut_off: true },
  )
  expect analyzer.analyze_reference(too_fast) fails :valve_out_of_range(576)
  expect analyzer.analyze_reference(slow) fails :held_valve_mistimed(1056)
  expect analyzer.analyze_reference(on_time) fails :cut_off
}

test "a sample's methane may move by 4%, and by 2% before reference gas is due" {
  var analyzer = calibrated()
  sign = each(-1, 1)
  expect analyzer.analyze_sample(analyzer.peaks_of(pipeline_gas, 1000 + sign * 41)) fails :drifted

  (moved, samples_left) = each((20, 2), (21, 0), (40, 0))
  expect analyzer.analyze_sample(analyzer.peaks_of(pipeline_gas, 1000 + sign * moved))
    == pipeline_gas
  expect analyzer.samples_left == samples_left
}

test "each of a sample's peaks may move by exactly 4%, and not by a tick more" {
  (sign, at) = (each(-1, 1), each(1..10))
  var analyzer = calibrated(), found = analyzer.peaks_of(pipeline_gas, 1000 + sign * 40)
  expect analyzer.analyze_sample(found) == pipeline_gas
  found.peaks[at].tick += sign
  expect analyzer.analyze_sample(found) fails :drifted
}

test "a held valve has to be in the gap that a sample's pentane shows, to the tick" {
  (held, reference, sample, last_good_tick, step) =
    each((922, 1000, 1023, 10_745, 1), (655, 657, 638, 6699, -1))
  var analyzer = Analyzer(held, 3, holds_valve: true)
  expect analyzer.analyze_reference(analyzer.peaks_of(certificate, reference)) == certificate
  var found = analyzer.peaks_of(pipeline_gas, sample)
  found.peaks[9].tick = last_good_tick
  expect analyzer.analyze_sample(found) == pipeline_gas
  found.peaks[9].tick += step
  expect analyzer.analyze_sample(found) fails :drifted_from_held_valve
}

test "the held valve is a sample's last reason, and none for gas with no hexane or pentane" {
  var analyzer = Analyzer(922, 3, holds_valve: true)
  expect analyzer.analyze_reference(analyzer.peaks_of(certificate)) == certificate
  lean = Composition.of([0, 8000, 978_000, 4000, 9000, 1000, 0, 0, 0, 0])
  expect analyzer.analyze_sample(analyzer.peaks_of(lean, 1040)) == lean

  var found = analyzer.peaks_of(pipeline_gas, 1040)
  expect analyzer.analyze_sample(found) fails :drifted_from_held_valve
  found.peaks[2].area /= 2
  expect analyzer.analyze_sample(found) fails :wrong_total(_)
  found.peaks[9].tick += 1
  expect analyzer.analyze_sample(found) fails :drifted
}

test "C6+ may move by over 4%, as it does when the valve is moved that far" {
  var analyzer = Analyzer(960, 3)
  expect analyzer.analyze_reference(analyzer.peaks_of(certificate, 1042)) == certificate
  found = analyzer.peaks_of(pipeline_gas, 1042)
  expect analyzer.calibration.ticks[0] == 1200 and found.peaks[0].tick == 1250
  expect analyzer.analyze_sample(found) == pipeline_gas
}

test "methane alone decides whether reference gas comes early" {
  var analyzer = calibrated(), found = analyzer.peaks_of(pipeline_gas, 1035)
  found.peaks[2].tick = 2550
  expect analyzer.analyze_sample(found) == pipeline_gas and analyzer.samples_left == 2
}

test "a peak that has moved is the reason after a cut-off one, and ahead of the areas' reasons" {
  var analyzer = calibrated(), found = analyzer.peaks_of(pipeline_gas, 1030)
  found.peaks[9].tick = 11_025
  expect analyzer.analyze_sample(Chromatogram { ..found, is_cut_off: true }) fails :cut_off

  found.peaks[2].area /= 2
  expect analyzer.analyze_sample(found) fails :drifted
  found.peaks.push(Peak { tick: 14_000, area: 10_000_000 })
  expect analyzer.analyze_sample(found) fails :drifted
}

test "a sample whose pentane is 14% late is rejected, though its methane is on time" {
  // Each peak after methane is 2% later than the last, so they're all still named.
  var analyzer = calibrated(), found = analyzer.peaks_of(pipeline_gas)
  for at in 3..10 {
    found.peaks[at].tick = factory_ticks[at] * (100 + 2 * (at - 2)) / 100
  }

  expect analyzer.analyze_sample(found) fails :drifted
}

type MethaneShift = Int where -45 <= it <= 45
type Step = Int where -20 <= it <= 20

// These are in thousandths. Each peak moves by a step more than the one that it's expected by, so
// that they're all still named.
test "a sample is published just when every peak that it has is within 4%" (
  methane_shift: MethaneShift,
  steps: [Step; 10],
  is_absent: [Bool; 10],
) {
  var amounts = certificate.shares, ticks = List<Int>(), shift: Int = methane_shift, passes = true
  for at, component in Component.all {
    if is_absent[at] and component is not :methane {
      amounts[Int(Component.methane)] += certificate.shares[at]
      amounts[at] = 0
      continue
    }

    if at > Int(Component.methane) { shift += steps[at] }
    moved = match component {
      :heavies => steps[at]
      :nitrogen => shift + steps[at]
      else => shift
    }

    tick = factory_ticks[at] * (1000 + moved) / 1000
    ticks.push(tick)
    if (tick - factory_ticks[at]).abs() * 25 > factory_ticks[at] { passes = false }
  }

  mixture = Composition.of(amounts)
  var analyzer = calibrated(), found = analyzer.peaks_of(mixture)
  for at, edit peak in found.peaks { peak.tick = ticks[at] }
  if passes {
    expect analyzer.analyze_sample(found) == mixture
  } else {
    expect analyzer.analyze_sample(found) fails :drifted
  }
}

test "a sample that's cut off, or has no peaks, is rejected" {
  var analyzer = calibrated()
  found = analyzer.peaks_of(pipeline_gas)
  expect analyzer.analyze_sample(Chromatogram { ..found, is_cut_off: true }) fails :cut_off
  expect analyzer.analyze_sample(Chromatogram { ..found, peaks: [] }) fails :missing(:methane)
}

test "a sample is named by the last reference run, and a reference run by the factory's pattern" {
  // Pentane moves by 2% each time, so it's still in the last window when it leaves the factory's.
  var analyzer = Analyzer(960, 3), reference = analyzer.peaks_of(certificate)
  reference.peaks[9].tick = 10_710
  expect analyzer.analyze_reference(reference) == certificate

  var sample = analyzer.peaks_of(pipeline_gas)
  sample.peaks[9].tick = 10_920
  expect analyzer.analyze_sample(sample) == pipeline_gas

  analyzer.samples_left = 0
  reference = analyzer.peaks_of(certificate)
  reference.peaks[9].tick = 10_920
  expect analyzer.analyze_reference(reference) fails :missing(:pentane)
}

test "a sample is measured by the latest reference run" {
  // The detector gives 10% more, which no sample could pass by the first calibration.
  var analyzer = calibrated()
  analyzer.samples_left = 0
  var reference = analyzer.peaks_of(certificate), sample = analyzer.peaks_of(pipeline_gas)
  for edit peak in reference.peaks { peak.area = peak.area * 11 / 10 }
  for edit peak in sample.peaks { peak.area = peak.area * 11 / 10 }
  expect analyzer.analyze_reference(reference) == certificate
  expect analyzer.analyze_sample(sample) == pipeline_gas
}

// The integrator gives at most 32 peaks, and none before tick 120.
type FoundTick = Int where 120 <= it <= 15_000
type Strangers = List<(FoundTick, Area)> where it.size <= 22

test "a gas whose own peaks are right on time is measured truly or rejected, whatever else comes" (
  strangers: Strangers,
) {
  var analyzer = calibrated()
  stream = each(Stream.all)
  var found = analyzer.peaks_of(certificate)
  for (tick, area) in strangers {
    // A compound that arrives on a component's very tick would be part of its peak.
    if found.peaks.all(peak => peak.tick != tick) { found.peaks.push(Peak { tick, area }) }
  }

  found.peaks.sort_by(peak => peak.tick)
  if stream is :reference { analyzer.samples_left = 0 }
  measured = analyze_peaks(edit analyzer, stream, found) catch _ { return }
  expect measured == certificate
}

test "32 peaks of the largest area don't overflow" {
  var analyzer = calibrated()
  peaks = List.filled_by(32, at => Peak { tick: 2500 + at, area: 15_000 * 16_777_215 })
  expect analyzer.analyze_sample(Chromatogram { peaks, is_cut_off: false }) fails :unidentified(
    968_750
  )
}
