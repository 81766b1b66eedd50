import math { tau }
import random

// A Gaussian peak. Its time and its width, which is one deviation, are in ticks.
data Bump { tick: Int, width: Int, area: Int }

fn draw(bumps: [Bump], climb_per_tick: F64 = 0.0, noise: F64 = 0.0, seed: Int = 1) -> List<Counts> {
  var rng = random.new(seed)
  var levels = List.filled_by(run_ticks, tick => 100_000.5 + climb_per_tick * F64(tick))
  for bump in bumps {
    width = F64(bump.width)
    for tick in max(bump.tick - 8 * bump.width, 0)..min(bump.tick + 8 * bump.width, run_ticks) {
      distance = F64(tick - bump.tick) / width
      levels[tick] += F64(bump.area) / (width * tau.sqrt()) * (-0.5 * distance * distance).exp()
    }
  }

  levels.map(level => (level + noise * rng.normal()).to_int_clamped(0, full_scale))
}

fn integrate(signal: [Counts]) -> Chromatogram {
  var integrator = Integrator()
  for reading in signal { integrator.push(reading) }
  integrator.finish()
}

fn expect_peaks(signal: [Counts], bumps: [Bump], per_thousand: Int, noise_area: Int = 0) {
  Chromatogram { peaks, is_cut_off } = integrate(signal)
  expect peaks.size == bumps.size and not is_cut_off
  for at, bump in bumps {
    expect (peaks[at].tick - bump.tick).abs() <= bunch_ticks
    expect (peaks[at].area - bump.area).abs() <= bump.area * per_thousand / 1000 + noise_area
  }
}

test "noise on a sloping baseline isn't a peak" {
  expect_peaks(draw([], climb_per_tick: each(-0.02, 0.0, 0.02), noise: 10.0), [], 0)
}

test "large and small peaks are measured above a sloping, noisy baseline" {
  bumps = [
    Bump { tick: 2500, width: 30, area: 500_000_000 },
    Bump { tick: 5000, width: 50, area: 10_000_000 },
    Bump { tick: 10_500, width: 100, area: 1_000_000 },
  ]

  climb_per_tick = each(-0.02, 0.02)
  expect_peaks(draw(bumps, climb_per_tick), bumps, 1)

  // Noise in the baseline's two ends moves a broad peak's area by about 1,250 for each deviation.
  expect_peaks(draw(bumps, climb_per_tick, noise: 10.0), bumps, 1, noise_area: 4000)
}

test "fused peaks are divided at their valley" {
  bumps = [
    Bump { tick: 5000, width: 50, area: 10_000_000 },
    Bump { tick: 5250, width: 50, area: 8_000_000 },
  ]

  expect_peaks(draw(bumps), bumps, 5)
}

test "a small peak just ahead of a huge one keeps its area" {
  bumps = [
    Bump { tick: 2250, width: 30, area: 5_000_000 },
    Bump { tick: 2500, width: 32, area: 450_000_000 },
  ]

  expect_peaks(draw(bumps), bumps, 5)
}

test "a reading at either end of the scale is a flaw" {
  var signal = draw([])
  signal[7000] = each(0, full_scale)
  expect integrate(signal) fails :off_scale
}

test "a span with no area above the baseline isn't a peak" {
  // A step has 1,600 above the straight baseline, and a sag that's too gentle to notice takes it
  // back.
  var signal = List<Counts>.filled_by(run_ticks, tick => if tick < 5000 { 1000 } else { 1016 })
  for tick in 5080..5280 { signal[tick] -= 8 }
  expect integrate(signal).peaks.is_empty()

  signal[5100] += 1
  expect integrate(signal).peaks.map(peak => peak.area) == [1]
}

test "a flat valley is divided where it begins" {
  var signal = List<Counts>.filled(run_ticks, 1000)
  for tick in 5000..5400 {
    signal[tick] = if 5100 <= tick < 5300 { 1500 } else { 3000 }
  }

  expect integrate(signal).peaks.map(peak => peak.area) == [210_000, 290_000]
}

test "a peak that the run's end cuts off is noted, and the earlier ones are kept" {
  bumps = [5000, run_ticks - 100].map(tick => Bump { tick, width: 100, area: 1_000_000 })
  found = integrate(draw(bumps))
  expect found.is_cut_off and found.peaks.map(peak => peak.tick) == [5000]
}

test "a rise of over 30 counts cuts off a run, even if it has fallen again or only just begun" {
  (from_end, length) = each((200, 200), (200, 40), (40, 40))
  counts = each(30, 31)
  var signal = List<Counts>.filled(run_ticks, 1000)
  for edit reading in signal[run_ticks - from_end..][..length] { reading += counts }
  expect integrate(signal) == Chromatogram { peaks: [], is_cut_off: counts == 31 }
}

test "an earlier peak doesn't make a faint rise at the end count" {
  var signal = draw([Bump { tick: 14_000, width: 30, area: 1_000_000 }])
  for edit reading in signal[run_ticks - 100..] { reading += 20 }
  found = integrate(signal)
  expect not found.is_cut_off and found.peaks.map(peak => peak.tick) == [14_000]
}

type LastTicks = Int where 1 <= it <= 500
type FaintCounts = Int where 0 <= it <= 16  // The least slope that starts a peak is 12 a second.

test "nothing as faint as noise cuts off a run, however steep it is" (
  from_end: LastTicks,
  length: LastTicks,
  counts: FaintCounts,
  seed: u8,
) {
  var signal = draw([Bump { tick: 5000, width: 100, area: 1_000_000 }], noise: 10.0, seed: seed)
  from = run_ticks - from_end
  for edit reading in signal[from..min(from + length, run_ticks)] { reading += counts }
  found = integrate(signal)
  expect not found.is_cut_off and found.peaks[0].tick == 5000
}

type PentaneParts = Int where 15 <= it <= 10_000

test "a pentane peak of 15 parts or more is measured or cuts off the run, and is never just lost" (
  from_end: u16,
  parts: PentaneParts,
  seed: u8,
) {
  // This is as broad as pentane gets, on the slowest columns.
  pentane = Bump { tick: run_ticks - Int(from_end) % 1500, width: 130, area: 1500 * parts }
  found = integrate(draw([pentane], noise: 10.0, seed: seed))
  expect found.is_cut_off or found.peaks.any(peak => peak.area > pentane.area / 2)
}

test "32 peaks fit, and 33 are a flaw" {
  bumps = List.filled_by(33, at => Bump { tick: 500 + 400 * at, width: 30, area: 1_000_000 })
  expect_peaks(draw(bumps[..32]), bumps[..32], 1)
  expect integrate(draw(bumps)) fails :too_many_peaks
}

test "a peak that nearly fills the run and the scale is measured exactly" {
  signal = List<Counts>.filled_by(run_ticks, tick => 1 + 2390 * max(7000 - (tick - 7500).abs(), 0))
  expect integrate(signal).peaks == [Peak { tick: 7500, area: 2390 * 7000 * 7000 }]
}

fn positions(from: Int, to: Int) -> List<Int> { List.filled_by(max(to - from, 0), at => from + at) }

// The plain version keeps the whole signal, and sums its readings afresh for each question.
fn plain_sum(signal: [Counts], from: Int, to: Int) -> Int {
  signal[from * 10..to * 10].sum(reading => Int(reading))
}

fn plain_level(signal: [Counts], at: Int) -> Int { plain_sum(signal, at - 2, at + 2) }

// Returns the first position in from..=to whose key is least.
fn first_least(from: Int, to: Int, key: fn(Int) -> Int) -> Int {
  var best = from
  for at in from..=to {
    if key(at) < key(best) { best = at }
  }

  best
}

// Returns each position's direction: 1 for up, -1 for down and 0 for flat.
fn plain_directions(signal: [Counts]) -> List<Int> {
  List.filled_by(signal.size / 10 - 4, at => {
    if at < 12 { return 0 }
    slope = plain_sum(signal, at, at + 5) - plain_sum(signal, at - 5, at)
    if slope.abs() > 600 { slope.sign() } else { 0 }
  })
}

// Returns a cluster's peaks. Its first upward slope is at `rise`.
fn plain_cluster(
  signal: [Counts],
  directions: [Int],
  start: Int,
  rise: Int,
  end: Int,
) -> List<Peak> {
  first_level = plain_level(signal, start)
  climb = plain_level(signal, end) - first_level
  var peaks = List<Peak>(), from = start, up = rise
  while from < end {
    down = up + (directions[up..end].find(-1) else end - up)
    next_up = down + (directions[down..end].find(1) else end - down)
    apex = first_least(up, down, at => -plain_level(signal, at))
    to = if next_up == end {
      end
    } else {
      first_least(down, next_up, at => plain_level(signal, at))
    }

    // This is the baseline under each bunch, times a scale that keeps it whole.
    scale = 8 * (end - start)
    under = positions(from, to)
      .sum(at => 2 * (end - start) * first_level + climb * (2 * (at - start) + 1))
    area = plain_sum(signal, from, to) - under / scale
    if area > 0 { peaks.push(Peak { tick: apex * 10, area }) }
    (from, up) = (to, next_up)
  }

  peaks
}

// Whether the mean of any 0.8 seconds from here on is over 30 counts above this one's.
fn plain_has_risen(signal: [Counts], start: Int) -> Bool {
  positions(start, signal.size / 10 - 1)
    .any(at => plain_level(signal, at) - plain_level(signal, start) > 30 * 40)
}

fn plain_integrate(signal: [Counts]) -> Chromatogram {
  directions = plain_directions(signal)
  var peaks = List<Peak>(), done = 0
  while directions[done..].find(1) is some(offset) {
    rise = done + offset
    start = max(rise - 10, done)
    end = positions(rise + 30, directions.size)
        .first_where(at => directions[at - 29..=at].all(direction => direction == 0))
      else return Chromatogram { peaks, is_cut_off: plain_has_risen(signal, start) }
    peaks.append(plain_cluster(signal, directions, start, rise, end))
    done = end
  }

  Chromatogram { peaks, is_cut_off: false }
}

type Magnitude = Int where 0 <= it <= 5

test "it agrees with the plain version" (shapes: [(u16, u8, Magnitude, Bool); 8], seed: u8) {
  bumps = shapes.map(((tick, width, size, is_dip)) => Bump {
    tick: Int(tick) * 997 % run_ticks,
    width: 20 + Int(width),
    area: if is_dip { -1000 * size } else { 300 * 10.pow(size) },
  })

  signal = draw(bumps, climb_per_tick: 0.01, noise: 10.0, seed: seed)
  expect integrate(signal) == plain_integrate(signal)
}

test "any staircase gives peaks in order, or a flaw" (steps: List<(Counts, u8)>) {
  var signal = List<Counts>()
  for (level, length) in steps { signal.grow_by(Int(length) * 7, level) }
  signal.grow_to(run_ticks, 1)
  found = integrate(signal[..run_ticks]) catch _ { return }
  expect found.peaks.map(peak => peak.tick).is_sorted()
}
