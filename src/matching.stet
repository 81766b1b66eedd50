// Names peaks by their order and their relative timing.
import ./gas { Component, PerComponent, component_count }
import ./integrator { Peak }

// How early or late a peak may be. Neighboring components are at least a tenth apart. The narrow
// window suits a recent pattern, and the wide one the factory's. On the fastest columns, that can
// be 2.3% off from one peak to the next, and rounding their times adds up to 0.6%.
pub table Window | thousandths: Int {
  narrow         | 25
  wide           | 30
}

// A peak, with the one component that it's assigned to, if any.
pub data NamedPeak { peak: Peak, component: Component? }

// `pattern` has the tick at which each light component once arrived, and only its ratios matter.
// Methane is natural gas's largest peak, so that sets the scale. Each later component is expected
// by the last one that was found, since heavier components drift more than lighter ones.
pub fn name_peaks(
  peaks: [Peak],
  pattern: PerComponent,
  backflush_tick: Int,
  window: Window,
) -> List<NamedPeak> {
  // No peak is lost, changed or counted twice.
  claim result.size == peaks.size and every at in 0..peaks.size { result[at].peak == peaks[at] }

  // A later peak has a later component, so no component has two peaks either.
  claim is_in_order(result)

  var named = peaks.map(peak => NamedPeak { peak, component: none })
  largest = peaks.max_by(peak => peak.area) else return named
  var seen = Int(largest.tick), expected = pattern[Int(Component.methane)], next = 0
  nitrogen_due = pattern[Int(Component.nitrogen)] * seen / expected
  if find_heavies(peaks, backflush_tick, nitrogen_due, window) is some(at) {
    named[at].component = :heavies
    next = at + 1
  }

  for position in Int(Component.nitrogen)..component_count {
    invariant is_in_order(named)
    invariant every at in 0..named.size {
      if named[at].component is some(earlier) { at < next and Int(earlier) < position }
    }

    due = pattern[position] * seen / expected
    at = next + (find_nearest(peaks[next..], due, window) else continue)
    named[at].component = Component.all[position]
    next = at + 1
    if position >= Int(Component.methane) { (seen, expected) = (peaks[at].tick, pattern[position]) }
  }

  named
}

pub spec fn is_in_order(named: [NamedPeak]) -> Bool {
  every later in 0..named.size {
    every earlier in 0..later {
      if named[earlier].component is some(first) and named[later].component is some(second) {
        Int(first) < Int(second)
      }
    }
  }
}

// Returns the position of the heavies' peak.
fn find_heavies(peaks: [Peak], backflush_tick: Int, nitrogen_due: Int, window: Window) -> Int? {
  // The heavies don't drift. They come back in a quarter of the time that the valve let them go in.
  due = backflush_tick * 5 / 4

  // A very late valve puts their window among the light peaks, which are needed to move it.
  if is_ahead_of(due, nitrogen_due, window) { find_nearest(peaks, due, window) } else { none }
}

// Whether one window ends before another begins.
fn is_ahead_of(due: Int, later_due: Int, window: Window) -> Bool {
  due * (1000 + window.thousandths) < later_due * (1000 - window.thousandths)
}

// Returns the position of the nearest peak that's in the window. A tie goes to the earlier one.
fn find_nearest(peaks: [Peak], due: Int, window: Window) -> Int? {
  at = try peaks.find_min_by(peak => (peak.tick - due).abs())
  if (peaks[at].tick - due).abs() * 1000 <= due * window.thousandths { at } else { none }
}

pub fn peak_of(named: [NamedPeak], component: Component) -> Peak? {
  // Other modules' claims call this too, so a slip here would be on both of their sides.
  claim (result is none) == named.all(each => each.component != component)
  claim if result is some(peak) {
    named.any(each => each.component == component and each.peak == peak)
  }

  named.first_where(each => each.component == component)?.peak
}
