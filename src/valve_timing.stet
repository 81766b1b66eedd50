// Works out when the backflush valve should switch: after pentane has left the short column, and
// before hexane has. Neither can be seen there, but both drift with the peaks that can.
import ./calibration { Calibration, factory }
import ./gas { Component }
import ./matching { NamedPeak, is_in_order, peak_of }
import ./rejection { Rejection }
import ./sequencer { BackflushTick }
import ./tolerance { is_near, is_within_percent }

// This is 19.2 seconds, where the gap is widest on columns that have the factory's pattern.
const factory_backflush_tick = 960

// These pass the valve however early it is, so a run without them isn't of reference gas.
const landmarks = [Component.nitrogen, :methane, :carbon_dioxide, :ethane, :propane]

// Returns the valve's right time for a reference run's peaks, or fails with a Rejection. It goes by
// the last light component that was found, since an early valve keeps the pentanes from arriving.
pub fn right_backflush_tick(named: [NamedPeak]) -> BackflushTick {
  claim (fails Rejection.missing(_)) == not has_landmarks(named)
  claim (fails Rejection.valve_out_of_range(_))
    == (has_landmarks(named) and not can_time_valve(named))
  claim succeeds == can_time_valve(named)
  claim if succeeds { result == right_tick(named) }

  for component in landmarks {
    if peak_of(named, component) is none { fail Rejection.missing(component) }
  }

  var tick = 0
  for at, each in named {
    invariant tick == right_tick(named[..at])

    if each.component is some(component) {
      tick = factory_backflush_tick * each.peak.tick / factory.ticks[Int(component)]
    }
  }

  BackflushTick.of(tick) else fail Rejection.valve_out_of_range(tick)
}

// Whether everything from nitrogen to propane was found.
spec fn has_landmarks(named: [NamedPeak]) -> Bool {
  peak_of(named, :nitrogen) is not none
    and peak_of(named, :methane) is not none
    and peak_of(named, :carbon_dioxide) is not none
    and peak_of(named, :ethane) is not none
    and peak_of(named, :propane) is not none
}

// 19.2 seconds, stretched as the last named peak has been since it left the factory.
pub spec fn right_tick(named: [NamedPeak]) -> Int {
  last = named.last() else return 0
  component = last.component else return right_tick(named[..named.size - 1])
  960 * last.peak.tick / factory.ticks[Int(component)]
}

// Pentane is the last component, so if it was found, it decides.
pub proof fn pentane_times_valve(named: [NamedPeak]) {
  require is_in_order(named)

  claim every each in named {
    if each.component is some(:pentane) { right_tick(named) == 960 * each.peak.tick / 10_500 }
  }

  if named.size > 0 { pentane_times_valve(named[..named.size - 1]) }
}

// Whether these peaks give a time, and it's from 12 to 28 seconds.
pub spec fn can_time_valve(named: [NamedPeak]) -> Bool {
  has_landmarks(named) and 600 <= right_tick(named) <= 1400
}

// Whether a sample's pentane got past the valve and its hexane didn't, to within a thousandth.
pub fn splits_cleanly(
  backflush_tick: BackflushTick,
  named: [NamedPeak],
  calibration: Calibration,
) -> Bool {
  if peak_of(named, :pentane) is some(pentane) { return is_in_gap(backflush_tick, pentane.tick) }

  // A gas with neither has nothing that could go the wrong way.
  if peak_of(named, :heavies) is none { return true }

  // Pentane drifts up to 1.4 times as far as methane, whose time is also measured more coarsely. So
  // it's taken to have moved twice as far.
  methane = peak_of(named, :methane) else return false
  usual_tick = calibration.ticks[Int(Component.methane)]
  pentane_tick =
    calibration.ticks[Int(Component.pentane)] * (2 * methane.tick - usual_tick) / usual_tick
  is_in_gap(backflush_tick, pentane_tick)
}

// The gap opens when all but a thousandth of the pentane has left the short column, and closes when
// a thousandth of the hexane has. Hexane drifts a little more, so it's narrower on faster columns.
// Each end leaves about 0.25% for the error in the time of pentane's peak.
fn is_in_gap(backflush_tick: BackflushTick, pentane_tick: Int) -> Bool {
  858 * pentane_tick <= 10_000 * backflush_tick
    and 10_000 * (backflush_tick + 43) <= 1042 * pentane_tick
}

// The gap between pentane and hexane is five deviations from each. An error of 4% uses up about one
// of those, so that under a thousandth of either goes the wrong way.
pub fn is_mistimed(backflush_tick: BackflushTick, wanted_tick: BackflushTick) -> Bool {
  claim result == not is_within_percent(backflush_tick, wanted_tick, percent: 4)

  not is_near(backflush_tick, wanted_tick, percent: 4)
}
