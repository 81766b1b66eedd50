// Makes up a gas's peaks with no noise, for tests that try a limit to the tick.
import ./gas { Component, PerComponent }
import ./integrator { Peak }
import ./matching { NamedPeak }

// These repeat calibration.stet's figures on purpose, so that a slip there fails the tests.
pub const factory_ticks = [1200, 2150, 2500, 3100, 3700, 5000, 6500, 7400, 9500, 10_500]
const factory_responses = [1600, 546, 468, 624, 663, 845, 1066, 1105, 1326, 1365]

// Returns the peaks that these amounts give with the factory's detector, on columns that take so
// many thousandths of the factory's time. The heavies' time follows the valve's instead.
pub fn peaks_for(
  amounts: PerComponent,
  thousandths: Int = 1000,
  backflush_tick: Int = 960,
) -> List<NamedPeak> {
  Component.all.filter(component => amounts[Int(component)] > 0).map(component => {
    at = Int(component)
    tick = if component is :heavies {
      backflush_tick * 5 / 4
    } else {
      factory_ticks[at] * thousandths / 1000
    }

    NamedPeak { peak: Peak { tick, area: amounts[at] * factory_responses[at] }, component }
  })
}
