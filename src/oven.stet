// Holds the oven at its temperature, by proportional and integral control in whole numbers.
import ./instrument { Power, full_power, oven_millidegrees }

// These suit an oven that takes ten minutes to cool, with a heater that lags by 15 seconds.
const power_per_millidegree = 12
const summed_error_per_power = 512

pub type Thermostat { summed_error: Int = 0 }
  where 0 <= summed_error <= full_power * summed_error_per_power

pub fn Thermostat.new() -> Thermostat { Thermostat {} }

// Returns the heater's power for the next tick.
pub fn Thermostat.step(edit self, millidegrees: i32) -> Power {
  // Whatever came before, an oven that's six degrees too hot isn't heated.
  claim if millidegrees >= oven_millidegrees + 6000 { result == 0 }
  claim if millidegrees <= oven_millidegrees - 6000 { result == full_power }

  error = oven_millidegrees - Int(millidegrees)
  wanted = error * power_per_millidegree + @summed_error / summed_error_per_power

  // Error isn't summed while the heater is at a limit, or a cold start would overshoot.
  if wanted < 0 { return 0 }
  if wanted > full_power { return full_power }
  @summed_error += error
  wanted
}
