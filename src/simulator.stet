// A simulated instrument. It works in floats and seconds, and the controller can see none of it
// except through the port.
import random
import ./instrument { Instrument, Power, Readings, full_power, ticks_per_second }

const tick_seconds = 1.0 / F64(ticks_per_second)

const room_degrees = 20.0
const full_power_degrees = 120.0  // how far above the room full power would hold the oven
const heater_lag_seconds = 15.0
const oven_lag_seconds = 600.0

const regulator_pascals = 400_000.0
const regulator_lag_seconds = 8.0

pub type Simulator {
  rng: random.Rng,
  pub readonly ticks: Int = 0,
  power: F64 = 0.0,
  heater_degrees: F64 = 0.0,
  pub readonly degrees: F64 = room_degrees,
  pub readonly pascals: F64 = 0.0,
}

// Returns an instrument that has just been switched on, cold and with no pressure.
pub fn Simulator.new(seed: Int) -> Simulator { Simulator { rng: random.new(seed) } }

// Moves a value one tick's way toward a target that it follows with a lag.
inline fn approach(edit value: F64, target: F64, lag_seconds: F64) {
  value += (target - value) * (tick_seconds / lag_seconds)
}

fn Simulator.advance(edit self) {
  @ticks += 1
  approach(edit @heater_degrees, @power * full_power_degrees, heater_lag_seconds)
  approach(edit @degrees, room_degrees + @heater_degrees, oven_lag_seconds)
  approach(edit @pascals, regulator_pascals, regulator_lag_seconds)
}

// Returns one byte of a random word as a number from -0.5 to 0.5.
inline fn noise(word: u64, byte: Int) -> F64 {
  (F64(u8.wrap(word >> (8 * byte))) - 127.5) * (1.0 / 255.0)
}

// Like a real converter, a sensor stops at the ends of its scale.
inline fn digitize(value: F64) -> i32 { i32(value.to_int_clamped(0, 1_000_000)) }

pub Simulator is Instrument {
  fn read(edit self) -> Readings {
    @advance()
    word = @rng.next()
    Readings {
      millidegrees: digitize(@degrees * 1000.0 + 20.0 * noise(word, 0)),
      pascals: digitize(@pascals + 200.0 * noise(word, 1)),
    }
  }

  fn heat(edit self, power: Power) { @power = F64(power) / F64(full_power) }
}
