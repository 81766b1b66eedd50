// The hardware, as the controller sees it.

// The sensors are read once in each tick.
pub const ticks_per_second = 50

// A run lasts five minutes from the injection.
pub const run_ticks = 300 * ticks_per_second
pub type Tick = Int where 0 <= it <= run_ticks

// The detector has a 24-bit converter.
pub const full_scale = (1 << 24) - 1
pub type Counts = Int where 0 <= it <= full_scale

// The heater's power, from off to full.
pub const full_power = 1 << 16
pub type Power = Int where 0 <= it <= full_power

// The conditions that the columns are built for.
pub const oven_millidegrees = 80_000
pub const carrier_pascals = 400_000

// Where the backflush valve says that it is. A healthy one reports its new position from the first
// reading after it's switched.
pub type ValvePosition = forward | backward

pub data Readings { millidegrees: i32, pascals: i32, detector: Counts, valve: ValvePosition }

// Where the gas in the sample loop comes from.
pub type Stream = sample | reference

pub port Instrument {
  // Waits for the next tick, and reads every sensor.
  read() -> Readings
  heat(power: Power)
  select(stream: Stream)

  // The sample valve sweeps the loop into the short column, or lets the stream refill it.
  inject()
  refill()

  // The backflush valve reverses the short column into the detector, or leads it into the slow one.
  backflush()
  forward()
}
