// A simulated instrument. It works in floats and seconds, and the controller can see none of it
// except through the port.
import random
import ./columns { Columns }
import ./gas { Composition, certificate }
import ./instrument {
  Instrument, Power, Readings, Stream, full_power, full_scale, ticks_per_second,
}

const tick_seconds = 1.0 / F64(ticks_per_second)

const room_degrees = 20.0
const full_power_degrees = 120.0  // how far above the room full power would hold the oven
const heater_lag_seconds = 15.0
const oven_lag_seconds = 600.0

const regulator_pascals = 400_000.0
const regulator_lag_seconds = 8.0

const baseline_counts = 100_000.0
const counts_per_degree = 200.0
const spike_counts = 50_000.0

const purge_ticks = 20 * ticks_per_second  // how long a stream takes to fill the sample loop

// Something that goes wrong for a cycle.
pub type Fault =
  | heater       // It gives no heat.
  | carrier      // The supply is shut off.
  | door         // The oven is opened after the injection.
  | leak         // The pressure sags after the injection.
  | contaminant  // The gas holds a compound that the analyzer doesn't know.
  | blockage     // The sample loop only partly fills.
  | spikes       // The detector picks up interference.
  | valve        // The backflush valve sticks, and stays forward.

// What the faults have changed, in the form that each tick needs.
type Health {
  heater_degrees: F64 = full_power_degrees,
  draft_degrees: F64 = 0.0,
  supply_pascals: F64 = regulator_pascals,
  spikes_in_65536: u64 = 0,
}

pub type Simulator {
  rng: random.Rng,
  sample: Composition,
  faults: List<Fault> = [],
  health: Health = Health {},
  pub readonly columns: Columns = Columns(),
  stream: Stream = :sample,
  filling_since: Int? = 0,  // the tick, or none while the sample valve is injecting
  pub readonly ticks: Int = 0,
  power: F64 = 0.0,
  heater_degrees: F64 = 0.0,
  pub readonly degrees: F64 = room_degrees,
  pub readonly pascals: F64 = 0.0,
}

// Returns an instrument that has just been switched on, cold and with no pressure.
pub fn Simulator.new(seed: Int, sample: Composition = certificate) -> Simulator {
  Simulator { rng: random.new(seed), sample }
}

// Sets how much longer than new the columns take: 0.1 is a tenth longer.
pub fn Simulator.set_drift(edit self, drift: F64) { @columns.drift = drift }

// Changes the gas that the well gives.
pub fn Simulator.set_sample(edit self, sample: Composition) { @sample = sample }

// Mends the last cycle's faults, and begins these.
pub fn Simulator.set_faults(edit self, take faults: List<Fault>) {
  @faults = faults
  @health = Health {}
  if @faults.has(:heater) { @health.heater_degrees = 0.0 }
  if @faults.has(:carrier) { @health.supply_pascals = 0.0 }
  if @faults.has(:spikes) { @health.spikes_in_65536 = 400 }
}

// Moves a value one tick's way toward a target that it follows with a lag.
inline fn approach(edit value: F64, target: F64, lag_seconds: F64) {
  value += (target - value) * (tick_seconds / lag_seconds)
}

fn Simulator.advance(edit self) {
  @ticks += 1
  approach(edit @heater_degrees, @power * @health.heater_degrees, heater_lag_seconds)
  approach(edit @degrees, room_degrees - @health.draft_degrees + @heater_degrees, oven_lag_seconds)
  approach(edit @pascals, @health.supply_pascals, regulator_lag_seconds)

  // Gas moves faster through a column that's hotter, or has more pressure behind it.
  speed = @pascals * (1.0 / regulator_pascals) * (1.0 + 0.015 * (@degrees - 80.0))
  @columns.advance(speed * tick_seconds)
}

// Returns one byte of a random word as a number from -0.5 to 0.5.
inline fn noise(word: u64, byte: Int) -> F64 {
  (F64(u8.wrap(word >> (8 * byte))) - 127.5) * (1.0 / 255.0)
}

// Like a real converter, a sensor stops at the ends of its scale.
inline fn digitize(value: F64) -> i32 { i32(value.to_int_clamped(0, 1_000_000)) }

pub Simulator is Instrument {
  fn read(edit self) -> Readings {
    @advance()
    word = @rng.next()
    hiss = 17.0 * (noise(word, 2) + noise(word, 3) + noise(word, 4) + noise(word, 5))
    spike = if (word >> 48) < @health.spikes_in_65536 { spike_counts } else { 0.0 }
    signal = baseline_counts + counts_per_degree * @degrees + @columns.signal() + hiss + spike
    Readings {
      millidegrees: digitize(@degrees * 1000.0 + 20.0 * noise(word, 0)),
      pascals: digitize(@pascals + 200.0 * noise(word, 1)),
      detector: signal.to_int_clamped(0, full_scale),
      valve: if @columns.is_reversed { :backward } else { :forward },
    }
  }

  fn heat(edit self, power: Power) { @power = F64(power) / F64(full_power) }

  fn select(edit self, stream: Stream) {
    if stream != @stream { @filling_since = @filling_since.map(_ => @ticks) }
    @stream = stream
  }

  fn inject(edit self) {
    since = @filling_since else panic("the sample valve is already injecting")
    if @ticks - since < purge_ticks { panic("the sample loop hasn't been purged") }
    @filling_since = none

    // No two puffs are quite the same size.
    size = (1.0 + 0.001 * @rng.normal()) * (if @faults.has(:blockage) { 0.4 } else { 1.0 })
    @columns.inject(if @stream is :sample { @sample } else { certificate }, size)
    if @faults.has(:contaminant) { @columns.contaminate(size) }
    if @faults.has(:door) { @health.draft_degrees = 40.0 }
    if @faults.has(:leak) { @health.supply_pascals *= 0.6 }
  }

  fn refill(edit self) { @filling_since = @filling_since else @ticks }

  fn backflush(edit self) {
    if @faults.has(:valve) { @columns.miss_backflush() } else { @columns.backflush() }
  }

  fn forward(edit self) { @columns.forward() }
}
