import ./instrument { Instrument, ticks_per_second }
import ./simulator { Simulator }

test "a cold oven settles within 20 minutes, and overshoots by less than a degree" {
  var thermostat = Thermostat(), machine = Simulator(seed: 1)
  for tick in 0..30 * 60 * ticks_per_second {
    with Instrument = edit machine {
      Instrument.heat(thermostat.step(Instrument.read().millidegrees))
    }

    expect machine.degrees < 81.0
    if tick >= 20 * 60 * ticks_per_second { expect (machine.degrees - 80.0).abs() < 0.01 }
  }
}

test "an hour at full power doesn't wind the thermostat up" {
  var thermostat = Thermostat()
  for _ in 0..3600 * ticks_per_second { expect thermostat.step(20_000) == full_power }
  expect thermostat.step(80_000) == 0
}

test "any readings give a power in range" (readings: List<i32>) {
  var thermostat = Thermostat()
  for reading in readings { expect 0 <= thermostat.step(reading) <= full_power }
}
