test "the valve reports its new position from the first reading after it's switched" {
  var machine = Simulator(seed: 1)
  with Instrument = edit machine {
    expect Instrument.read().valve == :forward
    Instrument.backflush()
    expect Instrument.read().valve == :backward
    Instrument.forward()
    expect Instrument.read().valve == :forward
  }
}

// Returns the readings of the 400 seconds after an injection, with a backflush at 20 seconds.
fn Simulator.readings(edit self) -> List<Readings> {
  var readings = List<Readings>()
  with Instrument = edit self {
    Instrument.heat(full_power / 2)
    for tick in 0..400 * ticks_per_second {
      if tick == 0 { Instrument.inject() }
      if tick == 20 * ticks_per_second { Instrument.backflush() }
      readings.push(Instrument.read())
    }
  }

  readings
}

test "a stuck valve reports forward, sends the hexane down the slow column, and does nothing else" {
  var healthy = Simulator(seed: 1)
  (healthy.ticks, healthy.degrees, healthy.heater_degrees) = (purge_ticks, 80.0, 60.0)
  healthy.pascals = regulator_pascals
  var stuck = copy healthy
  stuck.set_faults([:valve])
  (expected, found) = (healthy.readings(), stuck.readings())
  expect stuck.columns.heavies_leaked == 1.0 and stuck.columns.pentane_lost == 0.0

  // The hexane's peak is at 322 seconds instead of 25. Every other reading has the same noise.
  var early_area = 0, late_area = 0
  for tick, readings in found {
    extra = readings.detector - expected[tick].detector
    expect readings == Readings { ..expected[tick], detector: readings.detector, valve: :forward }
    match tick / ticks_per_second {
      20..=30 => early_area += extra
      300..=345 => late_area += extra
      else => expect extra.abs() <= 1
    }
  }

  expect (early_area + 1_575_000).abs() < 10_000 and (late_area - 1_575_000).abs() < 10_000
}
