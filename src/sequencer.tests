import ./instrument { Power, ValvePosition }
import ./simulator { Simulator }

const steady_readings = Readings {
  millidegrees: 80_000,
  pascals: 400_000,
  detector: 100_000,
  valve: :forward,
}

// An instrument that's steady except on some ticks, and that logs its valves. The first tick is 1.
type Bench {
  odd_from: Int = 0,
  odd_to: Int = 0,
  odd: Readings = steady_readings,
  wrong_from: Int = 0,  // The valve reports the position that it wasn't told to take.
  wrong_to: Int = 0,
  valve: ValvePosition = :forward,
  ticks: Int = 0,
  heatings: Int = 0,
  log: List<Text> = [],
}

Bench is Instrument {
  fn read(edit self) -> Readings {
    @ticks += 1
    readings = if @odd_from <= @ticks <= @odd_to { @odd } else { steady_readings }
    other: ValvePosition = if @valve is :forward { :backward } else { :forward }
    Readings { ..readings, valve: if @wrong_from <= @ticks <= @wrong_to { other } else { @valve } }
  }

  fn heat(edit self, _power: Power) { @heatings += 1 }
  fn select(edit self, stream: Stream) { @log.push("{@ticks} {stream.name}") }
  fn inject(edit self) { @log.push("{@ticks} inject") }
  fn refill(edit self) { @log.push("{@ticks} refill") }

  fn backflush(edit self) {
    @valve = :backward
    @log.push("{@ticks} backflush")
  }

  fn forward(edit self) {
    @valve = :forward
    @log.push("{@ticks} forward")
  }
}

fn Bench.run(edit self, clears_columns: Bool = false) -> Chromatogram {
  var sequencer = Sequencer()
  with Instrument = edit self {
    sequencer.run(Plan { stream: :sample, backflush_tick: 1000, clears_columns })
  }
}

const usual_log: List<Text> = [
  "0 sample", "1500 inject", "1750 refill", "2500 backflush", "16500 forward",
]

// Returns readings that are just outside the limits.
fn unsteady(condition: Condition, sign: i32) -> Readings {
  match condition {
    :temperature => Readings { ..steady_readings, millidegrees: 80_000 + sign * 101 }
    :pressure => Readings { ..steady_readings, pascals: 400_000 + sign * 2001 }
  }
}

test "readings at the limits are steady, and the valves switch on their ticks" {
  odd = Readings {
    millidegrees: each(79_900, 80_100),
    pascals: each(398_000, 402_000),
    detector: 9,
    valve: :forward,
  }

  var bench = Bench { odd_from: 1, odd_to: 20_000, odd }
  expect bench.run().peaks.is_empty()
  expect bench.log == usual_log and bench.heatings == bench.ticks
}

test "one unsteady reading starts the wait again" {
  var bench = Bench {
    odd_from: 1500,
    odd_to: 1500,
    odd: unsteady(each(Condition.all), each(-1, 1)),
  }

  expect bench.run().peaks.is_empty()
  expect bench.log[1] == "3000 inject"
}

test "clearing the columns takes a whole run longer" {
  var bench = Bench {}
  expect bench.run(clears_columns: true).peaks.is_empty()
  expect bench.log[1] == "16500 inject"
}

test "after half an hour that isn't steady, nothing has been injected" {
  condition = each(Condition.all)
  var bench = Bench { odd_from: 1, odd_to: 1_000_000, odd: unsteady(condition, -1) }
  expect bench.run() fails :never_steady(reason) and reason == condition
  expect bench.log == ["0 sample"] and bench.ticks == 90_000
}

test "one unsteady reading rejects a run, but the valves still finish" {
  (tick, condition) = (each(1501, 2000, 16_500), each(Condition.all))
  var bench = Bench { odd_from: tick, odd_to: tick, odd: unsteady(condition, 1) }
  expect bench.run() fails :disturbed(reason) and reason == condition
  expect bench.log == usual_log
}

test "a run is rejected for the first condition that was upset" {
  var bench = Bench { odd_from: 2000, odd_to: 2000, odd: unsteady(:pressure, 1) }
  var sequencer = Sequencer(), recording = Recording { upset: :temperature }
  with Instrument = edit bench { sequencer.record(3000, :forward, edit recording) }

  expect recording.upset == :temperature
}

type BenchTick = Int where 1 <= it <= 16_500

test "a valve that's out of position in any part of a run rejects it, but the valves still finish" (
  first: BenchTick,
  second: BenchTick,
) {
  var bench = Bench { wrong_from: min(first, second), wrong_to: max(first, second) }
  if bench.wrong_to <= 1500 {
    expect bench.run().peaks.is_empty()
  } else {
    expect bench.run() fails :valve_out_of_position
  }

  expect bench.log == usual_log
}

test "one reading of the wrong position is enough, as from a valve that's a tick early or late" {
  tick = each(1501, 1750, 1751, 2500, 2501, 16_500)
  var bench = Bench { wrong_from: tick, wrong_to: tick }
  expect bench.run() fails :valve_out_of_position
}

test "the valve's position before the injection doesn't matter" {
  var bench = Bench { wrong_from: 1, wrong_to: 1500 }
  expect bench.run().peaks.is_empty() and bench.log == usual_log
}

test "the valve's reason comes after an unsteady condition, and ahead of the signal's" {
  (odd, expected) = each(
    (unsteady(:temperature, 1), Rejection.disturbed(:temperature)),
    (unsteady(:pressure, 1), Rejection.disturbed(:pressure)),
    (Readings { ..steady_readings, detector: 0 }, Rejection.valve_out_of_position),
    (Readings { ..steady_readings, detector: 102_000 }, Rejection.valve_out_of_position),
  )

  tick = each(2000, 9000)
  var bench = Bench { odd_from: tick, odd_to: tick, odd, wrong_from: 3000, wrong_to: 3000 }
  expect bench.run() fails reason and reason == expected
}

test "a flaw in the signal rejects a run" {
  tick = each(1501, 2000, 9000, 16_500)
  var bench = Bench {
    odd_from: tick,
    odd_to: tick,
    odd: Readings { ..steady_readings, detector: each(0, 16_777_215) },
  }

  expect bench.run() fails :bad_signal(:off_scale)
}

test "a spike at any stage of a run rejects it, but the valves still finish" {
  tick = each(1501, 1750, 1751, 2500, 2501, 16_500)
  var bench = Bench {
    odd_from: tick,
    odd_to: tick,
    odd: Readings { ..steady_readings, detector: 102_000 },
  }

  expect bench.run() fails :spike
  expect bench.log == usual_log
}

test "a spike before the injection does no harm" {
  var bench = Bench {
    odd_from: 1500,
    odd_to: 1500,
    odd: Readings { ..steady_readings, detector: 150_000 },
  }

  expect bench.run().peaks.is_empty()
}

test "from a cold start, the simulated reference gas gives its ten peaks" {
  var sequencer = Sequencer(), machine = Simulator(seed: 1)
  with Instrument = edit machine {
    peaks = sequencer.run(Plan { stream: :reference, backflush_tick: 960 }).peaks
    expect peaks.map(peak => (peak.tick + 25) / 50) == [24, 43, 50, 62, 75, 101, 131, 149, 191, 211]
  }
}
