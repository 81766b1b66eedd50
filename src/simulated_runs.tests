// Runs the analyzer on the simulator, through drift and faults, with a free valve and a held one.
import ./gas { Composition, PerComponent, certificate }
import ./rig { Rig, pipeline_gas, valve_tick_for }
import ./simulator { Fault }

test "reference gas comes first, and then on schedule" {
  var rig = Rig()
  expect rig.letters([0.0; 9]) == "RSSSRSSSR"
}

test "slow drift is followed, and no cycle is lost" {
  var rig = Rig()
  (step, last_tick) = each((0.005, 1255), (-0.005, 677))
  expect rig.letters(List.filled_by(61, at => step * F64(at))) == "RSSS".repeat(15) + "R"
  expect (rig.analyzer.backflush_tick - last_tick).abs() <= 2
}

test "faster drift brings the reference gas forward" {
  var rig = Rig()
  expect rig.letters([0.0, 0.035, 0.035, 0.035]) == "RSRS"
}

test "after a jump, nothing is published until the valve has been moved and checked" {
  var rig = Rig()
  drift = each(-0.3, -0.2, -0.1, 0.1, 0.2, 0.3)
  expect rig.letters([0.0]) == "R"
  expect rig.cycle(drift).outcome == :rejected(:drifted)
  expect rig.cycle(drift).outcome is :rejected(:valve_mistimed(_))
  expect rig.letters([drift, drift]) == "RS"
}

test "a valve that starts at either end of its range is put right by one run" {
  // The early valve is timed by butane, since the pentanes don't pass it.
  (start, corrected) = each((600, 967), (1400, 966))
  var rig = Rig(backflush_tick: start)
  expect rig.cycle().outcome == :rejected(:valve_mistimed(corrected))
  expect rig.letters([0.0, 0.0]) == "RS"
}

test "a held valve that's mistimed stays so, until the columns drift to suit it" {
  var rig = Rig(backflush_tick: 1050, holds_valve: true)
  expect rig.cycle().outcome == :rejected(:held_valve_mistimed(966))
  expect rig.letters([0.0, 0.03, 0.06, 0.07, 0.08]) == "rrRSS"
  expect rig.analyzer.backflush_tick == 1050
}

test "pure methane has nothing else" {
  methane = Composition.of([0, 0, 1, 0, 0, 0, 0, 0, 0, 0])
  var rig = Rig(sample: methane)
  expect rig.letters([0.0]) == "R" and rig.cycle().outcome == :published(methane)
}

test "a gas that's mostly something else isn't taken for methane" {
  var amounts = certificate.shares
  amounts.swap(2, each(1, 3, 4))
  var rig = Rig(sample: Composition.of(amounts))
  expect rig.letters([0.0, 0.0]) == "Rs"
}

type Percent = Int where -30 <= it <= 30

test "any natural gas is measured, on columns of any age" (
  minor: [u8; 10],
  drift_percent: Percent,
  seed: u8,
) {
  set_time_limit(120s)
  scale: PerComponent = [40, 400, 0, 300, 500, 300, 100, 100, 40, 40]
  var amounts = [0; 10]
  for at in 0..10 { amounts[at] = scale[at] * minor[at] }
  amounts[2] = 1_000_000 - amounts.sum()

  drift = F64(drift_percent) / 100.0
  var rig = Rig(Composition.of(amounts), valve_tick_for(drift_percent), seed)
  expect rig.letters([drift, drift]) == "RS"
}

test "hexane that's still arriving as a run ends doesn't keep the valve from being moved" {
  var rig = Rig(backflush_tick: 1400)
  expect rig.cycle(-0.065).outcome == :rejected(:valve_mistimed(904))
  expect rig.letters([-0.065, -0.065]) == "RS"
}

test "columns so slow that pentane doesn't finish are rejected" {
  var rig = Rig(backflush_tick: 1350)
  expect rig.cycle(0.4).outcome == :rejected(:cut_off)
}

test "columns too fast for the valve say so, even if nitrogen arrives before it switches" {
  var rig = Rig(backflush_tick: 1400)
  expect rig.cycle(-0.4).outcome is :rejected(:valve_out_of_range(_))
}

type Event = calm | fault(Fault) | two_faults(Fault, Fault) | jump(Percent) | creep(Bool)

// `Rig.cycle` checks that whatever is published is true.
test "whatever happens, nothing false is published, and the analyzer recovers" (
  events: [Event; 6],
  seed: u8,
) {
  set_time_limit(120s)
  var rig = Rig(seed: seed), drift = 0.0
  for event in events {
    var faults = List<Fault>()
    match event {
      :calm => {}
      :fault(fault) => faults = [fault]
      :two_faults(first, second) => faults = [first, second]
      :jump(percent) => drift = F64(percent) / 100.0
      :creep(is_slower) => drift = (drift + (if is_slower { 0.03 } else { -0.03 })).clamp(-0.3, 0.3)
    }

    rig.machine.set_faults(faults)
    cycle = rig.cycle(drift)
    if not faults.is_empty() { expect cycle.outcome is :rejected(_) }
  }

  rig.machine.set_faults([])
  expect rig.letters([drift; 4]).contains("S")
}

test "a trace of nitrogen is kept apart from methane on the fastest columns" {
  var rig = Rig(Composition.of([0, 400, 999_600, 0, 0, 0, 0, 0, 0, 0]), backflush_tick: 650)
  expect rig.letters(List.filled_by(12, at => -0.32 - 0.001 * F64(at))) == "RSSSRSSSRSSS"
}

test "from any valve time, on columns of any age, two reference runs are enough" {
  set_time_limit(120s)
  var rig = Rig(backflush_tick: 600 + 100 * each(0..=8))
  drift = 0.02 * F64(each(-18..=16))
  expect rig.letters([drift; 3]) is "RSS" | "rRS"
}

const hexane_in_methane = Composition.of([700, 0, 999_300, 0, 0, 0, 0, 0, 0, 0])

// The next two tests ask whether 4% is tight enough, by crossing that limit in small steps while
// `Rig.cycle` looks at where the hexane and the pentane really went.

test "the worst valve time that a reference run is published with does no harm" {
  set_time_limit(120s)
  (percent, sign) = (each(-34, 0, 34), each(-1, 1))
  var letters = ""
  for thousandths in 30..=54 by 3 {
    var rig = Rig(backflush_tick: valve_tick_for(percent, sign * thousandths))
    letters.add(rig.letters([F64(percent) / 100.0]))
  }

  expect letters.starts_with("R") and letters.ends_with("r")
}

test "the worst drift that a sample is published with does no harm" {
  set_time_limit(120s)
  (percent, sign) = (each(-37, -20, 0, 25), each(-1, 1))
  drift = F64(percent) / 100.0

  // A gas's last peak reaches the limit first. Pentane feels all of the drift, and methane 0.81.
  (sample, aging) = each((pipeline_gas, 1.0), (hexane_in_methane, 0.81))
  var rig = Rig(sample, backflush_tick: valve_tick_for(percent)), letters = ""
  expect rig.letters([drift]) == "R"
  for thousandths in 35..=47 {
    // This moves the last peak by so many thousandths.
    jump = F64(sign * thousandths) / 1000.0 * (1.0 / aging + drift)
    var later = copy rig
    letters.add(later.letters([drift + jump]))
  }

  expect letters.starts_with("S") and letters.ends_with("s")
}

// Returns a rig that has just published a reference run, with its valve held nearly 4% early or
// late.
fn Rig.held_at_the_limit(sample: Composition, percent: Int, sign: Int) -> Rig {
  right = valve_tick_for(percent)
  held = right + sign * (right * 38 / 1000)
  var rig = Rig(sample, backflush_tick: held, holds_valve: true)
  expect rig.letters([F64(percent) / 100.0]) == "R"
  rig
}

test "a sample is rejected for its held valve just before that would do harm" {
  set_time_limit(120s)

  // A late valve can only leak a thousandth of the hexane on fast columns.
  (percent, sign) = each((-35, -1), (0, -1), (30, -1), (-37, 1), (-30, 1))
  drift = F64(percent) / 100.0
  var rig = Rig.held_at_the_limit(pipeline_gas, percent, sign), published = 0, rejected = 0
  for thousandths in 20..=39 {
    var later = copy rig
    cycle = later.cycle(drift - F64(sign * thousandths) / 1000.0 * (1.0 + drift))
    if cycle.outcome is :published(_) { published += 1 }
    if cycle.outcome is :rejected(:drifted_from_held_valve) {
      rejected += 1
      expect max(later.machine.columns.heavies_leaked, later.machine.columns.pentane_lost) > 0.0007
    }
  }

  expect published > 0 and rejected > 0
}

test "a held valve does no harm to gas that has hexane, but no pentane to time it by" {
  set_time_limit(120s)
  (percent, sign) = (each(-35, -33, -20, 0, 25), each(-1, 1))
  drift = F64(percent) / 100.0
  var rig = Rig.held_at_the_limit(hexane_in_methane, percent, sign), letters = ""
  for thousandths in 0..=56 by 2 {
    var later = copy rig
    letters.add(later.letters([drift - F64(sign * thousandths) / 1000.0 * (1.0 + drift)]))
  }

  expect letters.starts_with("S") and letters.ends_with("s")
}

type HeldError = Int where -45 <= it <= 45
type Creep = Int where -40 <= it <= 40

// The valve's error and the columns' steps are in thousandths.
test "however the columns creep, a held valve stays put and nothing false is published" (
  percent: Percent,
  error: HeldError,
  steps: [(Creep, Fault?); 5],
  seed: u8,
) {
  set_time_limit(120s)
  held = valve_tick_for(percent, error)
  var rig = Rig(backflush_tick: held, seed: seed, holds_valve: true), drift = F64(percent) / 100.0
  expect rig.cycle(drift).backflush_tick == held
  for (creep, fault) in steps {
    drift += F64(creep) / 1000.0 * (1.0 + drift)
    rig.machine.set_faults(if fault is some(kind) { [kind] } else { [] })
    expect rig.cycle(drift).backflush_tick == held
  }
}
