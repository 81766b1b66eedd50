const pattern = [0, 2250, 2500, 3100, 3700, 5000, 6500, 7400, 9500, 10_500]

// Returns the formulas for peaks at these ticks, with a backflush at tick 960.
fn names(ticks: [Int], largest: Int, window: Window = :narrow) -> Text {
  peaks = ticks.map(tick => Peak { tick, area: if tick == largest { 1000 } else { 10 } })
  name_peaks(peaks, pattern, 960, window).map(each => each.component?.formula else "?").join(" ")
}

const every_name = "C6+ N2 CH4 CO2 C2H6 C3H8 iC4 nC4 iC5 nC5"

expect names([], largest: 0) == ""

test "the pattern is found at any scale, even where one peak is in another's old place" {
  percent = each(70, 90, 100, 111, 140)
  lights = pattern[1..].map(tick => tick * percent / 100)
  expect names([1200] + lights, largest: lights[1]) == every_name
}

test "drift that grows along the pattern is followed" {
  // Pentane is 10% late, which is four windows.
  expect names([1200, 2250, 2500, 3140, 3790, 5190, 6830, 7880, 10_270, 11_550], largest: 2500)
    == every_name
}

test "a missing component doesn't shift the names after it" {
  expect names([2500, 3700, 7400, 10_500], largest: 2500) == "CH4 C2H6 nC4 nC5"
}

test "a stranger between two components has no name" {
  expect names([2500, 3700, 4300, 5000], largest: 2500) == "CH4 C2H6 ? C3H8"
}

test "of two peaks in a window, the nearer is named, or in a tie the earlier" {
  expect names([2500, 4900, 5010], largest: 2500) == "CH4 ? C3H8"
  expect names([2500, 4950, 5050], largest: 2500) == "CH4 C3H8 ?"
}

test "the narrow window ends at a fortieth" {
  expect names([2500, each(4875, 5125)], largest: 2500) == "CH4 C3H8"
  expect names([2500, each(4874, 5126)], largest: 2500) == "CH4 ?"
}

test "the wide window ends at 3%" {
  expect names([2500, each(4850, 5150)], largest: 2500, window: :wide) == "CH4 C3H8"
  expect names([2500, each(4849, 5151)], largest: 2500, window: :wide) == "CH4 ?"
}

test "the heavies are expected by the valve, and not by the drift" {
  expect names([1200, 1440, 3000], largest: 3000) == "C6+ ? CH4"
}

test "the heavies' window is a fortieth around five quarters of the valve's time" {
  expect names([each(1170, 1230), 2500], largest: 2500) == "C6+ CH4"
  expect names([each(1169, 1231), 2500], largest: 2500) == "? CH4"
}

test "the heavies are named until their window meets nitrogen's" {
  // Nitrogen is due at 1,262, and then at 1,261.
  expect names([1200, 1403], largest: 1403) == "C6+ CH4"
  expect names([1200, 1402], largest: 1402) == "? CH4"

  // With the wide windows, it's due at 1,275, and then at 1,274.
  expect names([1200, 1417], largest: 1417, window: :wide) == "C6+ CH4"
  expect names([1200, 1416], largest: 1416, window: :wide) == "? CH4"
}

test "methane sets the scale, even if nitrogen is at the edge of its window" {
  // By this nitrogen, methane would be due nearer to the stranger.
  expect names([2195, 2440, 2500, 3100], largest: 2500) == "N2 ? CH4 CO2"
}

test "the heavies never take a light component's peak" {
  expect names([1200, 1333], largest: 1333) == "N2 CH4"
  expect names([1080, 1200], largest: 1200) == "N2 CH4"
}

test "any peaks, even out of order, are named in the components' order" (peaks: List<Peak>) {
  named = name_peaks(peaks, pattern, 960, each(Window.all))
  positions = named.filter_map(each => each.component.map(c => Int(c)))
  expect positions.is_sorted() and Set.of(positions).size == positions.size
}

// The plain version, from README.md. It returns each peak's component, given the largest's tick.
fn plain_names(ticks: [Int], largest: Int, thousandths: Int) -> List<Component?> {
  var components = List<Component?>.filled(ticks.size, none)
  var guide = Component.methane, guide_tick = largest, first_free = 0
  for component in Component.all {
    due = if component is :heavies {
      1200
    } else {
      pattern[Int(component)] * guide_tick / pattern[Int(guide)]
    }

    var best: Int? = none
    for at in first_free..ticks.size {
      miss = (ticks[at] - due).abs()
      if 1000 * miss > thousandths * due { continue }
      if best is some(other) and (ticks[other] - due).abs() <= miss { continue }
      best = at
    }

    chosen = best else continue
    components[chosen] = component
    first_free = chosen + 1
    if component is not :heavies | :nitrogen { (guide, guide_tick) = (component, ticks[chosen]) }
  }

  components
}

type Speed = Int where 60 <= it <= 135
type Thousandths = Int where -40 <= it <= 40

test "it agrees with the plain version, on peaks in and around the windows" (
  near: [(Component, Thousandths); 14],
  percent: Speed,
) {
  largest = 25 * percent
  var ticks: List<Int> = [largest]
  for (component, offset) in near {
    due = if component is :heavies { 1200 } else { pattern[Int(component)] * percent / 100 }
    ticks.push_unique(due * (1000 + offset) / 1000)
  }

  ticks.sort()
  peaks = ticks.map(tick => Peak { tick, area: if tick == largest { 1000 } else { 10 } })
  (window, thousandths) = each((Window.narrow, 25), (Window.wide, 30))
  named = name_peaks(peaks, pattern, 960, window)
  expect named.map(each => each.component) == plain_names(ticks, largest, thousandths)
  expect peak_of(named, :methane)?.tick == largest
}
