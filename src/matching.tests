const pattern = [0, 2250, 2500, 3100, 3700, 5000, 6500, 7400, 9500, 10_500]

// Returns the formulas for peaks at these ticks, with a backflush at tick 960.
fn names(ticks: [Int], largest: Int) -> Text {
  peaks = ticks.map(tick => Peak { tick, area: if tick == largest { 1000 } else { 10 } })
  name_peaks(peaks, pattern, 960).map(each => each.component?.formula else "?").join(" ")
}

const every_name = "C6+ N2 CH4 CO2 C2H6 C3H8 iC4 nC4 iC5 nC5"

expect names([], largest: 0) == ""

test "the pattern is found at any scale, even where one peak is in another's old place" {
  percent = each(70, 90, 100, 111, 140)
  lights = pattern[1..].map(tick => tick * percent / 100)
  expect names([1200] + lights, largest: lights[1]) == every_name
}

test "drift that grows along the pattern is followed" {
  // Pentane is 10% late, which is four windows.
  expect names([1200, 2250, 2500, 3140, 3790, 5190, 6830, 7880, 10_270, 11_550], largest: 2500)
    == every_name
}

test "a missing component doesn't shift the names after it" {
  expect names([2500, 3700, 7400, 10_500], largest: 2500) == "CH4 C2H6 nC4 nC5"
}

test "a stranger between two components has no name" {
  expect names([2500, 3700, 4300, 5000], largest: 2500) == "CH4 C2H6 ? C3H8"
}

test "of two peaks in a window, the nearer is named, or in a tie the earlier" {
  expect names([2500, 4900, 5010], largest: 2500) == "CH4 ? C3H8"
  expect names([2500, 4950, 5050], largest: 2500) == "CH4 C3H8 ?"
}

test "a window ends at a fortieth" {
  expect names([2500, each(4875, 5125)], largest: 2500) == "CH4 C3H8"
  expect names([2500, each(4874, 5126)], largest: 2500) == "CH4 ?"
}

test "the heavies are expected by the valve, and not by the drift" {
  expect names([1200, 1440, 3000], largest: 3000) == "C6+ ? CH4"
}

test "the heavies never take a light component's peak" {
  expect names([1200, 1333], largest: 1333) == "N2 CH4"
  expect names([1080, 1200], largest: 1200) == "N2 CH4"
}

test "any peaks, even out of order, are named in the components' order" (peaks: List<Peak>) {
  positions = name_peaks(peaks, pattern, 960).filter_map(each => each.component.map(c => Int(c)))
  expect positions.is_sorted() and Set.of(positions).size == positions.size
}
