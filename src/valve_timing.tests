import ./exact_peaks { peaks_for }
import ./gas { certificate }
import ./integrator { Peak }

// Returns the reference gas's peaks up to a last component, at a percentage of the factory's times.
fn peaks_until(last: Component, percent: Int) -> List<NamedPeak> {
  var amounts = certificate.shares
  for at in Int(last) + 1..amounts.size { amounts[at] = 0 }
  peaks_for(amounts, thousandths: 10 * percent)
}

test "the valve's time follows the peaks, even if the pentanes never came" {
  last = each(Component.pentane, Component.butane, Component.propane)
  expect right_backflush_tick(peaks_until(last, 100)) == 960
  expect right_backflush_tick(peaks_until(last, 75)) == 720
  expect right_backflush_tick(peaks_until(last, 130)) == 1248
}

test "the last named peak decides, and a stranger after it doesn't" {
  peaks = peaks_until(:isopentane, 100) + [
    NamedPeak { peak: Peak { tick: 10_710, area: 1000 }, component: :pentane },
    NamedPeak { peak: Peak { tick: 14_000, area: 1000 }, component: none },
  ]

  expect right_backflush_tick(peaks) == 979
}

test "the valve isn't timed by a run that lacks the pattern" {
  expect right_backflush_tick([]) fails :missing(:nitrogen)
  expect right_backflush_tick(peaks_until(:ethane, 100)) fails :missing(:propane)
}

test "each of nitrogen to propane is needed, and nothing else is" {
  lost = each(Component.all)
  peaks = peaks_until(:pentane, 100).filter(each => each.component != lost)
  if lost is :nitrogen | :methane | :carbon_dioxide | :ethane | :propane {
    expect right_backflush_tick(peaks) fails :missing(component) and component == lost
  } else {
    expect right_backflush_tick(peaks) == 960
  }
}

test "a time that the valve can't reach is refused" {
  expect right_backflush_tick(peaks_until(:propane, 60)) fails :valve_out_of_range(576)
  expect right_backflush_tick(peaks_until(:propane, 150)) fails :valve_out_of_range(1440)
}

expect [959, 960, 1040, 1041].map(tick => is_mistimed(tick, 1000)) == [true, false, false, true]
