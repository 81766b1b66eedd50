import ./gas { certificate }

fn sample(shares: PerComponent) -> Cycle {
  Cycle { stream: :sample, backflush_tick: 960, outcome: :published(Composition.of(shares)) }
}

const methane = sample([0, 0, 1, 0, 0, 0, 0, 0, 0, 0])

test "a mean's running totals are rounded down" {
  var period = Period.first(60)
  period.count(1, sample([1, 1, 999_996, 1, 0, 0, 0, 0, 0, 1]))
  period.count(2, sample([1, 1, 999_996, 1, 0, 0, 0, 0, 1, 0]))
  period.count(3600, methane)
  expect period.mean()?.shares == [0, 1, 999_997, 1, 0, 0, 0, 0, 0, 1]
}

test "reference gas and rejected runs are in no mean" {
  var period = Period.first(60)
  period.count(1, Cycle { ..methane, stream: :reference, outcome: :published(certificate) })
  period.count(2, Cycle { ..methane, stream: :reference, outcome: :rejected(:spike) })
  period.count(3, Cycle { ..methane, outcome: :rejected(:drifted) })
  expect (period.samples, period.rejections) == (0, 2) and period.mean() is none
  period.count(4, methane)
  expect period.mean()?.share(:methane) == million
}

test "nothing carries over to the next period" {
  var period = Period.first(10)
  period.count(1, methane)
  period.count(2, Cycle { ..methane, outcome: :rejected(:drifted) })
  next = period.next()
  expect (next.start, next.end) == (600, 1200)
  expect (next.samples, next.rejections, next.totals) == (0, 0, [0; component_count])
}

test "the longest period has room for a sample in every second" {
  var period = Period.first(44_640)
  for second in 1..=period.end { period.count(second, methane) }
  expect period.mean()?.share(:methane) == million
}
