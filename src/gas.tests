expect Component.all.size == component_count

test "thirds still sum to a million" {
  expect Composition.of([1, 0, 1, 0, 1, 0, 0, 0, 0, 0]).shares
    == [333_333, 0, 333_333, 0, 333_334, 0, 0, 0, 0, 0]
}

test "a pure gas gets every part" {
  component = each(Component.all)
  var amounts = [0; component_count]
  amounts[Int(component)] = 7
  expect Composition.of(amounts).share(component) == million
}

test "shares that already sum to a million are kept" {
  shares = [1, 9, 999_900, 0, 20, 30, 0, 15, 20, 5]
  expect Composition.of(shares).shares == shares
}
