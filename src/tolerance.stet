// Compares a time with the one that it should be. Each rule that does so has its own percentage.

// A time that's off by exactly that percentage is still near.
pub fn is_near(actual: Int, wanted: Int, percent: Int) -> Bool {
  claim result == is_within_percent(actual, wanted, percent)

  (actual - wanted).abs() * 100 <= percent * wanted
}

pub spec fn is_within_percent(actual: Int, wanted: Int, percent: Int) -> Bool {
  (100 - percent) * wanted <= 100 * actual <= (100 + percent) * wanted
}
