// Compares measured shares with the gas that was really sampled.
import ./gas { Composition }

// How far a share may be off, as one part in `divisor` of itself and so many parts per million.
pub table Bound | divisor: Int | parts: Int {
  any_columns   | 100          | 15  // README.md's figure, for any age and valve time that's published
  new_columns   | 200          | 10  // with a drift of at most 1%
}

pub fn expect_close(measured: [Int], actual: Composition, bound: Bound) {
  for at, share in actual.shares {
    expect (measured[at] - share).abs() <= share / bound.divisor + bound.parts
  }
}
