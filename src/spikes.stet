// Notices interference, as a detector signal that jumps faster than any peak can.
//
// Over five readings, even the narrowest peak is very nearly a cubic, so its fourth difference is
// small however steep it is. A spike in one reading adds six times its height.
import ./instrument { Counts }

// Noise reaches about 550, and a peak that fills the scale about 450.
const max_fourth_difference = 1200

// The four latest readings, with the oldest first, and what has been seen since the first.
pub type SpikeWatch {
  pub readonly latest: [Counts; 4] = [0; 4],
  pub readonly count: Int = 0,
  pub readonly saw_spike: Bool = false,
}

pub fn SpikeWatch.new() -> SpikeWatch { SpikeWatch {} }

pub inline fn SpikeWatch.push(edit self, reading: Counts) {
  claim never allocates

  [a, b, c, d] = @latest
  difference = a - 4 * b + 6 * c - 4 * d + reading
  if @count >= 4 and difference.abs() > max_fourth_difference { @saw_spike = true }
  @latest = [b, c, d, reading]
  @count += 1
}
