import ./instrument { full_scale }

fn has_spike(signal: [Counts]) -> Bool {
  var watch = SpikeWatch()
  for reading in signal { watch.push(reading) }
  watch.saw_spike
}

// A peak that fills the scale, and is as narrow as the earliest valve makes the heavies'.
fn sharpest_peak() -> List<Counts> {
  List.filled_by(300, tick => {
    distance = F64(tick - 150) / 18.5
    (100_000.0 + 16_600_000.0 * (-0.5 * distance * distance).exp()).to_int_clamped(0, full_scale)
  })
}

expect not has_spike([]) and not has_spike(sharpest_peak())

test "on a level signal, a reading may stand out by 200 counts, and no more" {
  sign = each(-1, 1)
  var signal = List<Counts>.filled(20, 100_000)
  signal[10] = 100_000 + sign * 200
  expect not has_spike(signal)

  signal[10] += sign
  expect has_spike(signal)
}

test "a spike is noticed on every part of a peak, even where the peak is far steeper" {
  (peak, counts) = (sharpest_peak(), each(-300, 300))
  for tick in 2..peak.size - 2 {
    var signal = copy peak
    signal[tick] += counts
    expect has_spike(signal)
  }
}

test "so is a step, and a spike in the first or the last reading" {
  (from, to) = each((0, 1), (10, 20), (19, 20))
  expect has_spike(List.filled_by(20, tick => if from <= tick < to { 101_201 } else { 100_000 }))
}
