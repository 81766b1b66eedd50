test "the valve reports its new position from the first reading after it's switched" {
  var machine = Simulator(seed: 1)
  with Instrument = edit machine {
    expect Instrument.read().valve == :forward
    Instrument.backflush()
    expect Instrument.read().valve == :backward
    Instrument.forward()
    expect Instrument.read().valve == :forward
  }
}
