import ./gas { Component }

test "pipeline gas has the quality that was worked out by hand" {
  composition = Composition.of([699, 15_001, 919_989, 8002, 40_006, 11_000, 2000, 2200, 601, 502])
  expect Quality.of(composition)
    == Quality { heating_value: 39_257, relative_density: 6090, wobbe: 50_306 }
}

test nearest {
  0, 7   => 0
  14, 10 => 1
  15, 10 => 2
  25, 10 => 3
}

test nearest_root {
  0, 1, 1     => 0
  624, 1, 100 => 2
  25, 25, 100 => 3
}

// Checks the figures against the formulas as they're written, in floats. The constants are copied
// from the ticket, and not from the code.
fn check_against_floats(composition: Composition) {
  h = [177.55, 0.0, 37.706, 0.0, 66.07, 93.94, 121.40, 121.79, 149.36, 149.66]
  d = [2.9755, 0.9672, 0.5539, 1.5195, 1.0382, 1.5225, 2.0068, 2.0068, 2.4911, 2.4911]
  s = [0.2950, 0.0173, 0.0447, 0.0748, 0.0922, 0.1338, 0.1789, 0.1871, 0.2280, 0.2510]
  var xh = 0.0, xd = 0.0, xs = 0.0
  for at, share in composition.shares {
    x = F64(share) / 1e6
    xh += x * h[at]
    xd += x * d[at]
    xs += x * s[at]
  }

  z = 1.0 - xs * xs
  (hv, rd) = (xh / z, 0.9996 * xd / z)
  found = Quality.of(composition)
  expect (F64(found.heating_value) - hv * 1e3).abs() < 0.500001
  expect (F64(found.relative_density) - rd * 1e4).abs() < 0.500001
  expect (F64(found.wobbe) - hv / rd.sqrt() * 1e3).abs() < 0.500001
}

test "each pure gas has the formulas' figures" {
  var amounts = [0; component_count]
  amounts[Int(each(Component.all))] = 1
  check_against_floats(Composition.of(amounts))
}

test "any gas has the formulas' figures" (amounts: [u16; 10], main: Component) {
  var weights = [0; component_count]
  for at, amount in amounts { weights[at] = amount }
  weights[Int(main)] += 1
  check_against_floats(Composition.of(weights))
}
