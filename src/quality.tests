import ./gas { Component }
import ./model

test "pipeline gas has the quality that was worked out by hand" {
  composition = Composition.of([699, 15_001, 919_989, 8002, 40_006, 11_000, 2000, 2200, 601, 502])
  expect Quality.of(composition)
    == Quality { heating_value: 39_257, relative_density: 6090, wobbe: 50_306 }
}

test nearest {
  0, 7   => 0
  14, 10 => 1
  15, 10 => 2
  25, 10 => 3
}

test nearest_root {
  0, 1, 1     => 0
  624, 1, 100 => 2
  25, 25, 100 => 3
}

fn check_against_floats(composition: Composition) {
  (hv, rd, wobbe) = model.quality_in_floats(composition.shares)
  found = Quality.of(composition)
  expect (F64(found.heating_value) - hv * 1e3).abs() < 0.500001
  expect (F64(found.relative_density) - rd * 1e4).abs() < 0.500001
  expect (F64(found.wobbe) - wobbe * 1e3).abs() < 0.500001
}

test "each pure gas has the formulas' figures" {
  var amounts = [0; component_count]
  amounts[Int(each(Component.all))] = 1
  check_against_floats(Composition.of(amounts))
}

test "any gas has the formulas' figures" (amounts: [u16; 10], main: Component) {
  var weights = [0; component_count]
  for at, amount in amounts { weights[at] = amount }
  weights[Int(main)] += 1
  check_against_floats(Composition.of(weights))
}
