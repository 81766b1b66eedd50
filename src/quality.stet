// The figures that gas is sold by, worked out exactly from its published shares.
import ./gas { Composition, PerComponent, component_count }

// Each component's h in thousandths of a MJ/m³ at 15 °C, and its d and s in ten-thousandths.
const heating_values: PerComponent = [
  177_550, 0, 37_706, 0, 66_070, 93_940, 121_400, 121_790, 149_360, 149_660,
]

const densities: PerComponent = [
  29_755, 9672, 5539, 15_195, 10_382, 15_225, 20_068, 20_068, 24_911, 24_911,
]

const summation_factors: PerComponent = [2950, 173, 447, 748, 922, 1338, 1789, 1871, 2280, 2510]

// Air's Z, in ten-thousandths.
const air_compressibility = 9996

const e10: i128 = 10_000_000_000

// Each figure is counted in the last decimal that it prints.
pub data Quality {
  heating_value: Int,     // in thousandths of a MJ/m³
  relative_density: Int,  // in ten-thousandths
  wobbe: Int,             // in thousandths of a MJ/m³
}

pub fn Quality.of(composition: Composition) -> Quality {
  // Each figure is the nearest to its formula's exact value, and a half goes up.
  claim rounds(
    result.heating_value,
    10_000 * e10 * weighed(composition, heating_values),
    compressibility(composition),
  )

  claim rounds(
    result.relative_density,
    9996 * e10 * weighed(composition, densities),
    compressibility(composition),
  )

  claim rounds_root(
    result.wobbe,
    100 * e10 * e10 * weighed(composition, heating_values) * weighed(composition, heating_values),
    9996 * weighed(composition, densities) * compressibility(composition),
  )

  // With shares in millionths, heat is 10⁹·Σxh, mass is 10¹⁴·0.9996·Σxd, and z is 10²⁰·Z.
  heat = weigh(composition, heating_values)
  mass = air_compressibility * weigh(composition, densities)
  summation = weigh(composition, summation_factors)
  z = e10 * e10 - summation * summation
  Quality {
    heating_value: nearest(10_000 * e10 * heat, z),
    relative_density: nearest(e10 * mass, z),
    wobbe: nearest_root(100 * heat * heat, e10 * e10, mass * z),
  }
}

spec fn weighed(composition: Composition, constants: PerComponent) -> Int {
  range_list(0, component_count).sum(at => composition.shares[at] * constants[at])
}

// This is 10²⁰·Z.
spec fn compressibility(composition: Composition) -> Int {
  summation = weighed(composition, summation_factors)
  e10 * e10 - summation * summation
}

// Whether figure − ½ ≤ above / below < figure + ½.
spec fn rounds(figure: Int, above: Int, below: Int) -> Bool {
  (2 * figure - 1) * below <= 2 * above < (2 * figure + 1) * below
}

// Whether figure − ½ ≤ √(above / below) < figure + ½.
spec fn rounds_root(figure: Int, above: Int, below: Int) -> Bool {
  (low, high) = (max(2 * figure - 1, 0), 2 * figure + 1)
  figure >= 0 and low * low * below <= 4 * above < high * high * below
}

// Adds up each share times its component's constant.
fn weigh(composition: Composition, constants: PerComponent) -> i128 {
  claim result == weighed(composition, constants)

  var total = 0
  for at in 0..component_count { total += composition.shares[at] * constants[at] }
  total
}

fn nearest(above: i128, below: i128) -> Int {
  require above >= 0, below > 0
  claim rounds(result, above, below)

  Int((2 * above + below) / (2 * below))
}

// Rounds √(a · b / below). The product doesn't have to fit in an i128.
fn nearest_root(a: i128, b: i128, below: i128) -> Int {
  require a >= 0, b >= 0, below > 0
  claim rounds_root(result, a * b, below)

  square_of_double = (4 * a).mul_div(b, below, :floor) else panic("a Wobbe index is under 110")
  double = Int(square_of_double).isqrt()
  root = (double + 1) / 2
  spec low = max(2 * root - 1, 0)
  spec high = 2 * root + 1
  prove low * low <= double * double
  prove (square_of_double + 1) * below <= high * high * below
  root
}
