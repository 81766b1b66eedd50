// Turns named peaks into a composition, by comparing them with the reference gas's.
import ./gas { Component, Composition, PerComponent, certificate, component_count, million }
import ./matching { NamedPeak, peak_of }
import ./rejection { Rejection }

// At most one part in this many of a run's area may be unidentified.
const unidentified_divisor = 200

// How far a run's amounts may total from a full loop, in parts per million. A reference run is
// judged by the factory's figures, which the detector drifts away from.
const sample_total_tolerance = 30_000
const reference_total_tolerance = 200_000

// A reference run has to find each certified share to within one part in this many.
const certificate_divisor = 20

// When each of the reference gas's components arrived, and with what area.
pub type Calibration { pub readonly ticks: PerComponent, areas: PerComponent }

const factory_areas_per_part = [1600, 546, 468, 624, 663, 845, 1066, 1105, 1326, 1365]

fn factory_areas() -> PerComponent {
  var areas = certificate.shares
  for at, edit area in areas { area *= factory_areas_per_part[at] }
  areas
}

pub const factory = Calibration {
  ticks: [1200, 2150, 2500, 3100, 3700, 5000, 6500, 7400, 9500, 10_500],
  areas: factory_areas(),
}

// Returns a sample's composition, or fails with a Rejection.
pub fn Calibration.measure_sample(self, named: [NamedPeak]) -> Composition {
  claim if succeeds { not has_excessive_unidentified_area(named) }

  @measure(named, sample_total_tolerance)
}

// Returns what a reference run measures by the factory's figures, and the calibration that it
// gives, or fails with a Rejection.
pub fn measure_reference(named: [NamedPeak]) -> (Composition, Calibration) {
  claim if succeeds { not has_excessive_unidentified_area(named) }

  measured = factory.measure(named, reference_total_tolerance)
  var ticks = [0; component_count], areas = [0; component_count]
  for at, component in Component.all {
    peak = peak_of(named, component) else fail Rejection.missing(component)
    certified = certificate.share(component)
    if (measured.share(component) - certified).abs() * certificate_divisor > certified {
      fail Rejection.off_certificate(component)
    }

    (ticks[at], areas[at]) = (peak.tick, peak.area)
  }

  (measured, Calibration { ticks, areas })
}

// Whether over 0.5% of the area is in peaks that have no component.
pub spec fn has_excessive_unidentified_area(named: [NamedPeak]) -> Bool {
  1000 * named.sum(each => if each.component is none { Int(each.peak.area) } else { 0 })
    > 5 * named.sum(each => Int(each.peak.area))
}

fn Calibration.measure(self, named: [NamedPeak], total_tolerance: Int) -> Composition {
  // An excessive unidentified area rejects the run, and a smaller one doesn't.
  claim (fails Rejection.unidentified(_)) == has_excessive_unidentified_area(named)

  whole = named.sum(each => Int(each.peak.area))
  unnamed = named.sum(each => if each.component is none { Int(each.peak.area) } else { 0 })
  if unnamed * unidentified_divisor > whole {
    fail Rejection.unidentified((unnamed * million).ceil_div(whole))
  }

  var amounts = [0; component_count]
  for at, component in Component.all {
    if peak_of(named, component) is some(peak) {
      amounts[at] = peak.area * certificate.shares[at] / @areas[at]
    }
  }

  // Scaling to a million would hide a loop that's part empty, or a gas that the detector misses.
  total = amounts.sum()
  if (total - million).abs() > total_tolerance { fail Rejection.wrong_total(total) }
  Composition.of(amounts)
}
