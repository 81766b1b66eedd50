// Turns named peaks into a composition, by comparing them with the reference gas's.
import ./gas { Component, Composition, PerComponent, certificate, component_count, million }
import ./matching { NamedPeak, peak_of }
import ./rejection { Rejection }

// At most one part in this many of a run's area may be unidentified.
const unidentified_divisor = 200

// How far a run's amounts may total from a full loop, in parts per million. A reference run is
// judged by the factory's figures, which the detector drifts away from.
const sample_total_tolerance = 30_000
const reference_total_tolerance = 200_000

// A reference run has to find each certified share to within one part in this many.
const certificate_divisor = 20

// When each of the reference gas's components arrived, and with what area.
pub type Calibration { pub readonly ticks: PerComponent, areas: PerComponent }
  where areas.all(area => area > 0)

const factory_areas_per_part = [1600, 546, 468, 624, 663, 845, 1066, 1105, 1326, 1365]

fn factory_areas() -> PerComponent {
  var areas = certificate.shares
  for at, edit area in areas { area *= factory_areas_per_part[at] }
  areas
}

pub const factory = Calibration {
  ticks: [1200, 2150, 2500, 3100, 3700, 5000, 6500, 7400, 9500, 10_500],
  areas: factory_areas(),
}

// Returns a sample's composition, or fails with a Rejection.
pub fn Calibration.measure_sample(self, named: [NamedPeak]) -> Composition {
  claim succeeds == (not has_excessive_unidentified_area(named) and @fills_loop(named, percent: 3))
  claim if succeeds { @gives(named, result) }
  claim never fails Rejection.valve_out_of_position

  @measure(named, sample_total_tolerance)
}

// Returns what a reference run measures by the factory's figures, and the calibration that it
// gives, or fails with a Rejection.
pub fn measure_reference(named: [NamedPeak]) -> (Composition, Calibration) {
  claim if succeeds {
    not has_excessive_unidentified_area(named) and factory.fills_loop(named, percent: 20)
  }

  claim if succeeds {
    factory.gives(named, result.0) and matches_certificate(result.0) and result.1.is_from(named)
  }

  claim if is_good_reference(named) { succeeds }
  claim never fails Rejection.valve_out_of_position

  measured = factory.measure(named, reference_total_tolerance)
  var ticks = [0; component_count], areas = [0; component_count]
  for at, component in Component.all {
    invariant every each: Component {
      if Int(each) < at {
        peak_of(named, each) is some(kept)
          and ticks[Int(each)] == kept.tick
          and areas[Int(each)] == kept.area
          and 95 * certificate.share(each)
            <= 100 * measured.share(each)
            <= 105 * certificate.share(each)
      }
    }

    peak = peak_of(named, component) else fail Rejection.missing(component)
    certified = certificate.share(component)

    // The limits are whole numbers, so a share that's within them is still so once it's rounded.
    prove certified % 20 == 0
    prove if is_good_reference(named) {
      95 * certified <= 100 * measured.share(component) <= 105 * certified
    } by {
      stays_in_range(
        measured.share(component),
        factory.amount(named, component) * million,
        factory.total(named),
        certified / 20 * 19,
        certified / 20 * 21,
      )
    }

    if (measured.share(component) - certified).abs() * certificate_divisor > certified {
      fail Rejection.off_certificate(component)
    }

    (ticks[at], areas[at]) = (peak.tick, peak.area)
  }

  (measured, Calibration { ticks, areas })
}

// Whether over 0.5% of the area is in peaks that have no component.
pub spec fn has_excessive_unidentified_area(named: [NamedPeak]) -> Bool {
  1000 * named.sum(each => if each.component is none { Int(each.peak.area) } else { 0 })
    > 5 * named.sum(each => Int(each.peak.area))
}

// How much of a component there was, in millionths of a full loop: its certified share, scaled by
// its area beside the one that it had in the reference gas.
pub spec fn Calibration.amount(self, named: [NamedPeak], component: Component) -> Int {
  peak = peak_of(named, component) else return 0
  peak.area * certificate.share(component) / @areas[Int(component)]
}

pub spec fn Calibration.total(self, named: [NamedPeak]) -> Int {
  Component.all.sum(component => @amount(named, component))
}

pub spec fn Calibration.fills_loop(self, named: [NamedPeak], percent: Int) -> Bool {
  (100 - percent) * 10_000 <= @total(named) <= (100 + percent) * 10_000
}

// Whether each share is its component's part of the total, to within less than one in a million.
pub spec fn Calibration.gives(self, named: [NamedPeak], measured: Composition) -> Bool {
  total = @total(named)
  every component: Component {
    (measured.share(component) * total - @amount(named, component) * 1_000_000).abs() < total
  }
}

// Whether every component has a peak, and this calibration holds its time and its area.
pub spec fn Calibration.is_from(self, named: [NamedPeak]) -> Bool {
  every component: Component {
    peak_of(named, component) is some(peak)
      and @ticks[Int(component)] == peak.tick
      and @areas[Int(component)] == peak.area
  }
}

pub spec fn matches_certificate(measured: Composition) -> Bool {
  every component: Component {
    certified = certificate.share(component)
    95 * certified <= 100 * measured.share(component) <= 105 * certified
  }
}

// Whether the peaks are within all of a reference run's limits, before the shares are rounded.
pub spec fn is_good_reference(named: [NamedPeak]) -> Bool {
  total = factory.total(named)
  not has_excessive_unidentified_area(named)
    and factory.fills_loop(named, percent: 20)
    and every component: Component {
      certified = certificate.share(component)
      95 * certified * total
        <= 100 * factory.amount(named, component) * 1_000_000
        <= 105 * certified * total
    }
}

fn Calibration.measure(self, named: [NamedPeak], total_tolerance: Int) -> Composition {
  // An excessive unidentified area rejects the run, and a smaller one doesn't.
  claim (fails Rejection.unidentified(_)) == has_excessive_unidentified_area(named)
  claim succeeds
    == (not has_excessive_unidentified_area(named)
      and (@total(named) - million).abs() <= total_tolerance)
  claim if succeeds { @gives(named, result) }
  claim succeeds or fails Rejection.unidentified(_) or fails Rejection.wrong_total(_)

  whole = named.sum(each => Int(each.peak.area))
  unnamed = named.sum(each => if each.component is none { Int(each.peak.area) } else { 0 })
  if unnamed * unidentified_divisor > whole {
    fail Rejection.unidentified((unnamed * million).ceil_div(whole))
  }

  var amounts = [0; component_count]
  for at, component in Component.all {
    if peak_of(named, component) is some(peak) {
      amounts[at] = peak.area * certificate.shares[at] / @areas[at]
    }
  }

  prove every at in 0..component_count { amounts[at] == @amount(named, Component.all[at]) }
  prove amounts[..] == Component.all.map(component => @amount(named, component))
  prove amounts.sum() == @total(named)

  // Scaling to a million would hide a loop that's part empty, or a gas that the detector misses.
  total = amounts.sum()
  if (total - million).abs() > total_tolerance { fail Rejection.wrong_total(total) }
  Composition.of(amounts)
}

// Rounding a quotient can't take it past a whole number.
proof fn stays_in_range(rounded: Int, scaled: Int, total: Int, low: Int, high: Int) {
  require (rounded * total - scaled).abs() < total, low * total <= scaled <= high * total

  claim low <= rounded <= high
}
