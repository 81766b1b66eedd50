import ./exact_peaks { factory_ticks, peaks_for }
import ./integrator { Peak }

// The claims take these figures as given.
expect factory.ticks == factory_ticks

fn methane(parts: Int) -> List<NamedPeak> { peaks_for([0, 0, parts, 0, 0, 0, 0, 0, 0, 0]) }

fn stranger(area: Int) -> NamedPeak {
  NamedPeak { peak: Peak { tick: 4300, area }, component: none }
}

fn certified_but(component: Component, percent: Int) -> List<NamedPeak> {
  var amounts = certificate.shares
  amounts[Int(component)] = amounts[Int(component)] * percent / 100
  peaks_for(amounts)
}

test "areas are weighed by each component's response" {
  shares = [500, 0, 900_000, 20_000, 79_000, 0, 300, 0, 0, 200]
  expect factory.measure_sample(peaks_for(shares)).shares == shares
}

test "half a percent of the area may be unidentified, and no more" {
  peaks = methane(995_000)
  expect factory.measure_sample(peaks + [stranger(5000 * 468)]).share(:methane) == million
  expect factory.measure_sample(peaks + [stranger(5000 * 468), stranger(1)]) fails :unidentified(
    5001
  )
}

test "a sample has to fill the loop to within 3%" {
  expect factory.measure_sample(methane(each(970_000, 1_030_000))).share(:methane) == million
  expect factory.measure_sample(methane(969_999)) fails :wrong_total(969_999)
  expect factory.measure_sample(methane(1_030_001)) fails :wrong_total(1_030_001)
  expect factory.measure_sample([]) fails :wrong_total(0)
}

test "a calibration takes out the detector's error" {
  peaks = certified_but(:ethane, 104)
  (measured, calibration) = measure_reference(peaks)
  expect measured.share(:ethane) == 51_896
  expect calibration.measure_sample(peaks) == certificate and calibration.ticks == factory.ticks
}

test "a reference run has to match its certificate" {
  expect measure_reference(certified_but(:pentane, each(94, 106))) fails :off_certificate(:pentane)
  expect measure_reference(certified_but(:heavies, 0)) fails :missing(:heavies)
  expect measure_reference(certified_but(:methane, 70)) fails :wrong_total(731_200)
  expect measure_reference(
    peaks_for(certificate.shares) + [stranger(5_000_000)]
  ) fails :unidentified(_)
}

// Returns the reference gas's peaks from a loop that's so full, give or take some parts of methane.
fn certified_loop(percent: Int, extra_methane: Int) -> List<NamedPeak> {
  var amounts = certificate.shares
  for edit amount in amounts { amount = amount * percent / 100 }
  amounts[Int(Component.methane)] += extra_methane
  peaks_for(amounts)
}

test "a reference run has to fill the loop to within 20%" {
  expect measure_reference(certified_loop(each(80, 120), 0)).0 == certificate
  expect measure_reference(certified_loop(80, -1)) fails :wrong_total(799_999)
  expect measure_reference(certified_loop(120, 1)) fails :wrong_total(1_200_001)
}

// Returns the reference gas's peaks, with some parts moved from methane to pentane.
fn certified_with_pentane(extra: Int) -> List<NamedPeak> {
  var amounts = certificate.shares
  amounts[Int(Component.pentane)] += extra
  amounts[Int(Component.methane)] -= extra
  peaks_for(amounts)
}

test "a share may be 5% from the certificate, and no more" {
  sign = each(-1, 1)
  expect measure_reference(certified_with_pentane(sign * 50)).0.share(:pentane) == 1000 + sign * 50
  expect measure_reference(certified_with_pentane(sign * 51)) fails :off_certificate(:pentane)
}

test "every component of the reference gas is checked" {
  component = each(Component.all.filter(other => other != :methane))

  // Ethane is a twentieth of the gas, so without it the first share is already too large.
  expected: Rejection = if component is :ethane {
    :off_certificate(:heavies)
  } else {
    :missing(component)
  }

  expect measure_reference(certified_but(component, 0)) fails reason and reason == expected
  expect measure_reference(certified_but(component, each(94, 106))) fails :off_certificate(found)
    and found == component
}
