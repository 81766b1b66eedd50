import ./calibration { factory }
import ./gas { certificate }
import ./integrator { Peak }
import ./matching { name_peaks }

const tick_seconds = 0.02

// Injects reference gas, and returns the signal for each of the next 400 seconds, summed.
fn chromatogram(edit columns: Columns, backflush_second: Int) -> List<F64> {
  columns.inject(certificate, 1.0)
  var areas = List.filled(400, 0.0)
  for tick in 0..400 * 50 {
    if tick == backflush_second * 50 { columns.backflush() }
    columns.advance(tick_seconds)
    areas[tick / 50] += columns.signal()
  }

  areas
}

fn is_near(areas: [F64], expected: F64) -> Bool { (math.sum(areas) - expected).abs() < 1000.0 }

const heavies_area = 1_575_000.0
const pentane_area = 1_388_000.0

test "a timely backflush brings the heavies first, and leaves the pentane alone" {
  var columns = Columns()
  areas = chromatogram(edit columns, 20)
  expect is_near(areas[20..30], heavies_area) and is_near(areas[201..225], pentane_area)
  expect is_near(areas[225..], 0.0)
  expect columns.heavies_leaked < 0.0001 and columns.pentane_lost < 0.0001
  expect columns.bands.is_empty()
}

test "a late backflush lets the heavies into the slow column, and they outlast the run" {
  var columns = Columns()
  areas = chromatogram(edit columns, 29)
  expect is_near(areas[29..40], 0.0) and is_near(areas[300..], heavies_area)
  expect columns.heavies_leaked > 0.999
}

test "on old columns the same time is too early, and pentane is counted with the heavies" {
  var columns = Columns { drift: 0.25 }
  areas = chromatogram(edit columns, 20)
  expect 0.5 < columns.pentane_lost < 0.6
  expect math.sum(areas[20..30]) > heavies_area + 0.5 * pentane_area
}

test "the valve's time doesn't change how much gas comes out" {
  var first = Columns(), second = Columns()
  expect is_near(
    chromatogram(edit first, each(12, 16, 24)),
    math.sum(chromatogram(edit second, 20)),
  )
}

test "at any drift, the reference gas's peaks get their names, however their times are rounded" {
  // The integrator rounds a time by up to five ticks, and this allows one more for the noise. Each
  // peak is expected by its neighbor, so it's worst if they're rounded in opposite directions.
  error = each(-6, 6)
  lights = Component.all[1..]
  for hundredths in -4000..=4000 {
    columns = Columns { drift: F64(hundredths) / 10_000.0 }
    peaks = lights.map(component => {
      seconds = physics(component).total_seconds * columns.stretch(component)
      tick = (seconds / tick_seconds).round().to_int() else panic("a time is finite")
      Peak {
        tick: if Int(component) % 2 == 0 { tick + error } else { tick - error },
        area: certificate.share(component),
      }
    })

    named = name_peaks(peaks, factory.ticks, 960, :wide)
    expect named.filter_map(each => each.component) == lights
  }
}
