import ./analyzer { Outcome }
import ./gas { Component, certificate }
import ./instrument { Stream }
import ./options { Options }
import ./wells { Well, well_gas }

const plain = Style { shows_quality: false, limits: [], cycles: 12 }

test "a composition lines up under the header" {
  cycle = Cycle { stream: :reference, backflush_tick: 961, outcome: :published(certificate) }
  expect [header(plain), row(7, 3725 * 50, cycle, plain)] == [
    "cycle      time  gas        valve    C6+     N2    CH4    CO2   C2H6   C3H8    iC4    nC4    iC5    nC5",
    "    7   1:02:05  reference 19.22s   1000  25000 896000  10000  50000  10000   3000   3000   1000   1000",
  ]
}

test "a reference row and a rejection have no quality" {
  (stream, outcome) = each(
    (Stream.reference, Outcome.published(certificate)),
    (Stream.reference, Outcome.rejected(:spike)),
    (Stream.sample, Outcome.rejected(:spike)),
  )
  cycle = Cycle { stream, backflush_tick: 960, outcome }
  expect row(1, 0, cycle, Style { ..plain, shows_quality: true }) == row(1, 0, cycle, plain)
}

test "a rejection takes the place of the shares" {
  cycle = Cycle { stream: :sample, backflush_tick: 600, outcome: :rejected(:unidentified(5001)) }
  expect row(12, 0, cycle, plain)
    == "   12   0:00:00  sample    12.00s  rejected: 0.51% of the area is unidentified"
}

expect explain(:wrong_total(969_999)) == "the peaks add up to 96.99% of a full loop"
expect explain(:off_certificate(:pentane)) == "nC5 doesn't match the certificate"

expect explain(:valve_out_of_range(576))
  == "the valve would have to switch at 11.52s, out of its range"

test explain {
  :never_steady(:pressure)     => "the pressure didn't settle, so nothing was injected"
  :disturbed(:temperature)     => "the temperature wasn't steady during the run"
  :valve_out_of_position       => "the backflush valve was out of position"
  :bad_signal(:off_scale)      => "the detector went off its scale"
  :bad_signal(:too_many_peaks) => "the detector gave more than 32 peaks"
  :spike                       => "the detector picked up a spike"
  :cut_off                     => "a peak was still arriving when the run ended"
  :missing(:carbon_dioxide)    => "no CO2 peak was found"
  :unidentified(1_000_000)     => "100.00% of the area is unidentified"
  :wrong_total(1_030_001)      => "the peaks add up to 103.01% of a full loop"
  :valve_mistimed(966)         => "the valve was mistimed, and has been moved to 19.32s"
  :held_valve_mistimed(966)    => "the valve is mistimed, and should switch at 19.32s"
  :drifted                     => "the peaks have moved too far since the reference run"
  :drifted_from_held_valve     => "the peaks have moved too far for the held valve"
}

// Reads a time such as "19.32s" back as a tick of 20 ms.
fn tick_in(word: Str) -> Int? {
  (whole, some(fraction)) = word.trim_suffix("s").cut('.') else return none
  ms = (try whole.to_int()) * 1000 + (try fraction.to_int()) * 10
  if fraction.size == 2 and ms % 20 == 0 { ms / 20 } else { none }
}

test "every time that the valve can have reads back from its row" {
  for tick in 600..=1400 {
    outcome = Outcome.rejected(:valve_mistimed(2000 - tick))
    text = row(1, 0, Cycle { stream: :reference, backflush_tick: tick, outcome }, plain)
    words = text.words().list()
    expect tick_in(words[3]) == tick and tick_in(words[words.size - 1]) == 2000 - tick
  }
}

test "any composition reads back from its row" (amounts: [u16; 10], main: Component) {
  var weights = [0; 10]
  for at, amount in amounts { weights[at] = amount }
  weights[Int(main)] += 1
  composition = Composition.of(weights)
  cycle = Cycle { stream: :sample, backflush_tick: 960, outcome: :published(composition) }
  text = row(1, 0, cycle, plain)
  expect text.words().list()[4..].filter_map(word => word.to_int()) == composition.shares[..]
}

test "any rejection is one line, which ends with its reason" (reason: Rejection) {
  cycle = Cycle { stream: :sample, backflush_tick: 960, outcome: :rejected(reason) }
  text = row(1, 0, cycle, plain)
  expect text.lines().size == 1 and text.ends_with("rejected: {explain(reason)}")
}

// Returns the positions just after each of a line's words.
fn word_ends(line: Str) -> List<Int> {
  List
    .filled_by(line.size, at => at + 1)
    .filter(end => line[end - 1] != ' ' and (end == line.size or line[end] == ' '))
}

type Digits = Int where 1 <= it <= 13  // A longer table's count of ticks would overflow.
type Leading = Int where 1 <= it <= 9

// A cycle takes under an hour, so the tables that are tried here can last an hour for each.
test "in a table of any length, every column lines up with its heading" (
  digits: Digits,
  leading: Leading,
  well: Well,
  quality: Bool,
) {
  cycles = each(leading * 10.pow(digits - 1), 10.pow(digits) - 1)
  number = each(1, cycles.ceil_div(2), cycles)
  second = number * each(330, 3599)
  style =
    Options { cycles, hold: false, fault: [], change: [], quality, limit: [], period: none }.style()

  headings = header(style)
  gas_at = headings.find_bytes("gas") else panic("there's a heading for the gas")
  ends = word_ends(headings)
  expect ends[0] == max(digits, 5) and ends[1] == ends[0] + 1 + max(digits, 3) + ":00:00".size

  // The gas and a period's counts line up on the left, and everything else on the right.
  sample = Cycle { stream: :sample, backflush_tick: 960, outcome: :published(well_gas(well)) }
  published = row(number, 50 * second, sample, style)
  expect published[gas_at..].starts_with("sample")
  expect word_ends(published)[..2] == ends[..2] and word_ends(published)[3..] == ends[3..]

  // The longest period holds about 8,000 cycles.
  var period = Period.first(44_640)
  for _ in 0..each(1, 10_000) { period.count(1, sample) }
  line = period_line(period, second, style)
  expect line[gas_at..].starts_with("{period.samples} of ")
  expect word_ends(line)[..2] == ends[..2] and word_ends(line)[5..] == ends[4..]

  rejected = row(number, 50 * second, Cycle { ..sample, outcome: :rejected(:spike) }, style)
  expect rejected[..ends[3]] == published[..ends[3]]
}
