// A plain version of --quality, --limit and --period, which follows the rules and formulas that
// README.md and NOTES.md give for them. It reworks the table that's printed without those options.
// It shares no code or constants with the program, so that one slip can't change both.

pub const headings: List<Text> = [
  "C6+", "N2", "CH4", "CO2", "C2H6", "C3H8", "iC4", "nC4", "iC5", "nC5", "HV", "RD", "Wobbe",
]

// Returns HV, RD and Wobbe, unrounded.
pub fn quality_in_floats(shares: [Int]) -> (F64, F64, F64) {
  h = [177.55, 0.0, 37.706, 0.0, 66.07, 93.94, 121.40, 121.79, 149.36, 149.66]
  d = [2.9755, 0.9672, 0.5539, 1.5195, 1.0382, 1.5225, 2.0068, 2.0068, 2.4911, 2.4911]
  s = [0.2950, 0.0173, 0.0447, 0.0748, 0.0922, 0.1338, 0.1789, 0.1871, 0.2280, 0.2510]
  var xh = 0.0, xd = 0.0, xs = 0.0
  for at, share in shares {
    x = F64(share) / 1e6
    xh += x * h[at]
    xd += x * d[at]
    xs += x * s[at]
  }

  z = 1.0 - xs * xs
  (hv, rd) = (xh / z, 0.9996 * xd / z)
  (hv, rd, hv / rd.sqrt())
}

pub fn printed_figures(shares: [Int]) -> List<Text> {
  (hv, rd, wobbe) = quality_in_floats(shares)
  shares.map(share => "{share}") + [hv.to_fixed(3), rd.to_fixed(4), wobbe.to_fixed(3)]
}

// An end is empty if it's left out.
pub data Ends { low: Text, high: Text }

pub data Request { quality: Bool, limits: Map<Text, Ends>, minutes: Int? }

pub fn Request.arguments(self) -> Text {
  var text = if @quality { " --quality" } else { "" }
  for name, ends in @limits { text += " --limit {name}={ends.low}..{ends.high}" }
  if @minutes is some(minutes) { text += " --period {minutes}" }
  "{text}"
}

fn Request.has_quality(self) -> Bool { @quality or @limits.size > 0 }

fn number(text: Str) -> F64 { text.to_float() else panic("that's a number") }
fn whole(text: Str) -> Int { text.to_int() else panic("that's a whole number") }

// Returns what follows a sample's or a mean's shares.
fn Request.after_shares(self, shares: [Int]) -> Text {
  if not @has_quality() { return "" }
  figures = printed_figures(shares)
  var breaches = List<Text>()
  for at, name in headings {
    ends = @limits.get(name) else continue
    if ends.low != "" and number(figures[at]) < number(ends.low) { breaches.push("{name} low") }
    if ends.high != "" and number(figures[at]) > number(ends.high) { breaches.push("{name} high") }
  }

  text = " " + figures[10..].join(" ")
  if breaches.is_empty() { text } else { text + "  off spec: " + breaches.join(", ") }
}

fn is_sample(row: Str) -> Bool { row.contains("sample") and not row.contains("rejected") }
fn shares_of(row: Str) -> List<Int> { row.words().list()[4..].map(word => whole(word)) }

fn second_of(row: Str) -> Int {
  parts = row.words().list()[1].split(':').map(part => whole(part))
  3600 * parts[0] + 60 * parts[1] + parts[2]
}

fn Request.rework_row(self, row: Str) -> Text {
  if is_sample(row) { row + @after_shares(shares_of(row)) } else { "{row}" }
}

fn Request.period_line(self, label: Str, second: Int, rows: [Text]) -> Text {
  samples = rows.filter(row => is_sample(row)).map(row => shares_of(row))
  time = "{second / 3600}:{(second % 3600 / 60).zero_pad(2)}:{(second % 60).zero_pad(2)}"
  counts = "{samples.size} of {samples.size + rows.count(row => row.contains("rejected"))}"
  start = " {label} {time.pad_start(9)}  {counts.pad_end(16)}"
  if samples.is_empty() { return start + "  no samples" }

  running = List.filled_by(11, count => samples.sum(each => each[..count].sum()) / samples.size)
  mean = List.filled_by(10, at => running[at + 1] - running[at])
  start + mean.map(share => "{share}".pad_start(7)).join("") + @after_shares(mean)
}

// Returns the lines that the command should print, given those that it prints with no request.
pub fn Request.rework(self, lines: [Text]) -> List<Text> {
  var reworked: List<Text> = [lines[0] + if @has_quality() { "     HV     RD  Wobbe" } else { "" }]
  rows = lines[1..]
  minutes = @minutes else return reworked + rows.map(row => @rework_row(row))
  (length, last) = (60 * minutes, second_of(rows[rows.size - 1]))
  for count in 1..=last.ceil_div(length) {
    own = rows.filter(row => second_of(row).ceil_div(length) == count)
    reworked += own.map(row => @rework_row(row))
    end = count * length
    reworked.push(
      if end <= last { @period_line("mean", end, own) } else { @period_line("part", last, own) }
    )
  }

  reworked
}
