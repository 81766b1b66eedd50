// The table that the command prints, with a row for each cycle and a line for each period.
import ./analyzer { Cycle }
import ./figures { Figures, TableColumn, all_columns, share_columns }
import ./gas { Composition, million }
import ./instrument { ticks_per_second }
import ./integrator { max_peaks }
import ./limits { Breach, Limit, find_breaches, meets_limit }
import ./period { Period }
import ./rejection { Rejection }

// How the table is laid out, and what's printed of the well's gas besides its shares. Only figures
// that are printed are judged.
pub data Style {
  shows_quality: Bool,
  limits: List<Limit>,
  cycles: Int,  // the table's length, which its first two columns need room for
} where shows_quality or limits.is_empty()

pub fn header(style: Style) -> Text {
  style.line(
    "cycle",
    "time",
    gas_and_valve("gas", "valve"),
    cells(style.columns().map(column => "{column.heading()}")),
  )
}

// `ticks` is how long the instrument had been on when the cycle ended.
pub fn row(number: Int, ticks: Int, cycle: Cycle, style: Style) -> Text {
  claim if cycle.stream is :sample and cycle.outcome is :published(composition) {
    result.ends_with(well_cells(composition, style))
  }

  // Reference gas and rejected runs get no quality, and aren't judged.
  claim if cycle.stream is :reference or cycle.outcome is :rejected(_) { well_cells never called }

  outcome = match cycle.outcome {
    :published(composition) if cycle.stream is :reference =>
      figure_cells(Figures.of(composition), share_columns)
    :published(composition) => well_cells(composition, style)
    :rejected(reason) => "  rejected: {explain(reason)}"
  }

  settings = gas_and_valve(cycle.stream.name, seconds(cycle.backflush_tick))
  style.line("{number}", clock(printed_second(ticks)), settings, outcome)
}

// The time that a row prints, which is also what puts its cycle in a period.
pub fn printed_second(ticks: Int) -> Int { ticks / ticks_per_second }

// `until` is the period's end, or the last cycle's second if that comes first.
pub fn period_line(period: Period, until: Int, style: Style) -> Text {
  // A mean is printed and judged just as a sample is.
  claim if period.mean() is some(mean) {
    result.ends_with(well_cells(mean, style))
  } else {
    result.ends_with("  no samples")
  }

  label = if until < period.end { "part" } else { "mean" }
  counts = "{period.samples} of {period.samples + period.rejections}"
  outcome = period.mean().map(mean => well_cells(mean, style)) else "  no samples"
  style.line(label, clock(until), counts, outcome)
}

fn Style.columns(self) -> [TableColumn] {
  if @shows_quality { all_columns } else { share_columns }
}

fn Style.line(self, label: Str, time: Str, middle: Str, rest: Str) -> Text {
  // A cycle takes under an hour, so the hours never have more digits than the cycles do.
  digits = "{@cycles}".size
  (label_width, time_width) = (max(digits, 5), max(digits, 3) + ":00:00".size)
  "{label.pad_start(label_width)} {time.pad_start(time_width)}  {middle.pad_end(16)}{rest}"
}

fn gas_and_valve(stream: Str, valve: Str) -> Text { "{stream.pad_end(9)} {valve.pad_start(6)}" }

fn well_cells(composition: Composition, style: Style) -> Text {
  // The figures that are judged are those that are printed, and they have a mark after them exactly
  // when one is outside a limit.
  claim if style.shows_quality {
    figures = Figures.of(composition)
    is_on_spec = every limit in style.limits { meets_limit(figures.get(limit.column), limit) }
    if is_on_spec {
      result == figure_cells(figures, all_columns)
    } else {
      result.starts_with(figure_cells(figures, all_columns) + "  off spec: ")
    }
  }

  figures = Figures.of(composition)
  figure_cells(figures, style.columns()) + mark(find_breaches(figures, style.limits))
}

fn figure_cells(figures: Figures, columns: [TableColumn]) -> Text {
  cells(columns.map(column => column.format(figures.get(column))))
}

fn mark(breaches: [Breach]) -> Text {
  if breaches.is_empty() { return "" }
  "  off spec: " + breaches.map(each => "{each.column.heading()} {each.side.name}").join(", ")
}

fn cells(texts: [Text]) -> Text { texts.map(text => " {text.pad_start(6)}").join("") }

fn clock(second: Int) -> Text {
  "{second / 3600}:{(second / 60 % 60).zero_pad(2)}:{(second % 60).zero_pad(2)}"
}

fn hundredths(count: Int) -> Text { "{count / 100}.{(count % 100).zero_pad(2)}" }
fn seconds(ticks: Int) -> Text { "{hundredths(ticks * 100 / ticks_per_second)}s" }

fn explain(reason: Rejection) -> Text {
  // No reason is blank, including one that's added later.
  claim result.size >= 20

  match reason {
    :never_steady(condition) => "the {condition.name} didn't settle, so nothing was injected"
    :disturbed(condition) => "the {condition.name} wasn't steady during the run"
    :valve_out_of_position => "the backflush valve was out of position"
    :bad_signal(:off_scale) => "the detector went off its scale"
    :bad_signal(:too_many_peaks) => "the detector gave more than {max_peaks} peaks"
    :spike => "the detector picked up a spike"
    :cut_off => "a peak was still arriving when the run ended"
    :missing(component) => "no {component.formula} peak was found"
    // These round away from a good run, so that a share that's past a limit never reads as the
    // limit.
    :unidentified(parts) => "{hundredths(parts.ceil_div(100))}% of the area is unidentified"
    :wrong_total(parts) => {
      rounded = if parts > million { parts.ceil_div(100) } else { parts / 100 }
      "the peaks add up to {hundredths(rounded)}% of a full loop"
    }
    :off_certificate(component) => "{component.formula} doesn't match the certificate"
    :valve_out_of_range(tick) =>
      "the valve would have to switch at {seconds(tick)}, out of its range"
    :valve_mistimed(tick) => "the valve was mistimed, and has been moved to {seconds(tick)}"
    :held_valve_mistimed(tick) => "the valve is mistimed, and should switch at {seconds(tick)}"
    :drifted => "the peaks have moved too far since the reference run"
    :drifted_from_held_valve => "the peaks have moved too far for the held valve"
  }
}
