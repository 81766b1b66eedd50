// Prints the table as its cycles end, and opens and closes the periods between their rows.
import ./analyzer { Cycle }
import ./period { Minutes, Period }
import ./report { Style }

pub type Printer {
  pub readonly style: Style,
  pub readonly open_period: Period?,  // none if periods weren't asked for
}

pub fn Printer.new(take style: Style, period_minutes: Minutes?) -> Printer {
  Printer { style, open_period: period_minutes.map(minutes => Period.first(minutes)) }
}

pub fn Printer.print_header(self) { Console.print(report.header(@style)) }

// Prints the lines of any periods that ended before this cycle did, and then the cycle's row.
pub fn Printer.print_cycle(edit self, number: Int, ticks: Int, cycle: Cycle) {
  if edit @open_period is some(period) {
    second = report.printed_second(ticks)
    close_periods_before(second, edit period, @style)
    period.count(second, cycle)
  }

  print_row(number, ticks, cycle, @style)
}

// Prints the line of the last cycle's period, whether or not that's over.
pub fn Printer.finish(self, ticks: Int) {
  if @open_period is some(period) { print_period(period, report.printed_second(ticks), @style) }
}

fn close_periods_before(second: Int, edit period: Period, style: Style) {
  while period.end < second {
    print_period(period, period.end, style)
    period = period.next()
  }
}

pub fn print_row(number: Int, ticks: Int, cycle: Cycle, style: Style) {
  claim Console.print.calls.size == 1
  claim before Console.print(text) {
    last report.row(number, ticks, cycle, style) returned row and row == text
  }

  Console.print(report.row(number, ticks, cycle, style))
}

pub fn print_period(period: Period, until: Int, style: Style) {
  claim Console.print.calls.size == 1
  claim before Console.print(text) {
    last report.period_line(period, until, style) returned line and line == text
  }

  Console.print(report.period_line(period, until, style))
}
