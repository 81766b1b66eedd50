// Runs the analyzer on a simulated instrument, and prints a row for each cycle.
import cli
import ./analyzer { Analyzer }
import ./instrument { Instrument, ticks_per_second }
import ./options { Options, read_options }
import ./period { Period }
import ./printer { Printer, print_period, print_row }
import ./sequencer { Sequencer }
import ./simulator { Simulator }
import ./wells { well_gas }

// Nothing moves a valve except the sequence that waits, injects and then flushes backward.
claim never uses Instrument except [Sequencer.run]

// Every run belongs to a cycle, and nothing but the table and the help goes to standard output.
claim never uses Sequencer.run except [Analyzer.run_cycle]
claim never uses Stdout except [run, cli.read, cli.report]

fn run(options: Options) {
  // After the header, each cycle prints one row, which is that cycle's. The only other lines are
  // the periods', if they were asked for.
  claim never uses Stdout except [Console.print]
  claim Analyzer.run_cycle.calls.size == options.cycles and print_row.calls.size == options.cycles
  claim Console.print.calls.size == 1 + options.cycles + print_period.calls.size
  claim if options.period is none { print_period never called }
  claim before Analyzer.run_cycle(_) {
    print_row.calls.size == Analyzer.run_cycle.calls.size
      and Console.print.calls.size == 1 + print_row.calls.size + print_period.calls.size
  }

  claim before print_row(number, _, cycle, _) {
    number == Analyzer.run_cycle.calls.size
      and last Analyzer.run_cycle returned ran
      and ran == cycle
  }

  // With --hold, every row has the time that was given, in ticks of 20 ms. That's when the valve is
  // told to switch, as Analyzer.run_cycle claims. Without it, the valve is never held.
  claim before print_row(_, _, cycle, _) {
    if options.hold { cycle.backflush_tick == options.backflush.ms() / 20 }
  }

  claim before Analyzer.run_cycle(analyzer) { analyzer.holds_valve == options.hold }

  // The periods' lines come in turn from 0:00:00. A row comes after the lines of all the periods
  // before its own, and before its own period's line.
  claim before print_period(period, _, _) { is_next_to_print(period, options) }
  claim before print_row(_, ticks, _, _) {
    if options.period is some(minutes) {
      start = print_period.calls.size * 60 * minutes
      start < ticks / 50 <= start + 60 * minutes
    }
  }

  claim if options.period is not none {
    after print_row(_, _, _, _) returned _ { print_period called }
  }

  // A period's line is made from the rows that were printed, by the times that they show.
  claim before print_period(period, _, _) { has_seen_the_rows(period) }

  // Every line is judged by the limits that were given.
  claim before print_row(_, _, _, style) { style.limits == options.limit }
  claim before print_period(_, _, style) { style.limits == options.limit }

  var machine = Simulator(options.seed, well_gas(options.gas))
  var analyzer =
    Analyzer(options.backflush.ms() * ticks_per_second / 1000, options.samples, options.hold)
  changes = Map.of_pairs(options.change)
  var printer = Printer(options.style(), options.period)
  printer.print_header()
  for number in 1..=options.cycles {
    // The prover can do without the two counts of lines, but its search is then near its limit.
    invariant Console.print.calls.size == number + print_period.calls.size
    invariant print_row.calls.size == number - 1 and Analyzer.run_cycle.calls.size == number - 1
    invariant analyzer.holds_valve == options.hold
    invariant if options.hold { analyzer.backflush_tick == options.backflush.ms() / 20 }
    invariant printer.style.limits == options.limit
    invariant (printer.open_period is none) == (options.period is none)
    invariant if printer.open_period is some(period) { is_next_to_print(period, options) }
    invariant if printer.open_period is some(period) { has_seen_the_rows(period) }

    if changes.get(number) is some(well) { machine.set_sample(well_gas(well)) }
    machine.set_drift(options.drift_in(number))
    machine.set_faults(options.faults_in(number))
    cycle = with Instrument = edit machine { analyzer.run_cycle() }
    printer.print_cycle(number, machine.ticks, cycle)
  }

  printer.finish(machine.ticks)
}

spec fn is_next_to_print(period: Period, options: Options) -> Bool {
  options.period is some(minutes)
    and period.start == print_period.calls.size * 60 * minutes
    and period.end == period.start + 60 * minutes
}

spec fn has_seen_the_rows(period: Period) -> Bool {
  period.history.size == print_row.calls.size
    and every print_row(number, ticks, cycle, _) returned _ {
      period.history.get(number - 1) is some(seen)
        and seen.second == ticks / 50
        and seen.cycle == cycle
    }
}

fn main() -> u8 {
  options = read_options() catch e { return cli.report(e) }
  run(options)
  0
}
