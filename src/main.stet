// Runs the analyzer on a simulated instrument, and prints a row for each cycle.
import cli
import system
import ./analyzer { Analyzer, Cycle, SampleCount }
import ./gas { Composition }
import ./instrument { Instrument, ticks_per_second }
import ./limits { Limit }
import ./period { Minutes, Period }
import ./report { Style }
import ./sequencer { Sequencer }
import ./simulator { Fault, Simulator }

// Nothing moves a valve except the sequence that waits, injects and then flushes backward.
claim never uses Instrument except [Sequencer.run]

// Every run belongs to a cycle, and nothing but the table and the help goes to standard output.
claim never uses Sequencer.run except [Analyzer.run_cycle]
claim never uses Stdout except [run, cli.read, cli.report]

type Well = lean | pipeline | rich

table well_gas(well: Well) -> Composition {
  :lean     => Composition.of([0, 8000, 978_000, 4000, 9000, 1000, 0, 0, 0, 0])
  :pipeline => Composition.of([700, 15_000, 920_000, 8000, 40_000, 11_000, 2000, 2200, 600, 500])
  :rich     => Composition.of([6000, 9000, 760_000, 20_000, 110_000, 55_000, 10_000, 19_000, 5000, 6000])
}

type CycleCount = Int where it >= 1

// This goes a little past both ends of what a run and the valve have room for.
type DriftPercent = Int where -40 <= it <= 40

type BackflushTime = Duration where 12s <= it <= 28s, "must be from 12s to 28s"

// Runs a simulated gas chromatograph, and prints each cycle's composition in parts per million, or
// the reason that it was rejected.
data Options {
  cycles: CycleCount = 12,  // how many cycles to run
  gas: Well = :pipeline,  // the gas to sample
  drift: DriftPercent = 6,  // how much slower the columns are by the last cycle
  samples: SampleCount = 4,  // the most samples between reference runs
  backflush: BackflushTime = 19.2s,  // when the valve switches, until it's retimed
  hold: Bool,  // keep the valve at the --backflush time, and say when it needs resetting
  seed: Int = 1,  // chooses the noise
  fault: List<(CycleCount, Fault)>,  // spoil a cycle, as in 3=door
  change: List<(CycleCount, Well)>,  // sample another gas from a cycle on, as in 3=rich
  quality: Bool,  // add each sample's heating value, relative density and Wobbe index
  limit: List<Limit>,  // mark gas that's off spec, as in HV=38..42, and turn on --quality
  period: Minutes?,  // print the samples' mean for each period of this length
}
  where fault.all(((cycle, _)) => cycle <= cycles), "--fault names a cycle after the last",
    change.all(((cycle, _)) => cycle <= cycles), "--change names a cycle after the last",
    Map.of_pairs(change).size == change.size, "--change names a cycle twice",
    Set.of(limit.map(each => each.column)).size == limit.size, "--limit names a column twice"

Options is cli.Cli {
  gas as "--gas",
  drift as "--drift PERCENT",
  fault as "--fault CYCLE=KIND",
  change as "--change CYCLE=GAS",
  limit as "--limit NAME=LOW..HIGH",
  period as "--period MINUTES"
}

// The drift grows evenly, from none in the first cycle.
fn Options.drift_in(self, cycle: Int) -> F64 {
  if cycle == 1 { return 0.0 }
  F64(@drift) / 100.0 * F64(cycle - 1) / F64(@cycles - 1)
}

fn Options.faults_in(self, cycle: Int) -> List<Fault> {
  @fault.filter(each => each.0 == cycle).map(each => each.1)
}

fn Options.style(self) -> Style {
  Style { shows_quality: @quality or not @limit.is_empty(), limits: @limit, cycles: @cycles }
}

fn run(options: Options) {
  // After the header, each cycle prints one row, which is that cycle's. The only other lines are
  // the periods', if they were asked for.
  claim never uses Stdout except [Console.print]
  claim Analyzer.run_cycle.calls.size == options.cycles and print_row.calls.size == options.cycles
  claim Console.print.calls.size == 1 + options.cycles + print_period.calls.size
  claim if options.period is none { print_period never called }
  claim before Analyzer.run_cycle(_) {
    print_row.calls.size == Analyzer.run_cycle.calls.size
      and Console.print.calls.size == 1 + print_row.calls.size + print_period.calls.size
  }

  claim before print_row(number, _, cycle, _) {
    number == Analyzer.run_cycle.calls.size
      and last Analyzer.run_cycle returned ran
      and ran == cycle
  }

  // With --hold, every row has the time that was given, in ticks of 20 ms. That's when the valve is
  // told to switch, as Analyzer.run_cycle claims. Without it, the valve is never held.
  claim before print_row(_, _, cycle, _) {
    if options.hold { cycle.backflush_tick == options.backflush.ms() / 20 }
  }

  claim before Analyzer.run_cycle(analyzer) { analyzer.holds_valve == options.hold }

  // The periods' lines come in turn from 0:00:00. A row comes after the lines of all the periods
  // before its own, and before its own period's line.
  claim before print_period(period, _, _) { is_next_to_print(period, options) }
  claim before print_row(_, ticks, _, _) {
    if options.period is some(minutes) {
      start = print_period.calls.size * 60 * minutes
      start < ticks / 50 <= start + 60 * minutes
    }
  }

  claim if options.period is not none {
    after print_row(_, _, _, _) returned _ { print_period called }
  }

  // A period's line is made from the rows that were printed, by the times that they show.
  claim before print_period(period, _, _) { has_seen_the_rows(period) }

  // Every line is judged by the limits that were given.
  claim before print_row(_, _, _, style) { style.limits == options.limit }
  claim before print_period(_, _, style) { style.limits == options.limit }

  var machine = Simulator(options.seed, well_gas(options.gas))
  var analyzer =
    Analyzer(options.backflush.ms() * ticks_per_second / 1000, options.samples, options.hold)
  var open_period = options.period.map(minutes => Period.first(minutes))
  changes = Map.of_pairs(options.change)
  style = options.style()
  Console.print(report.header(style))
  for number in 1..=options.cycles {
    // The prover can do without the two counts of lines, but its search is then near its limit.
    invariant Console.print.calls.size == number + print_period.calls.size
    invariant print_row.calls.size == number - 1 and Analyzer.run_cycle.calls.size == number - 1
    invariant analyzer.holds_valve == options.hold
    invariant if options.hold { analyzer.backflush_tick == options.backflush.ms() / 20 }
    invariant (open_period is none) == (options.period is none)
    invariant if open_period is some(period) { is_next_to_print(period, options) }
    invariant if open_period is some(period) { has_seen_the_rows(period) }

    if changes.get(number) is some(well) { machine.set_sample(well_gas(well)) }
    machine.set_drift(options.drift_in(number))
    machine.set_faults(options.faults_in(number))
    cycle = with Instrument = edit machine { analyzer.run_cycle() }
    if edit open_period is some(period) {
      second = report.printed_second(machine.ticks)
      while period.end < second {
        // This count shortens the search too.
        invariant Console.print.calls.size == number + print_period.calls.size
        invariant is_next_to_print(period, options)
        invariant has_seen_the_rows(period)

        print_period(period, period.end, style)
        period = period.next()
      }

      period.count(second, cycle)
    }

    print_row(number, machine.ticks, cycle, style)
  }

  if open_period is some(period) {
    print_period(period, report.printed_second(machine.ticks), style)
  }
}

spec fn is_next_to_print(period: Period, options: Options) -> Bool {
  options.period is some(minutes)
    and period.start == print_period.calls.size * 60 * minutes
    and period.end == period.start + 60 * minutes
}

spec fn has_seen_the_rows(period: Period) -> Bool {
  period.history.size == print_row.calls.size
    and every print_row(number, ticks, cycle, _) returned _ {
      period.history.get(number - 1) is some(seen)
        and seen.second == ticks / 50
        and seen.cycle == cycle
    }
}

fn print_row(number: Int, ticks: Int, cycle: Cycle, style: Style) {
  claim Console.print.calls.size == 1
  claim before Console.print(text) {
    last report.row(number, ticks, cycle, style) returned row and row == text
  }

  Console.print(report.row(number, ticks, cycle, style))
}

fn print_period(period: Period, until: Int, style: Style) {
  claim Console.print.calls.size == 1
  claim before Console.print(text) {
    last report.period_line(period, until, style) returned line and line == text
  }

  Console.print(report.period_line(period, until, style))
}

// A slip such as `--change 3 rich` leaves a stray word, and cli's message for that names no option.
fn name_the_option(take problem: cli.Error) -> cli.Error {
  if problem.reason is not :no_operands { return problem }
  words = Env.args()
  for at, word in words {
    (name, joined_value) = word.cut('=')
    is_flag = name is "--hold" | "--quality"
    if not is_flag and name is not "--limit" | "--period" | "--change" { continue }
    next_at = if is_flag or joined_value is not none { at + 1 } else { at + 2 }
    if words.get(next_at) is some(next) and not next.starts_with("--") {
      return cli.invalid(
        "gas-analyzer",
        "{system.unquoted_line(name)} is followed by a word too many",
      )
    }
  }

  problem
}

fn main() -> u8 {
  options = cli.read<Options>("gas-analyzer") catch e { return cli.report(name_the_option(e)) }
  run(options)
  0
}
