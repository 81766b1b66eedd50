// Runs the analyzer on a simulated instrument, and prints a row for each cycle.
import cli
import ./analyzer { Analyzer, SampleCount }
import ./gas { Composition }
import ./instrument { Instrument, ticks_per_second }
import ./limits { Limit }
import ./report { Style }
import ./sequencer { Sequencer }
import ./simulator { Fault, Simulator }

// Nothing moves a valve except the sequence that waits, injects and then flushes backward.
claim never uses Instrument except [Sequencer.run]

// Every run belongs to a cycle, and nothing but the table and the help goes to standard output.
claim never uses Sequencer.run except [Analyzer.run_cycle]
claim never uses Stdout except [run, cli.read, cli.report]

type Well = lean | pipeline | rich

table well_gas(well: Well) -> Composition {
  :lean     => Composition.of([0, 8000, 978_000, 4000, 9000, 1000, 0, 0, 0, 0])
  :pipeline => Composition.of([700, 15_000, 920_000, 8000, 40_000, 11_000, 2000, 2200, 600, 500])
  :rich     => Composition.of([6000, 9000, 760_000, 20_000, 110_000, 55_000, 10_000, 19_000, 5000, 6000])
}

type CycleCount = Int where it >= 1

// This goes a little past both ends of what a run and the valve have room for.
type DriftPercent = Int where -40 <= it <= 40

type BackflushTime = Duration where 12s <= it <= 28s, "must be from 12s to 28s"

// Runs a simulated gas chromatograph, and prints each cycle's composition in parts per million, or
// the reason that it was rejected.
data Options {
  cycles: CycleCount = 12,  // how many cycles to run
  gas: Well = :pipeline,  // the gas to sample
  drift: DriftPercent = 6,  // how much slower the columns are by the last cycle
  samples: SampleCount = 4,  // the most samples between reference runs
  backflush: BackflushTime = 19.2s,  // when the valve switches, until it's retimed
  seed: Int = 1,  // chooses the noise
  fault: List<(CycleCount, Fault)>,  // spoil a cycle, as in 3=door
  change: List<(CycleCount, Well)>,  // sample another gas from a cycle on, as in 3=rich
  quality: Bool,  // add each sample's heating value, relative density and Wobbe index
  limit: List<Limit>,  // mark gas that's off spec, as in HV=38..42, and turn on --quality
}
  where fault.all(((cycle, _)) => cycle <= cycles), "--fault names a cycle after the last",
    change.all(((cycle, _)) => cycle <= cycles), "--change names a cycle after the last",
    Map.of_pairs(change).size == change.size, "--change names a cycle twice",
    Set.of(limit.map(each => each.column)).size == limit.size, "--limit names a column twice"

Options is cli.Cli {
  gas as "--gas",
  drift as "--drift PERCENT",
  fault as "--fault CYCLE=KIND",
  change as "--change CYCLE=GAS",
  limit as "--limit NAME=LOW..HIGH"
}

// The drift grows evenly, from none in the first cycle.
fn Options.drift_in(self, cycle: Int) -> F64 {
  if cycle == 1 { return 0.0 }
  F64(@drift) / 100.0 * F64(cycle - 1) / F64(@cycles - 1)
}

fn Options.faults_in(self, cycle: Int) -> List<Fault> {
  @fault.filter(each => each.0 == cycle).map(each => each.1)
}

fn Options.style(self) -> Style {
  Style { shows_quality: @quality or not @limit.is_empty(), limits: @limit }
}

fn run(options: Options) {
  // After the header, each cycle prints one row, which is that cycle's.
  claim never uses Stdout except [Console.print]
  claim Analyzer.run_cycle.calls.size == options.cycles
  claim Console.print.calls.size == options.cycles + 1
  claim before Analyzer.run_cycle(_) {
    Console.print.calls.size == Analyzer.run_cycle.calls.size + 1
  }

  claim before Console.print(text) {
    cycles = Analyzer.run_cycle.calls.size
    cycles == 0 or (last report.row(number, _, _) returned row and number == cycles and row == text)
  }

  claim before report.row(number, _, cycle) {
    number == Analyzer.run_cycle.calls.size
      and last Analyzer.run_cycle returned ran
      and ran == cycle
  }

  var machine = Simulator(options.seed, well_gas(options.gas))
  var analyzer = Analyzer(options.backflush.ms() * ticks_per_second / 1000, options.samples)
  changes = Map.of_pairs(options.change)
  style = options.style()
  Console.print(report.header(style))
  for number in 1..=options.cycles {
    if changes.get(number) is some(well) { machine.set_sample(well_gas(well)) }
    machine.set_drift(options.drift_in(number))
    machine.set_faults(options.faults_in(number))
    cycle = with Instrument = edit machine { analyzer.run_cycle() }
    Console.print(report.row(number, machine.ticks, cycle, style))
  }
}

fn main() -> u8 {
  options = cli.read<Options>("gas-analyzer") catch e { return cli.report(e) }
  run(options)
  0
}
