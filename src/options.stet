// The command line, and what it asks of each cycle.
import cli
import system
import ./analyzer { SampleCount }
import ./limits { Limit }
import ./period { Minutes }
import ./report { Style }
import ./simulator { Fault }
import ./wells { Well }

const command_name = "gas-analyzer"

pub type CycleCount = Int where it >= 1

// This goes a little past both ends of what a run and the valve have room for.
pub type DriftPercent = Int where -40 <= it <= 40

type BackflushTime = Duration where 12s <= it <= 28s, "must be from 12s to 28s"

// Runs a simulated gas chromatograph, and prints each cycle's composition in parts per million, or
// the reason that it was rejected.
pub data Options {
  cycles: CycleCount = 12,  // how many cycles to run
  gas: Well = :pipeline,  // the gas to sample
  drift: DriftPercent = 6,  // how much slower the columns are by the last cycle
  samples: SampleCount = 4,  // the most samples between reference runs
  backflush: BackflushTime = 19.2s,  // when the valve switches, until it's retimed
  hold: Bool,  // keep the valve at the --backflush time, and say when it needs resetting
  seed: Int = 1,  // chooses the noise
  fault: List<(CycleCount, Fault)>,  // spoil a cycle, as in 3=door
  change: List<(CycleCount, Well)>,  // sample another gas from a cycle on, as in 3=rich
  quality: Bool,  // add each sample's heating value, relative density and Wobbe index
  limit: List<Limit>,  // mark gas that's off spec, as in HV=38..42, and turn on --quality
  period: Minutes?,  // print the samples' mean for each period of this length
}
  where fault.all(((cycle, _)) => cycle <= cycles), "--fault names a cycle after the last",
    change.all(((cycle, _)) => cycle <= cycles), "--change names a cycle after the last",
    Map.of_pairs(change).size == change.size, "--change names a cycle twice",
    Set.of(limit.map(each => each.column)).size == limit.size, "--limit names a column twice"

Options is cli.Cli {
  gas as "--gas",
  drift as "--drift PERCENT",
  fault as "--fault CYCLE=KIND",
  change as "--change CYCLE=GAS",
  limit as "--limit NAME=LOW..HIGH",
  period as "--period MINUTES"
}

// Fails with a cli.Error for a wrong command line, or for --help.
pub fn read_options() -> Options {
  cli.read<Options>(command_name) catch e {
    if e.reason is :no_operands and option_before_stray_word(Env.args()) is some(name) {
      fail cli.invalid(command_name, "{system.unquoted_line(name)} is followed by a word too many")
    }

    fail e
  }
}

// A slip such as `--change 3 rich` leaves a stray word, and cli's message for that names no option.
// NOTES.md promises that a wrong use of one of these is named. --fault and the rest are older than
// that promise, and have kept cli's message so that no existing answer changed.
table BlamedOption | spelling: Str | takes_value: Bool {
  hold             | "--hold"      | false
  quality          | "--quality"   | false
  limit            | "--limit"     | true
  period           | "--period"    | true
  change           | "--change"    | true
}

// Returns the first of those options that's followed by a stray word.
fn option_before_stray_word(words: [Setting]) -> Str? {
  for at, word in words {
    (name, joined_value) = word.cut('=')
    option = BlamedOption.all.first_where(each => each.spelling == name) else continue
    next_at = if option.takes_value and joined_value is none { at + 2 } else { at + 1 }
    if words.get(next_at) is some(next) and not next.starts_with("--") { return option.spelling }
  }

  none
}

// The drift grows evenly, from none in the first cycle.
pub fn Options.drift_in(self, cycle: Int) -> F64 {
  if cycle == 1 { return 0.0 }
  F64(@drift) / 100.0 * F64(cycle - 1) / F64(@cycles - 1)
}

pub fn Options.faults_in(self, cycle: Int) -> List<Fault> {
  @fault.filter(each => each.0 == cycle).map(each => each.1)
}

pub fn Options.style(self) -> Style {
  Style { shows_quality: @quality or not @limit.is_empty(), limits: @limit, cycles: @cycles }
}
