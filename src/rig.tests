// The analyzer on a simulated instrument, for the tests that run whole cycles.
import ./accuracy { expect_close }
import ./analyzer { Analyzer, Cycle }
import ./gas { Composition }
import ./instrument { Instrument }
import ./sequencer { BackflushTick }
import ./simulator { Simulator }
import ./wells { well_gas }

pub const pipeline_gas = well_gas(:pipeline)

// Returns the valve's right time on columns that have drifted by a percentage, or a time that's so
// many thousandths off it. New columns bring pentane at 211.4 seconds where the factory has 210, so
// there it's 966.4 ticks and not 960.
pub fn valve_tick_for(percent: Int, thousandths_off: Int = 0) -> BackflushTick {
  9664 * (100 + percent) * (1000 + thousandths_off) / 1_000_000
}

pub data Rig { analyzer: Analyzer, machine: Simulator, sample: Composition }

pub fn Rig.new(
  sample: Composition = pipeline_gas,
  backflush_tick: BackflushTick = 960,
  seed: Int = 1,
  holds_valve: Bool = false,
) -> Rig {
  analyzer = Analyzer(backflush_tick, 3, holds_valve)
  Rig { analyzer, machine: Simulator(seed, sample), sample }
}

// Runs a cycle, and holds whatever it publishes against the simulator's truth.
pub fn Rig.cycle(edit self, drift: F64 = 0.0) -> Cycle {
  @machine.set_drift(drift)
  cycle = with Instrument = edit @machine { @analyzer.run_cycle() }
  if cycle.outcome is :published(measured) {
    expect @machine.columns.heavies_leaked < 0.001 and @machine.columns.pentane_lost < 0.001
    if cycle.stream is :sample { expect_close(measured.shares, @sample, :any_columns) }
  }

  cycle
}

// Returns a letter for each cycle: R for reference gas and S for a sample, small if it's rejected.
pub fn Rig.letters(edit self, drifts: [F64]) -> Text {
  var letters = ""
  for drift in drifts {
    cycle = @cycle(drift)
    letter = if cycle.stream is :reference { "R" } else { "S" }
    letters.add(if cycle.outcome is :rejected(_) { letter.lower_ascii() } else { letter })
  }

  letters
}
