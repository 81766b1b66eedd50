// These tests run the real main on a simulated machine. The helpers and README.md's examples are
// here, and command_tests/ has a file for each part of the command.
import server/scenarios { CommandResult, run_command, start_command }
import ./accuracy { expect_close }
import ./options { DriftPercent }
import ./simulator { Fault }
import ./wells { Well }

with scenarios

pub fn result_of(arguments: Str) -> CommandResult {
  var result: CommandResult? = none
  scenarios.run(main, autostart: false, () => { result = run_command(arguments) })
  result else panic("the scene ran")
}

// Runs a command that has to succeed, and returns what it prints without the last newline.
pub fn output_of(arguments: Str) -> Text {
  result = result_of(arguments)
  expect result.exit_code == 0 and result.stderr == ""
  result.stdout.trim_suffix("\n")
}

// A cycle's row, read back. It has shares if it was published, and otherwise a reason.
pub data Row { text: Text, number: Int, gas: Text, valve: Text, shares: List<Int>, reason: Text? }

// Runs a command that prints no quality or periods, and returns its rows.
pub fn rows(arguments: Str) -> List<Row> {
  lines = output_of(arguments).lines()
  lines[1..].map(line => read_row(line, header: lines[0]))
}

// Each field is looked for under its heading, so one that's out of line fails the test.
fn read_row(line: Str, header: Str) -> Row {
  number_end = end_of("cycle", header)
  (gas_start, valve_end) = (end_of("gas", header) - "gas".size, end_of("valve", header))
  valve_start = valve_end - "19.20s".size
  outcome = line[valve_end..]
  reason = outcome.strip_prefix("  rejected: ").map(text => "{text}")
  Row {
    text: line,
    number: whole(line[..number_end].trim_start()),
    gas: line[gas_start..valve_start].trim_end(),
    valve: line[valve_start..valve_end],
    shares: if reason is none { outcome.words().map(word => whole(word)) } else { [] },
    reason,
  }
}

fn end_of(heading: Str, header: Str) -> Int {
  (header.find_bytes(heading) else panic("the header has it")) + heading.size
}

fn whole(text: Str) -> Int { text.to_int() else panic("that's a whole number") }

test "README.md's example prints what it shows" {
  expect output_of("--cycles 7 --backflush 24s --drift 3 --fault 5=contaminant") == """
    cycle      time  gas        valve    C6+     N2    CH4    CO2   C2H6   C3H8    iC4    nC4    iC5    nC5
        1   0:17:36  reference 24.00s  rejected: the valve was mistimed, and has been moved to 19.32s
        2   0:28:06  reference 19.32s    984  24786 896495  10152  49426  10161   2954   3044    982   1016
        3   0:33:36  sample    19.40s    700  14997 920011   7998  39996  10997   2000   2200    600    501
        4   0:39:06  sample    19.40s    699  15000 920010   7998  39999  10996   1999   2200    599    500
        5   0:44:36  sample    19.40s  rejected: 1.52% of the area is unidentified
        6   0:55:06  reference 19.40s    984  24784 896507  10148  49420  10159   2954   3044    982   1018
        7   1:00:36  sample    19.80s    699  15001 920001   8001  40001  11001   1998   2198    601    499
    """
}

test "README.md's example of quality prints what it shows" {
  arguments = "--cycles 6 --drift 0 --change 4=rich --period 30 --limit Wobbe=47.2..52.5"
  expect output_of(arguments) == """
    cycle      time  gas        valve    C6+     N2    CH4    CO2   C2H6   C3H8    iC4    nC4    iC5    nC5     HV     RD  Wobbe
        1   0:17:36  reference 19.20s    984  24785 896511  10149  49418  10159   2953   3044    982   1015
        2   0:23:06  sample    19.32s    699  15001 919989   8002  40006  11000   2000   2200    601    502 39.257 0.6090 50.306
        3   0:28:36  sample    19.32s    699  15000 919994   8001  40006  11002   1999   2199    599    501 39.257 0.6090 50.306
     mean   0:30:00  2 of 2              699  15000 919992   8001  40006  11001   2000   2199    600    502 39.257 0.6090 50.306
        4   0:34:06  sample    19.32s   5997   8997 759979  19999 110007  55003  10001  19007   5002   6008 47.519 0.7642 54.358  off spec: Wobbe high
        5   0:39:36  sample    19.32s   5997   8998 759977  20001 110008  55002  10000  19005   5003   6009 47.519 0.7642 54.358  off spec: Wobbe high
        6   0:45:06  reference 19.32s    984  24786 896498  10151  49427  10159   2952   3044    981   1018
     part   0:45:06  2 of 2             5997   8997 759978  20000 110008  55002  10001  19006   5002   6009 47.519 0.7642 54.358  off spec: Wobbe high
    """
}

type BackflushMs = Int where 12_000 <= it <= 28_000
type EarlyCycle = Int where 1 <= it <= 4

test "with any options, each cycle prints a true composition or a reason" (
  well: Well,
  drift: DriftPercent,
  backflush_ms: BackflushMs,
  seed: Int,
  fault: (EarlyCycle, Fault)?,
) {
  set_time_limit(120s)
  var arguments =
    "--cycles 4 --gas {well.name} --drift {drift} --backflush {backflush_ms}ms --seed {seed}"
  if fault is some((cycle, kind)) { arguments.add(" --fault {cycle}={kind.name}") }
  holds_valve = each(false, true)
  if holds_valve { arguments.add(" --hold") }
  printed = rows(arguments)
  expect printed.map(row => row.number) == [1, 2, 3, 4]
  if holds_valve {
    held = "{backflush_ms / 1000}.{(backflush_ms % 1000 / 20 * 2).zero_pad(2)}s"
    expect printed.all(row => row.valve == held)
    expect not printed.any(row => row.reason is some(reason) and reason.contains("has been moved"))
  }

  for row in printed {
    if row.reason is some(reason) {
      expect reason.words().count() >= 5
      continue
    }

    expect row.shares.size == 10 and row.shares.sum() == 1_000_000
    if row.gas == "sample" { expect_close(row.shares, well_gas(well), :any_columns) }
  }
}

test "a reader that goes away ends the tool with 141" {
  scenarios.run(main, autostart: false, () => {
    process = start_command("--cycles 1")
    process.close_output()
    expect process.wait_for_exit(1m) == 141
  })
}
