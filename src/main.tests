// These tests run the real main on a simulated machine.
import server/scenarios { CommandResult, run_command, start_command }
import ./accuracy { expect_close }
import ./model { Ends, Request }
import ./options { DriftPercent }
import ./simulator { Fault }
import ./wells { Well }

with scenarios

fn result_of(arguments: Str) -> CommandResult {
  var result: CommandResult? = none
  scenarios.run(main, autostart: false, () => { result = run_command(arguments) })
  result else panic("the scene ran")
}

// Runs a command that has to succeed, and returns what it prints without the last newline.
fn output_of(arguments: Str) -> Text {
  result = result_of(arguments)
  expect result.exit_code == 0 and result.stderr == ""
  result.stdout.trim_suffix("\n")
}

// A cycle's row, read back. It has shares if it was published, and otherwise a reason.
data Row { text: Text, number: Int, gas: Text, valve: Text, shares: List<Int>, reason: Text? }

// Runs a command that prints no quality or periods, and returns its rows.
fn rows(arguments: Str) -> List<Row> {
  lines = output_of(arguments).lines()
  lines[1..].map(line => read_row(line, header: lines[0]))
}

// Each field is looked for under its heading, so one that's out of line fails the test.
fn read_row(line: Str, header: Str) -> Row {
  number_end = end_of("cycle", header)
  (gas_start, valve_end) = (end_of("gas", header) - "gas".size, end_of("valve", header))
  valve_start = valve_end - "19.20s".size
  outcome = line[valve_end..]
  reason = outcome.strip_prefix("  rejected: ").map(text => "{text}")
  Row {
    text: line,
    number: whole(line[..number_end].trim_start()),
    gas: line[gas_start..valve_start].trim_end(),
    valve: line[valve_start..valve_end],
    shares: if reason is none { outcome.words().map(word => whole(word)) } else { [] },
    reason,
  }
}

fn end_of(heading: Str, header: Str) -> Int {
  (header.find_bytes(heading) else panic("the header has it")) + heading.size
}

fn whole(text: Str) -> Int { text.to_int() else panic("that's a whole number") }

test "each gas is printed as it really is, in shares that sum to a million" {
  well = each(Well.all)
  printed = rows("--cycles 3 --drift 1 --gas {well.name}")
  expect printed.size == 3 and printed.all(row => row.shares.sum() == 1_000_000)
  expect_close(printed[2].shares, well_gas(well), :new_columns)
}

test "the options set the valve, the drift and the schedule" {
  printed = rows("--cycles 5 --backflush 15s --drift -4 --samples 1")
  expect printed.map(row => "{row.gas} {row.valve}") == [
    "reference 15.00s", "reference 19.34s", "sample 19.12s", "reference 19.12s", "sample 18.74s",
  ]
}

table Explained | fault: Fault | reason: Str {
  heater        | :heater      | "the temperature didn't settle, so nothing was injected"
  carrier       | :carrier     | "the pressure didn't settle, so nothing was injected"
  door          | :door        | "the temperature wasn't steady during the run"
  leak          | :leak        | "the pressure wasn't steady during the run"
  contaminant   | :contaminant | "% of the area is unidentified"
  blockage      | :blockage    | "% of a full loop"
  spikes        | :spikes      | "the detector gave more than 32 peaks"
  valve         | :valve       | "the backflush valve was out of position"
}

test "a fault in either gas rejects its cycle with the reason, and only that cycle" {
  (case, cycle) = (each(Explained.all), each(1, 2))
  printed = rows("--cycles 4 --drift 0 --fault {cycle}={case.fault.name}")
  expect printed[cycle - 1].reason is some(reason) and reason.ends_with(case.reason)
  expect printed[cycle].gas == "reference" and printed[cycle + 1].gas == "sample"
  expect printed.count(row => row.reason is not none) == 1
}

test "interference rejects its cycle, even if it leaves no more than 32 peaks" {
  arguments = "--cycles 20 --gas rich --drift -3 --samples 20 --seed 2158271 --fault 20=spikes"
  expect output_of(arguments) == """
    cycle      time  gas        valve    C6+     N2    CH4    CO2   C2H6   C3H8    iC4    nC4    iC5    nC5
        1   0:17:37  reference 19.20s    985  24787 896508  10150  49420  10155   2954   3044    981   1016
        2   0:23:07  sample    19.32s   5994   8998 759975  19997 110003  55019   9999  19001   5006   6008
        3   0:28:37  sample    19.32s   5995   8999 759968  19997 110005  55020   9998  18999   5009   6010
        4   0:34:07  sample    19.32s   5994   8999 759963  19997 110005  55021  10001  19005   5006   6009
        5   0:39:37  sample    19.32s   5994   8998 759965  19997 110005  55017  10002  19005   5008   6009
        6   0:45:07  sample    19.32s   5994   8998 759974  19996 110003  55017   9999  19002   5008   6009
        7   0:50:37  sample    19.32s   5996   8997 759974  19995 110001  55019  10000  19003   5007   6008
        8   0:56:07  sample    19.32s   5995   8998 759974  19995 110003  55018   9999  19001   5008   6009
        9   1:01:37  sample    19.32s   5995   9000 759970  19998 110004  55017   9998  19002   5007   6009
       10   1:07:07  sample    19.32s   5996   8999 759968  19997 110006  55017  10000  19002   5006   6009
       11   1:12:37  sample    19.32s   5995   8998 759969  19997 110004  55020   9999  19002   5007   6009
       12   1:18:07  sample    19.32s   5995   8999 759967  19998 110004  55020   9999  19002   5007   6009
       13   1:23:37  sample    19.32s   5995   8999 759965  19996 110005  55021   9998  19002   5009   6010
       14   1:29:07  sample    19.32s   5996   8997 759967  19997 110004  55021  10000  19002   5007   6009
       15   1:34:37  sample    19.32s   5994   9001 759967  19997 110002  55021  10000  19001   5008   6009
       16   1:40:07  sample    19.32s   5995   8997 759971  19996 110002  55020  10001  19003   5007   6008
       17   1:45:37  sample    19.32s   5995   8999 759965  19998 110005  55020   9999  19000   5009   6010
       18   1:51:07  reference 19.32s    984  24785 896503  10149  49424  10160   2952   3044    982   1017
       19   1:56:37  sample    18.80s   6000   8999 759994  19997 109995  55000  10004  19002   5003   6006
       20   2:02:07  sample    18.80s  rejected: the detector picked up a spike
    """
}

test "a wait gives up after half an hour, and a blocked loop says how full it was" {
  arguments = "--cycles 4 --drift 0 --fault 1=carrier --fault 3=blockage --fault 4=leak"
  expect output_of(arguments) == """
    cycle      time  gas        valve    C6+     N2    CH4    CO2   C2H6   C3H8    iC4    nC4    iC5    nC5
        1   0:30:00  reference 19.20s  rejected: the pressure didn't settle, so nothing was injected
        2   0:41:12  reference 19.20s    984  24785 896500  10150  49424  10161   2954   3043    982   1017
        3   0:46:42  sample    19.32s  rejected: the peaks add up to 40.06% of a full loop
        4   0:57:12  reference 19.32s  rejected: the pressure wasn't steady during the run
    """
}

test "a sample whose valve stuck is rejected, and doesn't pass for leaner gas" {
  expect output_of("--cycles 3 --gas rich --drift 0 --fault 3=valve") == """
    cycle      time  gas        valve    C6+     N2    CH4    CO2   C2H6   C3H8    iC4    nC4    iC5    nC5
        1   0:17:36  reference 19.20s    984  24785 896511  10149  49418  10159   2953   3044    982   1015
        2   0:23:06  sample    19.32s   5996   9001 759972  20002 110012  54999  10001  19006   5002   6009
        3   0:28:36  sample    19.32s  rejected: the backflush valve was out of position
    """
}

test "after a stuck valve, the columns are cleared and reference gas comes next" {
  expect output_of("--cycles 4 --gas rich --drift 2 --fault 2=valve") == """
    cycle      time  gas        valve    C6+     N2    CH4    CO2   C2H6   C3H8    iC4    nC4    iC5    nC5
        1   0:17:36  reference 19.20s    984  24785 896511  10149  49418  10159   2953   3044    982   1015
        2   0:23:06  sample    19.32s  rejected: the backflush valve was out of position
        3   0:33:36  reference 19.32s    984  24784 896505  10149  49423  10159   2953   3043    983   1017
        4   0:39:06  sample    19.58s   5997   8999 760000  20000 110000  54997  10003  19006   4999   5999
    """
}

test "a reference run whose valve stuck doesn't move the valve's time" {
  expect output_of("--cycles 4 --backflush 24s --drift 0 --fault 1=valve") == """
    cycle      time  gas        valve    C6+     N2    CH4    CO2   C2H6   C3H8    iC4    nC4    iC5    nC5
        1   0:17:36  reference 24.00s  rejected: the backflush valve was out of position
        2   0:28:06  reference 24.00s  rejected: the valve was mistimed, and has been moved to 19.32s
        3   0:38:36  reference 19.32s    984  24785 896501  10152  49427  10158   2952   3043    982   1016
        4   0:44:06  sample    19.32s    699  14997 920011   7996  39998  11001   1999   2199    600    500
    """
}

test "a stuck valve rejects gas with no hexane, and can come with other faults" {
  arguments = "--cycles 3 --gas lean --drift 0 --fault 2=spikes --fault 2=valve --fault 3=valve --fault 3=door"
  expect output_of(arguments) == """
    cycle      time  gas        valve    C6+     N2    CH4    CO2   C2H6   C3H8    iC4    nC4    iC5    nC5
        1   0:17:36  reference 19.20s    984  24785 896511  10149  49418  10159   2953   3044    982   1015
        2   0:23:06  sample    19.32s  rejected: the backflush valve was out of position
        3   0:33:36  reference 19.32s  rejected: the temperature wasn't steady during the run
    """
}

test "README.md's example prints what it shows" {
  expect output_of("--cycles 7 --backflush 24s --drift 3 --fault 5=contaminant") == """
    cycle      time  gas        valve    C6+     N2    CH4    CO2   C2H6   C3H8    iC4    nC4    iC5    nC5
        1   0:17:36  reference 24.00s  rejected: the valve was mistimed, and has been moved to 19.32s
        2   0:28:06  reference 19.32s    984  24786 896495  10152  49426  10161   2954   3044    982   1016
        3   0:33:36  sample    19.40s    700  14997 920011   7998  39996  10997   2000   2200    600    501
        4   0:39:06  sample    19.40s    699  15000 920010   7998  39999  10996   1999   2200    599    500
        5   0:44:36  sample    19.40s  rejected: 1.52% of the area is unidentified
        6   0:55:06  reference 19.40s    984  24784 896507  10148  49420  10159   2954   3044    982   1018
        7   1:00:36  sample    19.80s    699  15001 920001   8001  40001  11001   1998   2198    601    499
    """
}

test "README.md's example of quality prints what it shows" {
  arguments = "--cycles 6 --drift 0 --change 4=rich --period 30 --limit Wobbe=47.2..52.5"
  expect output_of(arguments) == """
    cycle      time  gas        valve    C6+     N2    CH4    CO2   C2H6   C3H8    iC4    nC4    iC5    nC5     HV     RD  Wobbe
        1   0:17:36  reference 19.20s    984  24785 896511  10149  49418  10159   2953   3044    982   1015
        2   0:23:06  sample    19.32s    699  15001 919989   8002  40006  11000   2000   2200    601    502 39.257 0.6090 50.306
        3   0:28:36  sample    19.32s    699  15000 919994   8001  40006  11002   1999   2199    599    501 39.257 0.6090 50.306
     mean   0:30:00  2 of 2              699  15000 919992   8001  40006  11001   2000   2199    600    502 39.257 0.6090 50.306
        4   0:34:06  sample    19.32s   5997   8997 759979  19999 110007  55003  10001  19007   5002   6008 47.519 0.7642 54.358  off spec: Wobbe high
        5   0:39:36  sample    19.32s   5997   8998 759977  20001 110008  55002  10000  19005   5003   6009 47.519 0.7642 54.358  off spec: Wobbe high
        6   0:45:06  reference 19.32s    984  24786 896498  10151  49427  10159   2952   3044    981   1018
     part   0:45:06  2 of 2             5997   8997 759978  20000 110008  55002  10001  19006   5002   6009 47.519 0.7642 54.358  off spec: Wobbe high
    """
}

test "with no options, twelve cycles follow a drift of 6%" {
  expect output_of("") == """
    cycle      time  gas        valve    C6+     N2    CH4    CO2   C2H6   C3H8    iC4    nC4    iC5    nC5
        1   0:17:36  reference 19.20s    984  24785 896511  10149  49418  10159   2953   3044    982   1015
        2   0:23:06  sample    19.32s    699  15001 919993   8001  40006  11001   2000   2200    599    500
        3   0:28:36  sample    19.32s    699  14999 919995   8003  40008  10999   1999   2198    600    500
        4   0:34:06  sample    19.32s    699  15001 919998   8001  40005  10998   1999   2201    598    500
        5   0:39:36  sample    19.32s    699  14998 920003   7999  40002  11001   1999   2201    598    500
        6   0:45:06  reference 19.32s    984  24785 896508  10149  49422  10159   2950   3044    982   1017
        7   0:50:36  sample    19.84s    699  15000 920003   7999  40001  11001   1999   2200    600    498
        8   0:56:06  sample    19.84s    698  14998 920002   7999  39999  11001   2003   2199    600    501
        9   1:01:36  sample    19.84s    700  14995 920004   7997  39999  11001   2003   2201    600    500
       10   1:07:06  sample    19.84s    699  14998 920005   7999  40000  10999   2001   2198    600    501
       11   1:12:36  reference 19.84s    984  24783 896497  10150  49426  10160   2955   3045    983   1017
       12   1:18:06  sample    20.38s    699  15000 920008   7999  39999  10997   2000   2199    599    500
    """
}

test "every --fault is applied, even two in one cycle" {
  printed = rows("--cycles 4 --drift 0 --fault 1=door --fault 3=spikes --fault 3=leak")
  expect printed.map(row => row.reason is not none) == [true, false, true, false]
  expect printed[2].reason == "the pressure wasn't steady during the run"
}

test "the time that a row moves the valve to is the next row's" {
  printed = rows("--cycles 2 --backflush 24s --drift 0")
  expect printed.map(row => "{row.gas} {row.valve}") == ["reference 24.00s", "reference 19.32s"]
  expect printed[0].reason == "the valve was mistimed, and has been moved to 19.32s"
  expect printed[1].shares.sum() == 1_000_000
}

test "a sample that has drifted too far says so" {
  expect rows("--cycles 2 --drift 6")[1].reason
    == "the peaks have moved too far since the reference run"
}

test "a sample whose pentane is 5% late is rejected, though its methane is within 4%" {
  expect output_of("--cycles 2 --drift 5") == """
    cycle      time  gas        valve    C6+     N2    CH4    CO2   C2H6   C3H8    iC4    nC4    iC5    nC5
        1   0:17:36  reference 19.20s    984  24785 896511  10149  49418  10159   2953   3044    982   1015
        2   0:23:06  sample    19.32s  rejected: the peaks have moved too far since the reference run
    """
}

test "a sample that has drifted too far is followed by reference gas" {
  expect output_of("--cycles 3 --gas rich --drift -9") == """
    cycle      time  gas        valve    C6+     N2    CH4    CO2   C2H6   C3H8    iC4    nC4    iC5    nC5
        1   0:17:36  reference 19.20s    984  24785 896511  10149  49418  10159   2953   3044    982   1015
        2   0:23:06  sample    19.32s  rejected: the peaks have moved too far since the reference run
        3   0:33:36  reference 19.32s  rejected: the valve was mistimed, and has been moved to 17.58s
    """
}

test "gas with no pentane is rejected for its propane's time" {
  expect output_of("--cycles 2 --gas lean --drift 5") == """
    cycle      time  gas        valve    C6+     N2    CH4    CO2   C2H6   C3H8    iC4    nC4    iC5    nC5
        1   0:17:36  reference 19.20s    984  24785 896511  10149  49418  10159   2953   3044    982   1015
        2   0:23:06  sample    19.32s  rejected: the peaks have moved too far since the reference run
    """
}

test "gas with no pentane is published while the peaks that it has are within 4%" {
  expect output_of("--cycles 2 --gas lean --drift 4") == """
    cycle      time  gas        valve    C6+     N2    CH4    CO2   C2H6   C3H8    iC4    nC4    iC5    nC5
        1   0:17:36  reference 19.20s    984  24785 896511  10149  49418  10159   2953   3044    982   1015
        2   0:23:06  sample    19.32s      0   7998 978003   3999   9000   1000      0      0      0      0
    """
}

test "a sample that has drifted by over 2% brings reference gas early" {
  expect output_of("--cycles 5 --drift 12 --samples 9") == """
    cycle      time  gas        valve    C6+     N2    CH4    CO2   C2H6   C3H8    iC4    nC4    iC5    nC5
        1   0:17:36  reference 19.20s    984  24785 896511  10149  49418  10159   2953   3044    982   1015
        2   0:23:06  sample    19.32s    699  14999 919995   8000  40005  10999   2001   2202    599    501
        3   0:28:36  reference 19.32s  rejected: the valve was mistimed, and has been moved to 20.48s
        4   0:39:06  reference 20.48s    984  24783 896506  10147  49421  10159   2953   3046    983   1018
        5   0:44:36  sample    21.06s    699  14999 920002   8001  40002  10998   2000   2200    598    501
    """
}

test "--backflush is rounded down to a tick" {
  expect rows("--cycles 1 --backflush 19.219s")[0].valve == "19.20s"
}

test "the well gives each gas from its cycle on, in whatever order they're named" {
  printed = rows("--cycles 7 --drift 0 --change 7=pipeline --change 3=rich --change 5=lean")
  for (cycle, well) in [(2, Well.pipeline), (3, :rich), (4, :rich), (5, :lean), (7, :pipeline)] {
    expect_close(printed[cycle - 1].shares, well_gas(well), :new_columns)
  }
}

test "a change leaves the reference gas and the noise alone" {
  options = "--cycles 4 --drift 0 --samples 1"
  (steady, rich) = (rows(options), rows("{options} --gas rich"))
  expect rows("{options} --change 1=rich") == rich
  expect rows("{options} --change 3=rich") == steady[..3] + rich[3..]
}

test "--quality adds three figures to the header and to each sample" {
  expect output_of("--cycles 4 --drift 0 --quality --change 4=lean --change 3=rich") == """
    cycle      time  gas        valve    C6+     N2    CH4    CO2   C2H6   C3H8    iC4    nC4    iC5    nC5     HV     RD  Wobbe
        1   0:17:36  reference 19.20s    984  24785 896511  10149  49418  10159   2953   3044    982   1015
        2   0:23:06  sample    19.32s    699  15001 919989   8002  40006  11000   2000   2200    601    502 39.257 0.6090 50.306
        3   0:28:36  sample    19.32s   5997   9000 759967  20002 110011  55002  10001  19008   5003   6009 47.519 0.7642 54.358
        4   0:34:06  sample    19.32s      0   7997 978007   3998   8997   1001      0      0      0      0 37.642 0.5673 49.975
    """
}

test "a sample outside a limit is marked, and a reference row never is" {
  arguments = "--cycles 7 --drift 0 --change 3=rich --change 5=lean --limit Wobbe=50..51.41 --limit HV=37.642.. --limit CO2=..19999 --limit C6+=1.."
  expect output_of(arguments) == """
    cycle      time  gas        valve    C6+     N2    CH4    CO2   C2H6   C3H8    iC4    nC4    iC5    nC5     HV     RD  Wobbe
        1   0:17:36  reference 19.20s    984  24785 896511  10149  49418  10159   2953   3044    982   1015
        2   0:23:06  sample    19.32s    699  15001 919989   8002  40006  11000   2000   2200    601    502 39.257 0.6090 50.306
        3   0:28:36  sample    19.32s   5997   9000 759967  20002 110011  55002  10001  19008   5003   6009 47.519 0.7642 54.358  off spec: CO2 high, Wobbe high
        4   0:34:06  sample    19.32s   5997   8997 759979  19999 110007  55003  10001  19007   5002   6008 47.519 0.7642 54.358  off spec: Wobbe high
        5   0:39:36  sample    19.32s      0   7998 978001   4001   9000   1000      0      0      0      0 37.642 0.5673 49.975  off spec: C6+ low, Wobbe low
        6   0:45:06  reference 19.32s    984  24786 896498  10151  49427  10159   2952   3044    981   1018
        7   0:50:36  sample    19.32s      0   7999 978004   3998   8997   1002      0      0      0      0 37.642 0.5673 49.975  off spec: C6+ low, Wobbe low
    """
}

test "each period's mean follows its rows, and the last is a part" {
  expect output_of("--cycles 12 --period 30 --change 9=rich --fault 4=contaminant") == """
    cycle      time  gas        valve    C6+     N2    CH4    CO2   C2H6   C3H8    iC4    nC4    iC5    nC5
        1   0:17:36  reference 19.20s    984  24785 896511  10149  49418  10159   2953   3044    982   1015
        2   0:23:06  sample    19.32s    699  15001 919993   8001  40006  11001   2000   2200    599    500
        3   0:28:36  sample    19.32s    699  14999 919995   8003  40008  10999   1999   2198    600    500
     mean   0:30:00  2 of 2              699  15000 919994   8002  40007  11000   1999   2199    600    500
        4   0:34:06  sample    19.32s  rejected: 1.52% of the area is unidentified
        5   0:44:36  reference 19.32s    984  24784 896501  10149  49424  10163   2953   3045    981   1016
        6   0:50:06  sample    19.74s    699  15000 920002   8000  40000  10997   1999   2200    601    502
        7   0:55:36  sample    19.74s    698  14997 920014   7996  39998  10997   2000   2200    599    501
     mean   1:00:00  2 of 3              698  14999 920008   7998  39999  10997   1999   2200    600    502
        8   1:01:06  sample    19.74s    699  15000 920003   8001  40001  10995   2001   2200    600    500
        9   1:06:36  sample    19.74s   6000   8999 760006  20002 110000  54980   9998  19000   5003   6012
       10   1:12:06  reference 19.74s    984  24786 896501  10150  49422  10158   2954   3044    984   1017
       11   1:17:36  sample    20.26s   5997   8999 759997  20000 110002  55009   9995  19003   4998   6000
       12   1:23:06  sample    20.26s   5998   9000 759999  19999 110001  55004   9995  19006   4998   6000
     part   1:23:06  4 of 4             4673  10500 800001  17000  92501  43997   7998  14802   3900   4628
    """
}

test "an empty period gets a line, and a row at a period's end is in it" {
  expect output_of("--cycles 5 --drift 0 --fault 2=door --period 10 --quality") == """
    cycle      time  gas        valve    C6+     N2    CH4    CO2   C2H6   C3H8    iC4    nC4    iC5    nC5     HV     RD  Wobbe
     mean   0:10:00  0 of 0            no samples
        1   0:17:36  reference 19.20s    984  24785 896511  10149  49418  10159   2953   3044    982   1015
     mean   0:20:00  0 of 0            no samples
        2   0:23:06  sample    19.32s  rejected: the temperature wasn't steady during the run
     mean   0:30:00  0 of 1            no samples
        3   0:39:00  reference 19.32s    984  24785 896501  10150  49421  10161   2952   3047    982   1017
     mean   0:40:00  0 of 0            no samples
        4   0:44:30  sample    19.32s    699  14999 920012   7998  39999  11000   1997   2197    600    499 39.256 0.6089 50.306
        5   0:50:00  sample    19.32s    700  14998 920008   8000  40001  10997   1999   2197    599    501 39.257 0.6090 50.306
     mean   0:50:00  2 of 2              699  14999 920010   7999  40000  10998   1998   2197    600    500 39.256 0.6089 50.306
    """
}

test "a mean is judged by its own figures" {
  arguments = "--cycles 7 --drift 0 --fault 2=door --period 25 --change 5=rich --limit Wobbe=47.2..52.5 --limit RD=..0.7"
  expect output_of(arguments) == """
    cycle      time  gas        valve    C6+     N2    CH4    CO2   C2H6   C3H8    iC4    nC4    iC5    nC5     HV     RD  Wobbe
        1   0:17:36  reference 19.20s    984  24785 896511  10149  49418  10159   2953   3044    982   1015
        2   0:23:06  sample    19.32s  rejected: the temperature wasn't steady during the run
     mean   0:25:00  0 of 1            no samples
        3   0:39:00  reference 19.32s    984  24785 896501  10150  49421  10161   2952   3047    982   1017
        4   0:44:30  sample    19.32s    699  14999 920012   7998  39999  11000   1997   2197    600    499 39.256 0.6089 50.306
        5   0:50:00  sample    19.32s   5999   9000 760006  20001 110006  54993  10001  18989   5004   6001 47.516 0.7642 54.356  off spec: RD high, Wobbe high
     mean   0:50:00  2 of 2             3349  11999 840009  14000  75002  32997   5999  10593   2802   3250 43.381 0.6865 52.359
        6   0:55:30  sample    19.32s   5999   9001 760001  20001 110003  54995  10002  18992   5003   6003 47.517 0.7642 54.357  off spec: RD high, Wobbe high
        7   1:01:00  sample    19.32s   5998   9000 760006  20000 110007  54994  10000  18989   5004   6002 47.516 0.7642 54.356  off spec: RD high, Wobbe high
     part   1:01:00  2 of 2             5998   9001 760003  20001 110005  54994  10001  18991   5003   6003 47.516 0.7642 54.356  off spec: RD high, Wobbe high
    """
}

test "a part counts rejections of either gas, and samples that are off spec" {
  arguments = "--cycles 8 --gas lean --backflush 24s --fault 6=valve --period 1440 --limit HV=38.."
  expect output_of(arguments) == """
    cycle      time  gas        valve    C6+     N2    CH4    CO2   C2H6   C3H8    iC4    nC4    iC5    nC5     HV     RD  Wobbe
        1   0:17:36  reference 24.00s  rejected: the valve was mistimed, and has been moved to 19.32s
        2   0:28:06  reference 19.32s    984  24787 896492  10152  49426  10160   2953   3044    984   1018
        3   0:33:36  sample    19.48s      0   7998 978006   3999   8997   1000      0      0      0      0 37.642 0.5673 49.975  off spec: HV low
        4   0:39:06  sample    19.48s      0   7998 978008   3998   8997    999      0      0      0      0 37.642 0.5673 49.975  off spec: HV low
        5   0:44:36  sample    19.48s      0   7997 978006   3998   9000    999      0      0      0      0 37.642 0.5673 49.975  off spec: HV low
        6   0:50:06  sample    19.48s  rejected: the backflush valve was out of position
        7   1:00:36  reference 19.48s  rejected: the valve was mistimed, and has been moved to 20.30s
        8   1:11:06  reference 20.30s    983  24784 896506  10150  49422  10159   2953   3044    982   1017
     part   1:11:06  3 of 6                0   7997 978007   3998   8998   1000      0      0      0      0 37.642 0.5673 49.975  off spec: HV low
    """
}

test "a last period that's one second short is a part" {
  expect output_of("--cycles 3 --drift 0 --fault 2=heater --period 68") == """
    cycle      time  gas        valve    C6+     N2    CH4    CO2   C2H6   C3H8    iC4    nC4    iC5    nC5
        1   0:17:36  reference 19.20s    984  24785 896511  10149  49418  10159   2953   3044    982   1015
        2   0:47:36  sample    19.32s  rejected: the temperature didn't settle, so nothing was injected
        3   1:07:59  reference 19.32s    985  24784 896504  10148  49423  10157   2954   3046    982   1017
     part   1:07:59  0 of 1            no samples
    """
}

test "if --period or --cycles is repeated, the last one counts" {
  expect output_of("--cycles 2 --drift 0 --period 5 --period 20 --cycles 3") == """
    cycle      time  gas        valve    C6+     N2    CH4    CO2   C2H6   C3H8    iC4    nC4    iC5    nC5
        1   0:17:36  reference 19.20s    984  24785 896511  10149  49418  10159   2953   3044    982   1015
     mean   0:20:00  0 of 0            no samples
        2   0:23:06  sample    19.32s    699  15001 919989   8002  40006  11000   2000   2200    601    502
        3   0:28:36  sample    19.32s    699  15000 919994   8001  40006  11002   1999   2199    599    501
     part   0:28:36  2 of 2              699  15000 919992   8001  40006  11001   2000   2199    600    502
    """
}

test "a held valve keeps its time, and the samples are still measured" {
  expect output_of("--hold --cycles 7 --drift 2") == """
    cycle      time  gas        valve    C6+     N2    CH4    CO2   C2H6   C3H8    iC4    nC4    iC5    nC5
        1   0:17:36  reference 19.20s    984  24785 896511  10149  49418  10159   2953   3044    982   1015
        2   0:23:06  sample    19.20s    699  15001 919990   8002  40008  11001   1999   2198    601    501
        3   0:28:36  sample    19.20s    699  14999 919991   8002  40009  11000   1998   2201    599    502
        4   0:34:06  sample    19.20s    699  14999 920001   8000  40006  10999   1999   2200    598    499
        5   0:39:36  sample    19.20s    699  14999 919999   8000  40001  11002   1999   2200    600    501
        6   0:45:06  reference 19.20s    984  24784 896499  10151  49426  10160   2953   3044    982   1017
        7   0:50:36  sample    19.20s    701  15000 920003   7998  39998  11001   2000   2199    599    501
    """
}

test "a held valve that the columns have left says where it should switch" {
  expect output_of("--hold --cycles 5 --samples 1 --gas rich --drift -4 --backflush 19.41s") == """
    cycle      time  gas        valve    C6+     N2    CH4    CO2   C2H6   C3H8    iC4    nC4    iC5    nC5
        1   0:17:36  reference 19.40s    984  24785 896511  10149  49418  10159   2953   3044    982   1015
        2   0:23:06  sample    19.40s   5998   9000 759976  20001 110010  55000   9998  19004   5004   6009
        3   0:28:36  reference 19.40s    984  24782 896510  10148  49423  10160   2952   3043    981   1017
        4   0:34:06  sample    19.40s   6001   9000 759981  20003 110000  54997  10001  19007   5008   6002
        5   0:39:36  reference 19.40s  rejected: the valve is mistimed, and should switch at 18.56s
    """
}

test "publishing starts again when the columns drift to a held valve's time" {
  expect output_of("--hold --cycles 6 --backflush 21s --drift 10 --gas lean") == """
    cycle      time  gas        valve    C6+     N2    CH4    CO2   C2H6   C3H8    iC4    nC4    iC5    nC5
        1   0:17:36  reference 21.00s  rejected: the valve is mistimed, and should switch at 19.32s
        2   0:28:06  reference 21.00s  rejected: the valve is mistimed, and should switch at 19.70s
        3   0:38:36  reference 21.00s  rejected: the valve is mistimed, and should switch at 20.08s
        4   0:49:06  reference 21.00s    984  24784 896504  10150  49425  10159   2951   3044    982   1017
        5   0:54:36  sample    21.00s      0   7998 978008   3997   8996   1001      0      0      0      0
        6   1:00:06  sample    21.00s      0   7999 978002   3999   9000   1000      0      0      0      0
    """
}

test "a mistimed held valve is an ordinary rejection, which a period counts" {
  expect output_of("--hold --cycles 5 --backflush 16s --drift 0 --period 120") == """
    cycle      time  gas        valve    C6+     N2    CH4    CO2   C2H6   C3H8    iC4    nC4    iC5    nC5
        1   0:17:36  reference 16.00s  rejected: the valve is mistimed, and should switch at 19.32s
        2   0:28:06  reference 16.00s  rejected: the valve is mistimed, and should switch at 19.32s
        3   0:38:36  reference 16.00s  rejected: the valve is mistimed, and should switch at 19.32s
        4   0:49:06  reference 16.00s  rejected: the valve is mistimed, and should switch at 19.32s
        5   0:59:36  reference 16.00s  rejected: the valve is mistimed, and should switch at 19.32s
     part   0:59:36  0 of 5            no samples
    """
}

test "faults are rejected as ever with a held valve" {
  arguments = "--cycles 6 --drift 0 --backflush 19s --fault 1=valve --fault 4=contaminant --hold"
  expect output_of(arguments) == """
    cycle      time  gas        valve    C6+     N2    CH4    CO2   C2H6   C3H8    iC4    nC4    iC5    nC5
        1   0:17:36  reference 19.00s  rejected: the backflush valve was out of position
        2   0:28:06  reference 19.00s    984  24786 896494  10151  49427  10159   2954   3046    982   1017
        3   0:33:36  sample    19.00s    698  14998 920010   7999  39998  10999   2001   2200    598    499
        4   0:39:06  sample    19.00s  rejected: 1.52% of the area is unidentified
        5   0:49:36  reference 19.00s    984  24783 896501  10150  49426  10159   2954   3043    983   1017
        6   0:55:06  sample    19.00s    698  15001 920007   8000  39999  11000   1998   2199    598    500
    """
}

test "too many peaks, and a time that's out of range, come ahead of a mistimed held valve" {
  expect output_of("--hold --cycles 2 --drift -40 --fault 1=spikes") == """
    cycle      time  gas        valve    C6+     N2    CH4    CO2   C2H6   C3H8    iC4    nC4    iC5    nC5
        1   0:17:36  reference 19.20s  rejected: the detector gave more than 32 peaks
        2   0:28:06  reference 19.20s  rejected: the valve would have to switch at 11.58s, out of its range
    """
}

test "--hold works with changes, limits and periods" {
  arguments = "--hold --cycles 8 --drift 1 --samples 6 --period 30 --change 6=rich --limit C6+=..1000 --limit CH4=850000.. --limit C2H6=..100000 --limit RD=..0.7 --limit Wobbe=47.2..52.5"
  expect output_of(arguments) == """
    cycle      time  gas        valve    C6+     N2    CH4    CO2   C2H6   C3H8    iC4    nC4    iC5    nC5     HV     RD  Wobbe
        1   0:17:36  reference 19.20s    984  24785 896511  10149  49418  10159   2953   3044    982   1015
        2   0:23:06  sample    19.20s    698  15001 919990   8002  40007  11000   2000   2200    601    501 39.257 0.6090 50.306
        3   0:28:36  sample    19.20s    699  15000 919992   8003  40007  11001   1998   2201    598    501 39.257 0.6090 50.306
     mean   0:30:00  2 of 2              698  15001 919991   8002  40007  11001   1999   2200    600    501 39.257 0.6090 50.306
        4   0:34:06  sample    19.20s    699  14998 919998   7999  40004  11002   1999   2201    600    500 39.257 0.6090 50.307
        5   0:39:36  sample    19.20s    700  14999 920000   7999  40002  11000   1999   2199    601    501 39.257 0.6090 50.307
        6   0:45:06  sample    19.20s   5996   8998 759979  20000 110009  55000   9999  19006   5003   6010 47.519 0.7642 54.358  off spec: C6+ high, CH4 low, C2H6 high, RD high, Wobbe high
        7   0:50:36  sample    19.20s   5997   9001 759974  20002 110008  55001  10000  19004   5004   6009 47.518 0.7642 54.357  off spec: C6+ high, CH4 low, C2H6 high, RD high, Wobbe high
        8   0:56:06  reference 19.20s    984  24785 896502  10151  49424  10159   2952   3043    983   1017
     part   0:56:06  4 of 4             3348  11999 839987  14000  75006  33001   5999  10603   2802   3255 43.382 0.6865 52.360  off spec: C6+ high, CH4 low
    """
}

test "a sample whose pentane a held valve would cut into is rejected, unless it has none" {
  options = "--hold --backflush 18.58s --drift 4 --cycles 3"
  rich = rows("{options} --gas rich")
  expect rich[1].shares.sum() == 1_000_000
  expect rich[2].gas == "sample" and rich[2].valve == "18.58s"
  expect rich[2].reason == "the peaks have moved too far for the held valve"
  expect rows("{options} --gas lean")[2].shares.sum() == 1_000_000
}

test "a held valve's rejection of a sample is followed by the time to reset it to" {
  expect output_of("--hold --cycles 4 --gas rich --backflush 18.56s --drift 4") == """
    cycle      time  gas        valve    C6+     N2    CH4    CO2   C2H6   C3H8    iC4    nC4    iC5    nC5
        1   0:17:36  reference 18.56s    984  24785 896511  10149  49418  10159   2953   3044    982   1015
        2   0:23:06  sample    18.56s   5998   9001 759984  20000 110007  55000   9998  19003   5003   6006
        3   0:28:36  sample    18.56s  rejected: the peaks have moved too far for the held valve
        4   0:39:06  reference 18.56s  rejected: the valve is mistimed, and should switch at 20.08s
    """
}

test "a run that ends during pentane's tail is rejected" {
  expect output_of("--hold --cycles 2 --drift 36 --backflush 26.2s") == """
    cycle      time  gas        valve    C6+     N2    CH4    CO2   C2H6   C3H8    iC4    nC4    iC5    nC5
        1   0:17:36  reference 26.20s  rejected: the valve is mistimed, and should switch at 19.32s
        2   0:28:06  reference 26.20s  rejected: a peak was still arriving when the run ended
    """
}

type BackflushMs = Int where 12_000 <= it <= 28_000
type EarlyCycle = Int where 1 <= it <= 4

test "with any options, each cycle prints a true composition or a reason" (
  well: Well,
  drift: DriftPercent,
  backflush_ms: BackflushMs,
  seed: Int,
  fault: (EarlyCycle, Fault)?,
) {
  set_time_limit(120s)
  var arguments =
    "--cycles 4 --gas {well.name} --drift {drift} --backflush {backflush_ms}ms --seed {seed}"
  if fault is some((cycle, kind)) { arguments.add(" --fault {cycle}={kind.name}") }
  holds_valve = each(false, true)
  if holds_valve { arguments.add(" --hold") }
  printed = rows(arguments)
  expect printed.map(row => row.number) == [1, 2, 3, 4]
  if holds_valve {
    held = "{backflush_ms / 1000}.{(backflush_ms % 1000 / 20 * 2).zero_pad(2)}s"
    expect printed.all(row => row.valve == held)
    expect not printed.any(row => row.reason is some(reason) and reason.contains("has been moved"))
  }

  for row in printed {
    if row.reason is some(reason) {
      expect reason.words().count() >= 5
      continue
    }

    expect row.shares.size == 10 and row.shares.sum() == 1_000_000
    if row.gas == "sample" { expect_close(row.shares, well_gas(well), :any_columns) }
  }
}

fn check_against_model(arguments: Str, request: Request) {
  plain = output_of(arguments).lines().map(line => "{line}")
  expect output_of(arguments + request.arguments()) == request.rework(plain).join("\n")
}

type ColumnAt = Int where 0 <= it < 13
type ShortPeriod = Int where 1 <= it <= 70
type EndsGiven = low | high | both

test "with any limits and period, the cycles stay the same and the rest is the model's" (
  gases: (Well, Well),
  change_at: EarlyCycle,
  fault: (EarlyCycle, Fault)?,
  seed: Int,
  quality: Bool,
  drawn: [(ColumnAt, EndsGiven, Well)],
  minutes: ShortPeriod?,
) {
  set_time_limit(120s)
  var arguments =
    "--cycles 5 --drift 1 --seed {seed} --gas {gases.0.name} --change {change_at}={gases.1.name}"
  if fault is some((cycle, kind)) { arguments.add(" --fault {cycle}={kind.name}") }

  // Each end is a well's true figure, so the noise puts its samples at it, and just to each side.
  var ends = Map<Text, Ends>()
  for (at, given, well) in drawn {
    figure = model.printed_figures(well_gas(well).shares)[at]
    ends[model.headings[at]] = Ends {
      low: if given is :high { "" } else { figure },
      high: if given is :low { "" } else { figure },
    }
  }

  check_against_model(arguments, Request { quality, limits: ends, minutes })
}

test "the shortest and longest periods, and those that a row ends, are the model's" {
  set_time_limit(120s)

  // The fifth row is at 0:50:00, which may be the last.
  (cycles, minutes) = (each(5, 6), each(1, 49, 50, 44_640))
  request = Request { quality: false, limits: Map(), minutes }
  check_against_model("--cycles {cycles} --drift 0 --fault 2=door", request)
}

test "a seed repeats its noise" {
  expect rows("--cycles 1 --seed 5") == rows("--cycles 1 --seed 5")
  expect rows("--cycles 1 --seed 5") != rows("--cycles 1 --seed -5")
}

test "an option out of range is refused before anything runs" {
  option = each(
    "--cycles 0",
    "--samples 0",
    "--drift 41",
    "--drift -41",
    "--backflush 11.9s",
    "--backflush 29s",
    "--gas air",
    "--fault 0=door",
    "--fault 13=door",
    "--fault 1=flood",
    "--change 0=rich",
    "--change 13=rich",
    "--change 3=air",
    "--change 3",
    "--change 3=rich --change 3=lean",
    "--change 3=rich --change 5=lean --change 3=rich",
    "--limit Wobbe=52..47.2",
    "--limit wobbe=47..52",
    "--limit HV=..",
    "--limit HV=-1..",
    "--limit CO2=..1.5",
    "--limit HV=38.. --limit HV=..42",
    "--quality=yes",
    "--hold=yes",
    "--hold yes",
    "--period 0",
    "--period 44641",
    "--period 1.5",
  )

  result = result_of(option)
  expect result.exit_code == 2
    and result.stdout == ""
    and result.stderr.contains(option.cut(' ').0.cut('=').0)
}

test "a stray word is blamed on the --hold, --quality, --limit, --period or --change before it" {
  option = each(
    "--hold yes",
    "--quality yes",
    "--limit HV 38..42",
    "--limit=HV=38 42",
    "--period 5 minutes",
    "--change 3 rich",
  )
  name = option.cut(' ').0.cut('=').0
  arguments = each("{option}", "--change 1=lean --quality {option} --period 9")
  expect result_of(arguments) == CommandResult {
    exit_code: 2,
    stderr: "gas-analyzer: {name} is followed by a word too many (see --help)\n",
  }
}

test "any other stray word is refused as an operand" {
  arguments = each("--cycles 3 4", "--quality --period 9 --cycles 3 4", "--fault 3 door")
  expect result_of(arguments) == CommandResult {
    exit_code: 2,
    stderr: "gas-analyzer: it doesn't take any operands (see --help)\n",
  }
}

test "a reader that goes away ends the tool with 141" {
  scenarios.run(main, autostart: false, () => {
    process = start_command("--cycles 1")
    process.close_output()
    expect process.wait_for_exit(1m) == 141
  })
}
