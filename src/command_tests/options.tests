// How the command reads its options, and what it says of wrong ones.
import server/scenarios { CommandResult }
import ../accuracy { expect_close }
import ../main { output_of, result_of, rows }
import ../wells { Well, well_gas }

with scenarios

test "with no options, twelve cycles follow a drift of 6%" {
  expect output_of("") == """
    cycle      time  gas        valve    C6+     N2    CH4    CO2   C2H6   C3H8    iC4    nC4    iC5    nC5
        1   0:17:36  reference 19.20s    984  24785 896511  10149  49418  10159   2953   3044    982   1015
        2   0:23:06  sample    19.32s    699  15001 919993   8001  40006  11001   2000   2200    599    500
        3   0:28:36  sample    19.32s    699  14999 919995   8003  40008  10999   1999   2198    600    500
        4   0:34:06  sample    19.32s    699  15001 919998   8001  40005  10998   1999   2201    598    500
        5   0:39:36  sample    19.32s    699  14998 920003   7999  40002  11001   1999   2201    598    500
        6   0:45:06  reference 19.32s    984  24785 896508  10149  49422  10159   2950   3044    982   1017
        7   0:50:36  sample    19.84s    699  15000 920003   7999  40001  11001   1999   2200    600    498
        8   0:56:06  sample    19.84s    698  14998 920002   7999  39999  11001   2003   2199    600    501
        9   1:01:36  sample    19.84s    700  14995 920004   7997  39999  11001   2003   2201    600    500
       10   1:07:06  sample    19.84s    699  14998 920005   7999  40000  10999   2001   2198    600    501
       11   1:12:36  reference 19.84s    984  24783 896497  10150  49426  10160   2955   3045    983   1017
       12   1:18:06  sample    20.38s    699  15000 920008   7999  39999  10997   2000   2199    599    500
    """
}

test "the options set the valve, the drift and the schedule" {
  printed = rows("--cycles 5 --backflush 15s --drift -4 --samples 1")
  expect printed.map(row => "{row.gas} {row.valve}") == [
    "reference 15.00s", "reference 19.34s", "sample 19.12s", "reference 19.12s", "sample 18.74s",
  ]
}

test "--backflush is rounded down to a tick" {
  expect rows("--cycles 1 --backflush 19.219s")[0].valve == "19.20s"
}

test "a seed repeats its noise" {
  expect rows("--cycles 1 --seed 5") == rows("--cycles 1 --seed 5")
  expect rows("--cycles 1 --seed 5") != rows("--cycles 1 --seed -5")
}

test "each gas is printed as it really is, in shares that sum to a million" {
  well = each(Well.all)
  printed = rows("--cycles 3 --drift 1 --gas {well.name}")
  expect printed.size == 3 and printed.all(row => row.shares.sum() == 1_000_000)
  expect_close(printed[2].shares, well_gas(well), :new_columns)
}

test "the well gives each gas from its cycle on, in whatever order they're named" {
  printed = rows("--cycles 7 --drift 0 --change 7=pipeline --change 3=rich --change 5=lean")
  for (cycle, well) in [(2, Well.pipeline), (3, :rich), (4, :rich), (5, :lean), (7, :pipeline)] {
    expect_close(printed[cycle - 1].shares, well_gas(well), :new_columns)
  }
}

test "a change leaves the reference gas and the noise alone" {
  options = "--cycles 4 --drift 0 --samples 1"
  (steady, rich) = (rows(options), rows("{options} --gas rich"))
  expect rows("{options} --change 1=rich") == rich
  expect rows("{options} --change 3=rich") == steady[..3] + rich[3..]
}

test "if --period or --cycles is repeated, the last one counts" {
  expect output_of("--cycles 2 --drift 0 --period 5 --period 20 --cycles 3") == """
    cycle      time  gas        valve    C6+     N2    CH4    CO2   C2H6   C3H8    iC4    nC4    iC5    nC5
        1   0:17:36  reference 19.20s    984  24785 896511  10149  49418  10159   2953   3044    982   1015
     mean   0:20:00  0 of 0            no samples
        2   0:23:06  sample    19.32s    699  15001 919989   8002  40006  11000   2000   2200    601    502
        3   0:28:36  sample    19.32s    699  15000 919994   8001  40006  11002   1999   2199    599    501
     part   0:28:36  2 of 2              699  15000 919992   8001  40006  11001   2000   2199    600    502
    """
}

test "an option out of range is refused before anything runs" {
  option = each(
    "--cycles 0",
    "--samples 0",
    "--drift 41",
    "--drift -41",
    "--backflush 11.9s",
    "--backflush 29s",
    "--gas air",
    "--fault 0=door",
    "--fault 13=door",
    "--fault 1=flood",
    "--change 0=rich",
    "--change 13=rich",
    "--change 3=air",
    "--change 3",
    "--change 3=rich --change 3=lean",
    "--change 3=rich --change 5=lean --change 3=rich",
    "--limit Wobbe=52..47.2",
    "--limit wobbe=47..52",
    "--limit HV=..",
    "--limit HV=-1..",
    "--limit CO2=..1.5",
    "--limit HV=38.. --limit HV=..42",
    "--quality=yes",
    "--hold=yes",
    "--hold yes",
    "--period 0",
    "--period 44641",
    "--period 1.5",
  )

  result = result_of(option)
  expect result.exit_code == 2
    and result.stdout == ""
    and result.stderr.contains(option.cut(' ').0.cut('=').0)
}

test "a stray word is blamed on the --hold, --quality, --limit, --period or --change before it" {
  option = each(
    "--hold yes",
    "--quality yes",
    "--limit HV 38..42",
    "--limit=HV=38 42",
    "--period 5 minutes",
    "--change 3 rich",
  )
  name = option.cut(' ').0.cut('=').0
  arguments = each("{option}", "--change 1=lean --quality {option} --period 9")
  expect result_of(arguments) == CommandResult {
    exit_code: 2,
    stderr: "gas-analyzer: {name} is followed by a word too many (see --help)\n",
  }
}

test "any other stray word is refused as an operand" {
  arguments = each("--cycles 3 4", "--quality --period 9 --cycles 3 4", "--fault 3 door")
  expect result_of(arguments) == CommandResult {
    exit_code: 2,
    stderr: "gas-analyzer: it doesn't take any operands (see --help)\n",
  }
}
