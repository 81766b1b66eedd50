// What the command prints as the columns drift, and the valve is moved to follow them.
import server/scenarios
import ../main { output_of, rows }

with scenarios

test "the time that a row moves the valve to is the next row's" {
  printed = rows("--cycles 2 --backflush 24s --drift 0")
  expect printed.map(row => "{row.gas} {row.valve}") == ["reference 24.00s", "reference 19.32s"]
  expect printed[0].reason == "the valve was mistimed, and has been moved to 19.32s"
  expect printed[1].shares.sum() == 1_000_000
}

test "a sample that has drifted by over 2% brings reference gas early" {
  expect output_of("--cycles 5 --drift 12 --samples 9") == """
    cycle      time  gas        valve    C6+     N2    CH4    CO2   C2H6   C3H8    iC4    nC4    iC5    nC5
        1   0:17:36  reference 19.20s    984  24785 896511  10149  49418  10159   2953   3044    982   1015
        2   0:23:06  sample    19.32s    699  14999 919995   8000  40005  10999   2001   2202    599    501
        3   0:28:36  reference 19.32s  rejected: the valve was mistimed, and has been moved to 20.48s
        4   0:39:06  reference 20.48s    984  24783 896506  10147  49421  10159   2953   3046    983   1018
        5   0:44:36  sample    21.06s    699  14999 920002   8001  40002  10998   2000   2200    598    501
    """
}

test "a sample that has drifted too far says so" {
  expect rows("--cycles 2 --drift 6")[1].reason
    == "the peaks have moved too far since the reference run"
}

test "a sample that has drifted too far is followed by reference gas" {
  expect output_of("--cycles 3 --gas rich --drift -9") == """
    cycle      time  gas        valve    C6+     N2    CH4    CO2   C2H6   C3H8    iC4    nC4    iC5    nC5
        1   0:17:36  reference 19.20s    984  24785 896511  10149  49418  10159   2953   3044    982   1015
        2   0:23:06  sample    19.32s  rejected: the peaks have moved too far since the reference run
        3   0:33:36  reference 19.32s  rejected: the valve was mistimed, and has been moved to 17.58s
    """
}

test "a sample whose pentane is 5% late is rejected, though its methane is within 4%" {
  expect output_of("--cycles 2 --drift 5") == """
    cycle      time  gas        valve    C6+     N2    CH4    CO2   C2H6   C3H8    iC4    nC4    iC5    nC5
        1   0:17:36  reference 19.20s    984  24785 896511  10149  49418  10159   2953   3044    982   1015
        2   0:23:06  sample    19.32s  rejected: the peaks have moved too far since the reference run
    """
}

test "gas with no pentane is rejected for its propane's time" {
  expect output_of("--cycles 2 --gas lean --drift 5") == """
    cycle      time  gas        valve    C6+     N2    CH4    CO2   C2H6   C3H8    iC4    nC4    iC5    nC5
        1   0:17:36  reference 19.20s    984  24785 896511  10149  49418  10159   2953   3044    982   1015
        2   0:23:06  sample    19.32s  rejected: the peaks have moved too far since the reference run
    """
}

test "gas with no pentane is published while the peaks that it has are within 4%" {
  expect output_of("--cycles 2 --gas lean --drift 4") == """
    cycle      time  gas        valve    C6+     N2    CH4    CO2   C2H6   C3H8    iC4    nC4    iC5    nC5
        1   0:17:36  reference 19.20s    984  24785 896511  10149  49418  10159   2953   3044    982   1015
        2   0:23:06  sample    19.32s      0   7998 978003   3999   9000   1000      0      0      0      0
    """
}
