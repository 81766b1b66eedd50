// What the command prints for each --fault.
import server/scenarios
import ../main { output_of, rows }
import ../simulator { Fault }

with scenarios

table Explained | fault: Fault | reason: Str {
  heater        | :heater      | "the temperature didn't settle, so nothing was injected"
  carrier       | :carrier     | "the pressure didn't settle, so nothing was injected"
  door          | :door        | "the temperature wasn't steady during the run"
  leak          | :leak        | "the pressure wasn't steady during the run"
  contaminant   | :contaminant | "% of the area is unidentified"
  blockage      | :blockage    | "% of a full loop"
  spikes        | :spikes      | "the detector gave more than 32 peaks"
  valve         | :valve       | "the backflush valve was out of position"
}

test "a fault in either gas rejects its cycle with the reason, and only that cycle" {
  (case, cycle) = (each(Explained.all), each(1, 2))
  printed = rows("--cycles 4 --drift 0 --fault {cycle}={case.fault.name}")
  expect printed[cycle - 1].reason is some(reason) and reason.ends_with(case.reason)
  expect printed[cycle].gas == "reference" and printed[cycle + 1].gas == "sample"
  expect printed.count(row => row.reason is not none) == 1
}

test "every --fault is applied, even two in one cycle" {
  printed = rows("--cycles 4 --drift 0 --fault 1=door --fault 3=spikes --fault 3=leak")
  expect printed.map(row => row.reason is not none) == [true, false, true, false]
  expect printed[2].reason == "the pressure wasn't steady during the run"
}

test "a wait gives up after half an hour, and a blocked loop says how full it was" {
  arguments = "--cycles 4 --drift 0 --fault 1=carrier --fault 3=blockage --fault 4=leak"
  expect output_of(arguments) == """
    cycle      time  gas        valve    C6+     N2    CH4    CO2   C2H6   C3H8    iC4    nC4    iC5    nC5
        1   0:30:00  reference 19.20s  rejected: the pressure didn't settle, so nothing was injected
        2   0:41:12  reference 19.20s    984  24785 896500  10150  49424  10161   2954   3043    982   1017
        3   0:46:42  sample    19.32s  rejected: the peaks add up to 40.06% of a full loop
        4   0:57:12  reference 19.32s  rejected: the pressure wasn't steady during the run
    """
}

test "a sample whose valve stuck is rejected, and doesn't pass for leaner gas" {
  expect output_of("--cycles 3 --gas rich --drift 0 --fault 3=valve") == """
    cycle      time  gas        valve    C6+     N2    CH4    CO2   C2H6   C3H8    iC4    nC4    iC5    nC5
        1   0:17:36  reference 19.20s    984  24785 896511  10149  49418  10159   2953   3044    982   1015
        2   0:23:06  sample    19.32s   5996   9001 759972  20002 110012  54999  10001  19006   5002   6009
        3   0:28:36  sample    19.32s  rejected: the backflush valve was out of position
    """
}

test "after a stuck valve, the columns are cleared and reference gas comes next" {
  expect output_of("--cycles 4 --gas rich --drift 2 --fault 2=valve") == """
    cycle      time  gas        valve    C6+     N2    CH4    CO2   C2H6   C3H8    iC4    nC4    iC5    nC5
        1   0:17:36  reference 19.20s    984  24785 896511  10149  49418  10159   2953   3044    982   1015
        2   0:23:06  sample    19.32s  rejected: the backflush valve was out of position
        3   0:33:36  reference 19.32s    984  24784 896505  10149  49423  10159   2953   3043    983   1017
        4   0:39:06  sample    19.58s   5997   8999 760000  20000 110000  54997  10003  19006   4999   5999
    """
}

test "a reference run whose valve stuck doesn't move the valve's time" {
  expect output_of("--cycles 4 --backflush 24s --drift 0 --fault 1=valve") == """
    cycle      time  gas        valve    C6+     N2    CH4    CO2   C2H6   C3H8    iC4    nC4    iC5    nC5
        1   0:17:36  reference 24.00s  rejected: the backflush valve was out of position
        2   0:28:06  reference 24.00s  rejected: the valve was mistimed, and has been moved to 19.32s
        3   0:38:36  reference 19.32s    984  24785 896501  10152  49427  10158   2952   3043    982   1016
        4   0:44:06  sample    19.32s    699  14997 920011   7996  39998  11001   1999   2199    600    500
    """
}

test "a stuck valve rejects gas with no hexane, and can come with other faults" {
  arguments = "--cycles 3 --gas lean --drift 0 --fault 2=spikes --fault 2=valve --fault 3=valve --fault 3=door"
  expect output_of(arguments) == """
    cycle      time  gas        valve    C6+     N2    CH4    CO2   C2H6   C3H8    iC4    nC4    iC5    nC5
        1   0:17:36  reference 19.20s    984  24785 896511  10149  49418  10159   2953   3044    982   1015
        2   0:23:06  sample    19.32s  rejected: the backflush valve was out of position
        3   0:33:36  reference 19.32s  rejected: the temperature wasn't steady during the run
    """
}

test "interference rejects its cycle, even if it leaves no more than 32 peaks" {
  arguments = "--cycles 20 --gas rich --drift -3 --samples 20 --seed 2158271 --fault 20=spikes"
  expect output_of(arguments) == """
    cycle      time  gas        valve    C6+     N2    CH4    CO2   C2H6   C3H8    iC4    nC4    iC5    nC5
        1   0:17:37  reference 19.20s    985  24787 896508  10150  49420  10155   2954   3044    981   1016
        2   0:23:07  sample    19.32s   5994   8998 759975  19997 110003  55019   9999  19001   5006   6008
        3   0:28:37  sample    19.32s   5995   8999 759968  19997 110005  55020   9998  18999   5009   6010
        4   0:34:07  sample    19.32s   5994   8999 759963  19997 110005  55021  10001  19005   5006   6009
        5   0:39:37  sample    19.32s   5994   8998 759965  19997 110005  55017  10002  19005   5008   6009
        6   0:45:07  sample    19.32s   5994   8998 759974  19996 110003  55017   9999  19002   5008   6009
        7   0:50:37  sample    19.32s   5996   8997 759974  19995 110001  55019  10000  19003   5007   6008
        8   0:56:07  sample    19.32s   5995   8998 759974  19995 110003  55018   9999  19001   5008   6009
        9   1:01:37  sample    19.32s   5995   9000 759970  19998 110004  55017   9998  19002   5007   6009
       10   1:07:07  sample    19.32s   5996   8999 759968  19997 110006  55017  10000  19002   5006   6009
       11   1:12:37  sample    19.32s   5995   8998 759969  19997 110004  55020   9999  19002   5007   6009
       12   1:18:07  sample    19.32s   5995   8999 759967  19998 110004  55020   9999  19002   5007   6009
       13   1:23:37  sample    19.32s   5995   8999 759965  19996 110005  55021   9998  19002   5009   6010
       14   1:29:07  sample    19.32s   5996   8997 759967  19997 110004  55021  10000  19002   5007   6009
       15   1:34:37  sample    19.32s   5994   9001 759967  19997 110002  55021  10000  19001   5008   6009
       16   1:40:07  sample    19.32s   5995   8997 759971  19996 110002  55020  10001  19003   5007   6008
       17   1:45:37  sample    19.32s   5995   8999 759965  19998 110005  55020   9999  19000   5009   6010
       18   1:51:07  reference 19.32s    984  24785 896503  10149  49424  10160   2952   3044    982   1017
       19   1:56:37  sample    18.80s   6000   8999 759994  19997 109995  55000  10004  19002   5003   6006
       20   2:02:07  sample    18.80s  rejected: the detector picked up a spike
    """
}
