// What the command prints with --hold.
import server/scenarios
import ../main { output_of, rows }

with scenarios

test "a held valve keeps its time, and the samples are still measured" {
  expect output_of("--hold --cycles 7 --drift 2") == """
    cycle      time  gas        valve    C6+     N2    CH4    CO2   C2H6   C3H8    iC4    nC4    iC5    nC5
        1   0:17:36  reference 19.20s    984  24785 896511  10149  49418  10159   2953   3044    982   1015
        2   0:23:06  sample    19.20s    699  15001 919990   8002  40008  11001   1999   2198    601    501
        3   0:28:36  sample    19.20s    699  14999 919991   8002  40009  11000   1998   2201    599    502
        4   0:34:06  sample    19.20s    699  14999 920001   8000  40006  10999   1999   2200    598    499
        5   0:39:36  sample    19.20s    699  14999 919999   8000  40001  11002   1999   2200    600    501
        6   0:45:06  reference 19.20s    984  24784 896499  10151  49426  10160   2953   3044    982   1017
        7   0:50:36  sample    19.20s    701  15000 920003   7998  39998  11001   2000   2199    599    501
    """
}

test "a held valve that the columns have left says where it should switch" {
  expect output_of("--hold --cycles 5 --samples 1 --gas rich --drift -4 --backflush 19.41s") == """
    cycle      time  gas        valve    C6+     N2    CH4    CO2   C2H6   C3H8    iC4    nC4    iC5    nC5
        1   0:17:36  reference 19.40s    984  24785 896511  10149  49418  10159   2953   3044    982   1015
        2   0:23:06  sample    19.40s   5998   9000 759976  20001 110010  55000   9998  19004   5004   6009
        3   0:28:36  reference 19.40s    984  24782 896510  10148  49423  10160   2952   3043    981   1017
        4   0:34:06  sample    19.40s   6001   9000 759981  20003 110000  54997  10001  19007   5008   6002
        5   0:39:36  reference 19.40s  rejected: the valve is mistimed, and should switch at 18.56s
    """
}

test "publishing starts again when the columns drift to a held valve's time" {
  expect output_of("--hold --cycles 6 --backflush 21s --drift 10 --gas lean") == """
    cycle      time  gas        valve    C6+     N2    CH4    CO2   C2H6   C3H8    iC4    nC4    iC5    nC5
        1   0:17:36  reference 21.00s  rejected: the valve is mistimed, and should switch at 19.32s
        2   0:28:06  reference 21.00s  rejected: the valve is mistimed, and should switch at 19.70s
        3   0:38:36  reference 21.00s  rejected: the valve is mistimed, and should switch at 20.08s
        4   0:49:06  reference 21.00s    984  24784 896504  10150  49425  10159   2951   3044    982   1017
        5   0:54:36  sample    21.00s      0   7998 978008   3997   8996   1001      0      0      0      0
        6   1:00:06  sample    21.00s      0   7999 978002   3999   9000   1000      0      0      0      0
    """
}

test "a mistimed held valve is an ordinary rejection, which a period counts" {
  expect output_of("--hold --cycles 5 --backflush 16s --drift 0 --period 120") == """
    cycle      time  gas        valve    C6+     N2    CH4    CO2   C2H6   C3H8    iC4    nC4    iC5    nC5
        1   0:17:36  reference 16.00s  rejected: the valve is mistimed, and should switch at 19.32s
        2   0:28:06  reference 16.00s  rejected: the valve is mistimed, and should switch at 19.32s
        3   0:38:36  reference 16.00s  rejected: the valve is mistimed, and should switch at 19.32s
        4   0:49:06  reference 16.00s  rejected: the valve is mistimed, and should switch at 19.32s
        5   0:59:36  reference 16.00s  rejected: the valve is mistimed, and should switch at 19.32s
     part   0:59:36  0 of 5            no samples
    """
}

test "a sample whose pentane a held valve would cut into is rejected, unless it has none" {
  options = "--hold --backflush 18.58s --drift 4 --cycles 3"
  rich = rows("{options} --gas rich")
  expect rich[1].shares.sum() == 1_000_000
  expect rich[2].gas == "sample" and rich[2].valve == "18.58s"
  expect rich[2].reason == "the peaks have moved too far for the held valve"
  expect rows("{options} --gas lean")[2].shares.sum() == 1_000_000
}

test "a held valve's rejection of a sample is followed by the time to reset it to" {
  expect output_of("--hold --cycles 4 --gas rich --backflush 18.56s --drift 4") == """
    cycle      time  gas        valve    C6+     N2    CH4    CO2   C2H6   C3H8    iC4    nC4    iC5    nC5
        1   0:17:36  reference 18.56s    984  24785 896511  10149  49418  10159   2953   3044    982   1015
        2   0:23:06  sample    18.56s   5998   9001 759984  20000 110007  55000   9998  19003   5003   6006
        3   0:28:36  sample    18.56s  rejected: the peaks have moved too far for the held valve
        4   0:39:06  reference 18.56s  rejected: the valve is mistimed, and should switch at 20.08s
    """
}

test "faults are rejected as ever with a held valve" {
  arguments = "--cycles 6 --drift 0 --backflush 19s --fault 1=valve --fault 4=contaminant --hold"
  expect output_of(arguments) == """
    cycle      time  gas        valve    C6+     N2    CH4    CO2   C2H6   C3H8    iC4    nC4    iC5    nC5
        1   0:17:36  reference 19.00s  rejected: the backflush valve was out of position
        2   0:28:06  reference 19.00s    984  24786 896494  10151  49427  10159   2954   3046    982   1017
        3   0:33:36  sample    19.00s    698  14998 920010   7999  39998  10999   2001   2200    598    499
        4   0:39:06  sample    19.00s  rejected: 1.52% of the area is unidentified
        5   0:49:36  reference 19.00s    984  24783 896501  10150  49426  10159   2954   3043    983   1017
        6   0:55:06  sample    19.00s    698  15001 920007   8000  39999  11000   1998   2199    598    500
    """
}

test "too many peaks, and a time that's out of range, come ahead of a mistimed held valve" {
  expect output_of("--hold --cycles 2 --drift -40 --fault 1=spikes") == """
    cycle      time  gas        valve    C6+     N2    CH4    CO2   C2H6   C3H8    iC4    nC4    iC5    nC5
        1   0:17:36  reference 19.20s  rejected: the detector gave more than 32 peaks
        2   0:28:06  reference 19.20s  rejected: the valve would have to switch at 11.58s, out of its range
    """
}

test "a run that ends during pentane's tail is rejected" {
  expect output_of("--hold --cycles 2 --drift 36 --backflush 26.2s") == """
    cycle      time  gas        valve    C6+     N2    CH4    CO2   C2H6   C3H8    iC4    nC4    iC5    nC5
        1   0:17:36  reference 26.20s  rejected: the valve is mistimed, and should switch at 19.32s
        2   0:28:06  reference 26.20s  rejected: a peak was still arriving when the run ended
    """
}

test "--hold works with changes, limits and periods" {
  arguments = "--hold --cycles 8 --drift 1 --samples 6 --period 30 --change 6=rich --limit C6+=..1000 --limit CH4=850000.. --limit C2H6=..100000 --limit RD=..0.7 --limit Wobbe=47.2..52.5"
  expect output_of(arguments) == """
    cycle      time  gas        valve    C6+     N2    CH4    CO2   C2H6   C3H8    iC4    nC4    iC5    nC5     HV     RD  Wobbe
        1   0:17:36  reference 19.20s    984  24785 896511  10149  49418  10159   2953   3044    982   1015
        2   0:23:06  sample    19.20s    698  15001 919990   8002  40007  11000   2000   2200    601    501 39.257 0.6090 50.306
        3   0:28:36  sample    19.20s    699  15000 919992   8003  40007  11001   1998   2201    598    501 39.257 0.6090 50.306
     mean   0:30:00  2 of 2              698  15001 919991   8002  40007  11001   1999   2200    600    501 39.257 0.6090 50.306
        4   0:34:06  sample    19.20s    699  14998 919998   7999  40004  11002   1999   2201    600    500 39.257 0.6090 50.307
        5   0:39:36  sample    19.20s    700  14999 920000   7999  40002  11000   1999   2199    601    501 39.257 0.6090 50.307
        6   0:45:06  sample    19.20s   5996   8998 759979  20000 110009  55000   9999  19006   5003   6010 47.519 0.7642 54.358  off spec: C6+ high, CH4 low, C2H6 high, RD high, Wobbe high
        7   0:50:36  sample    19.20s   5997   9001 759974  20002 110008  55001  10000  19004   5004   6009 47.518 0.7642 54.357  off spec: C6+ high, CH4 low, C2H6 high, RD high, Wobbe high
        8   0:56:06  reference 19.20s    984  24785 896502  10151  49424  10159   2952   3043    983   1017
     part   0:56:06  4 of 4             3348  11999 839987  14000  75006  33001   5999  10603   2802   3255 43.382 0.6865 52.360  off spec: C6+ high, CH4 low
    """
}
