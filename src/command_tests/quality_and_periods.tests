// What the command prints with --quality, --limit and --period.
import server/scenarios
import ../main { output_of }
import ../model { Ends, Request }
import ../simulator { Fault }
import ../wells { Well, well_gas }

with scenarios

test "--quality adds three figures to the header and to each sample" {
  expect output_of("--cycles 4 --drift 0 --quality --change 4=lean --change 3=rich") == """
    cycle      time  gas        valve    C6+     N2    CH4    CO2   C2H6   C3H8    iC4    nC4    iC5    nC5     HV     RD  Wobbe
        1   0:17:36  reference 19.20s    984  24785 896511  10149  49418  10159   2953   3044    982   1015
        2   0:23:06  sample    19.32s    699  15001 919989   8002  40006  11000   2000   2200    601    502 39.257 0.6090 50.306
        3   0:28:36  sample    19.32s   5997   9000 759967  20002 110011  55002  10001  19008   5003   6009 47.519 0.7642 54.358
        4   0:34:06  sample    19.32s      0   7997 978007   3998   8997   1001      0      0      0      0 37.642 0.5673 49.975
    """
}

test "a sample outside a limit is marked, and a reference row never is" {
  arguments = "--cycles 7 --drift 0 --change 3=rich --change 5=lean --limit Wobbe=50..51.41 --limit HV=37.642.. --limit CO2=..19999 --limit C6+=1.."
  expect output_of(arguments) == """
    cycle      time  gas        valve    C6+     N2    CH4    CO2   C2H6   C3H8    iC4    nC4    iC5    nC5     HV     RD  Wobbe
        1   0:17:36  reference 19.20s    984  24785 896511  10149  49418  10159   2953   3044    982   1015
        2   0:23:06  sample    19.32s    699  15001 919989   8002  40006  11000   2000   2200    601    502 39.257 0.6090 50.306
        3   0:28:36  sample    19.32s   5997   9000 759967  20002 110011  55002  10001  19008   5003   6009 47.519 0.7642 54.358  off spec: CO2 high, Wobbe high
        4   0:34:06  sample    19.32s   5997   8997 759979  19999 110007  55003  10001  19007   5002   6008 47.519 0.7642 54.358  off spec: Wobbe high
        5   0:39:36  sample    19.32s      0   7998 978001   4001   9000   1000      0      0      0      0 37.642 0.5673 49.975  off spec: C6+ low, Wobbe low
        6   0:45:06  reference 19.32s    984  24786 896498  10151  49427  10159   2952   3044    981   1018
        7   0:50:36  sample    19.32s      0   7999 978004   3998   8997   1002      0      0      0      0 37.642 0.5673 49.975  off spec: C6+ low, Wobbe low
    """
}

test "each period's mean follows its rows, and the last is a part" {
  expect output_of("--cycles 12 --period 30 --change 9=rich --fault 4=contaminant") == """
    cycle      time  gas        valve    C6+     N2    CH4    CO2   C2H6   C3H8    iC4    nC4    iC5    nC5
        1   0:17:36  reference 19.20s    984  24785 896511  10149  49418  10159   2953   3044    982   1015
        2   0:23:06  sample    19.32s    699  15001 919993   8001  40006  11001   2000   2200    599    500
        3   0:28:36  sample    19.32s    699  14999 919995   8003  40008  10999   1999   2198    600    500
     mean   0:30:00  2 of 2              699  15000 919994   8002  40007  11000   1999   2199    600    500
        4   0:34:06  sample    19.32s  rejected: 1.52% of the area is unidentified
        5   0:44:36  reference 19.32s    984  24784 896501  10149  49424  10163   2953   3045    981   1016
        6   0:50:06  sample    19.74s    699  15000 920002   8000  40000  10997   1999   2200    601    502
        7   0:55:36  sample    19.74s    698  14997 920014   7996  39998  10997   2000   2200    599    501
     mean   1:00:00  2 of 3              698  14999 920008   7998  39999  10997   1999   2200    600    502
        8   1:01:06  sample    19.74s    699  15000 920003   8001  40001  10995   2001   2200    600    500
        9   1:06:36  sample    19.74s   6000   8999 760006  20002 110000  54980   9998  19000   5003   6012
       10   1:12:06  reference 19.74s    984  24786 896501  10150  49422  10158   2954   3044    984   1017
       11   1:17:36  sample    20.26s   5997   8999 759997  20000 110002  55009   9995  19003   4998   6000
       12   1:23:06  sample    20.26s   5998   9000 759999  19999 110001  55004   9995  19006   4998   6000
     part   1:23:06  4 of 4             4673  10500 800001  17000  92501  43997   7998  14802   3900   4628
    """
}

test "an empty period gets a line, and a row at a period's end is in it" {
  expect output_of("--cycles 5 --drift 0 --fault 2=door --period 10 --quality") == """
    cycle      time  gas        valve    C6+     N2    CH4    CO2   C2H6   C3H8    iC4    nC4    iC5    nC5     HV     RD  Wobbe
     mean   0:10:00  0 of 0            no samples
        1   0:17:36  reference 19.20s    984  24785 896511  10149  49418  10159   2953   3044    982   1015
     mean   0:20:00  0 of 0            no samples
        2   0:23:06  sample    19.32s  rejected: the temperature wasn't steady during the run
     mean   0:30:00  0 of 1            no samples
        3   0:39:00  reference 19.32s    984  24785 896501  10150  49421  10161   2952   3047    982   1017
     mean   0:40:00  0 of 0            no samples
        4   0:44:30  sample    19.32s    699  14999 920012   7998  39999  11000   1997   2197    600    499 39.256 0.6089 50.306
        5   0:50:00  sample    19.32s    700  14998 920008   8000  40001  10997   1999   2197    599    501 39.257 0.6090 50.306
     mean   0:50:00  2 of 2              699  14999 920010   7999  40000  10998   1998   2197    600    500 39.256 0.6089 50.306
    """
}

test "a last period that's one second short is a part" {
  expect output_of("--cycles 3 --drift 0 --fault 2=heater --period 68") == """
    cycle      time  gas        valve    C6+     N2    CH4    CO2   C2H6   C3H8    iC4    nC4    iC5    nC5
        1   0:17:36  reference 19.20s    984  24785 896511  10149  49418  10159   2953   3044    982   1015
        2   0:47:36  sample    19.32s  rejected: the temperature didn't settle, so nothing was injected
        3   1:07:59  reference 19.32s    985  24784 896504  10148  49423  10157   2954   3046    982   1017
     part   1:07:59  0 of 1            no samples
    """
}

test "a mean is judged by its own figures" {
  arguments = "--cycles 7 --drift 0 --fault 2=door --period 25 --change 5=rich --limit Wobbe=47.2..52.5 --limit RD=..0.7"
  expect output_of(arguments) == """
    cycle      time  gas        valve    C6+     N2    CH4    CO2   C2H6   C3H8    iC4    nC4    iC5    nC5     HV     RD  Wobbe
        1   0:17:36  reference 19.20s    984  24785 896511  10149  49418  10159   2953   3044    982   1015
        2   0:23:06  sample    19.32s  rejected: the temperature wasn't steady during the run
     mean   0:25:00  0 of 1            no samples
        3   0:39:00  reference 19.32s    984  24785 896501  10150  49421  10161   2952   3047    982   1017
        4   0:44:30  sample    19.32s    699  14999 920012   7998  39999  11000   1997   2197    600    499 39.256 0.6089 50.306
        5   0:50:00  sample    19.32s   5999   9000 760006  20001 110006  54993  10001  18989   5004   6001 47.516 0.7642 54.356  off spec: RD high, Wobbe high
     mean   0:50:00  2 of 2             3349  11999 840009  14000  75002  32997   5999  10593   2802   3250 43.381 0.6865 52.359
        6   0:55:30  sample    19.32s   5999   9001 760001  20001 110003  54995  10002  18992   5003   6003 47.517 0.7642 54.357  off spec: RD high, Wobbe high
        7   1:01:00  sample    19.32s   5998   9000 760006  20000 110007  54994  10000  18989   5004   6002 47.516 0.7642 54.356  off spec: RD high, Wobbe high
     part   1:01:00  2 of 2             5998   9001 760003  20001 110005  54994  10001  18991   5003   6003 47.516 0.7642 54.356  off spec: RD high, Wobbe high
    """
}

test "a part counts rejections of either gas, and samples that are off spec" {
  arguments = "--cycles 8 --gas lean --backflush 24s --fault 6=valve --period 1440 --limit HV=38.."
  expect output_of(arguments) == """
    cycle      time  gas        valve    C6+     N2    CH4    CO2   C2H6   C3H8    iC4    nC4    iC5    nC5     HV     RD  Wobbe
        1   0:17:36  reference 24.00s  rejected: the valve was mistimed, and has been moved to 19.32s
        2   0:28:06  reference 19.32s    984  24787 896492  10152  49426  10160   2953   3044    984   1018
        3   0:33:36  sample    19.48s      0   7998 978006   3999   8997   1000      0      0      0      0 37.642 0.5673 49.975  off spec: HV low
        4   0:39:06  sample    19.48s      0   7998 978008   3998   8997    999      0      0      0      0 37.642 0.5673 49.975  off spec: HV low
        5   0:44:36  sample    19.48s      0   7997 978006   3998   9000    999      0      0      0      0 37.642 0.5673 49.975  off spec: HV low
        6   0:50:06  sample    19.48s  rejected: the backflush valve was out of position
        7   1:00:36  reference 19.48s  rejected: the valve was mistimed, and has been moved to 20.30s
        8   1:11:06  reference 20.30s    983  24784 896506  10150  49422  10159   2953   3044    982   1017
     part   1:11:06  3 of 6                0   7997 978007   3998   8998   1000      0      0      0      0 37.642 0.5673 49.975  off spec: HV low
    """
}

fn check_against_model(arguments: Str, request: Request) {
  plain = output_of(arguments).lines().map(line => "{line}")
  expect output_of(arguments + request.arguments()) == request.rework(plain).join("\n")
}

type EarlyCycle = Int where 1 <= it <= 4
type ColumnAt = Int where 0 <= it < 13
type ShortPeriod = Int where 1 <= it <= 70
type EndsGiven = low | high | both

test "with any limits and period, the cycles stay the same and the rest is the model's" (
  gases: (Well, Well),
  change_at: EarlyCycle,
  fault: (EarlyCycle, Fault)?,
  seed: Int,
  quality: Bool,
  drawn: [(ColumnAt, EndsGiven, Well)],
  minutes: ShortPeriod?,
) {
  set_time_limit(120s)
  var arguments =
    "--cycles 5 --drift 1 --seed {seed} --gas {gases.0.name} --change {change_at}={gases.1.name}"
  if fault is some((cycle, kind)) { arguments.add(" --fault {cycle}={kind.name}") }

  // Each end is a well's true figure, so the noise puts its samples at it, and just to each side.
  var ends = Map<Text, Ends>()
  for (at, given, well) in drawn {
    figure = model.printed_figures(well_gas(well).shares)[at]
    ends[model.headings[at]] = Ends {
      low: if given is :high { "" } else { figure },
      high: if given is :low { "" } else { figure },
    }
  }

  check_against_model(arguments, Request { quality, limits: ends, minutes })
}

test "the shortest and longest periods, and those that a row ends, are the model's" {
  set_time_limit(120s)

  // The fifth row is at 0:50:00, which may be the last.
  (cycles, minutes) = (each(5, 6), each(1, 49, 50, 44_640))
  request = Request { quality: false, limits: Map(), minutes }
  check_against_model("--cycles {cycles} --drift 0 --fault 2=door", request)
}
