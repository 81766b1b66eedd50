#!/bin/sh
# Tests what the built program, $PROGRAM, says of reference gas on columns of any age.
set -e

# Compares a table's last rows with standard input, and all of it with the checksum that comes first.
expect_table() {
  checksum=$1
  shift
  "$PROGRAM" "$@" > out
  tail -n 3 out > last
  diff - last
  test "$(cksum < out)" = "$checksum"
}

# Reference gas was once given wrong reasons in these four tables. Each checksum is what cksum
# prints for the whole table that the owner gave as the right one. To compare a failing table with
# it, see `git show 0623a0b:ticket.jsonl`. Only renew a checksum if the table is meant to change.
expect_table "2503656763 23488" --hold --cycles 240 --drift -40 <<END
  238  39:16:06  reference 19.20s  rejected: the valve would have to switch at 11.66s, out of its range
  239  39:26:36  reference 19.20s  rejected: the valve would have to switch at 11.62s, out of its range
  240  39:37:06  reference 19.20s  rejected: the valve would have to switch at 11.58s, out of its range
END

expect_table "3282746248 25064" --cycles 240 --drift -40 <<END
  238  22:36:06  reference 12.04s  rejected: the valve would have to switch at 11.66s, out of its range
  239  22:46:36  reference 12.04s  rejected: the valve would have to switch at 11.62s, out of its range
  240  22:57:06  reference 12.04s  rejected: the valve would have to switch at 11.58s, out of its range
END

expect_table "2531897047 3420" --cycles 32 --drift -40 --samples 1 <<END
   30   3:02:06  reference 12.58s  rejected: the valve was mistimed, and has been moved to 12.08s
   31   3:12:36  reference 12.08s  rejected: the valve would have to switch at 11.84s, out of its range
   32   3:23:06  reference 12.08s  rejected: the valve would have to switch at 11.58s, out of its range
END

expect_table "3318445098 3336" --hold --cycles 33 --drift -40 <<END
   31   5:02:36  reference 19.20s  rejected: the valve is mistimed, and should switch at 12.08s
   32   5:13:06  reference 19.20s  rejected: the valve would have to switch at 11.82s, out of its range
   33   5:23:36  reference 19.20s  rejected: the valve would have to switch at 11.58s, out of its range
END

# The range of drift, in steps of 0.01%, with a valve that follows it, and one that's held early, as
# usual and late. The gas is good, so only the valve's time or the run's length can be at fault.
# The time that a row names has to be within 2.1% of pentane's, which is 19.33s on new columns.
for valve in "" "--hold --backflush 12s" "--hold" "--hold --backflush 27s"; do
  for drift in -40 40; do
    "$PROGRAM" $valve --cycles 4001 --drift "$drift" --samples 1 > out
    awk -v last_drift="$drift" '
      function wrong() { print "wrong: " $0; failed = 1 }
      $3 != "reference" || !/rejected/ { next }
      { drift = last_drift * ($1 - 1) / 4000 }
      /a peak was still arriving/ { if (drift < 34) wrong(); next }
      !/should switch at|would have to switch at/ { wrong(); next }
      {
        sub(/s, out of its range$/, "")
        ratio = $NF / (19.33 * (1 + drift / 100))
        if (ratio < 0.979 || ratio > 1.021) wrong()
      }
      END { if (failed || NR != 4002) exit 1 }
    ' out
  done
done
