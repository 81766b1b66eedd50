#!/bin/sh
# Tests tables of six weeks and more from the built program, $PROGRAM.
set -e

# The time passes 1,000 hours, and every line has to end where the header does.
"$PROGRAM" --cycles 11000 --period 44640 > out
grep -e '^cycle' -e '^    1 ' -e '^10907' -e '^ mean' out | cut -c 1-42 > picked
diff - picked <<END
cycle        time  gas        valve    C6+
    1     0:17:36  reference 19.20s    984
 mean   744:00:00  6491 of 6491        699
10907  1000:00:36  sample    20.48s    700
END
test "$(awk '{ print length }' out | sort -u)" = 105

# In the last run's last seconds, the noise happens to climb as steeply as the foot of a peak.
"$PROGRAM" --cycles 23721 > out
if grep rejected out; then exit 1; fi
tail -n 1 out | grep -q '^23721  2174:37:36  reference 20.48s '
