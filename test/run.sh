#!/bin/sh
# Tests the output and exit codes of the built program, $PROGRAM. It runs in an empty folder.
set -e

"$PROGRAM" --help | grep -q usage

code=0
"$PROGRAM" --cycles 0 2> err || code=$?
test "$code" = 2

# A month of cycles, on columns that end 30% slower or faster. Every cycle has to be published, with
# shares that sum to a million, and with the heavies and the pentane where they belong.
for drift in 30 -30; do
  "$PROGRAM" --cycles 8000 --drift "$drift" --samples 100 > out
  awk '
    NR == 1 { next }
    { sum = 0; for (i = 5; i <= 14; i++) sum += $i }
    NF != 14 || sum != 1000000 { print "bad row: " $0; exit 1 }
    $3 == "sample" && ($5 < 685 || $5 > 715 || $14 < 485 || $14 > 515) { print "off: " $0; exit 1 }
    END { if (NR != 8001) exit 1 }
  ' out
done
