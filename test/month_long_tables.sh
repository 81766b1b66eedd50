#!/bin/sh
# Checks every row of some month-long tables from the built program, $PROGRAM.
set -e

# A month of cycles, on columns that end 30% slower or faster. Every cycle has to be published, with
# shares that sum to a million, and with the heavies and the pentane where they belong.
for drift in 30 -30; do
  "$PROGRAM" --cycles 8000 --drift "$drift" --samples 100 > out
  awk '
    NR == 1 { next }
    { sum = 0; for (i = 5; i <= 14; i++) sum += $i }
    NF != 14 || sum != 1000000 { print "bad row: " $0; exit 1 }
    $3 == "sample" && ($5 < 685 || $5 > 715 || $14 < 485 || $14 > 515) { print "off: " $0; exit 1 }
    END { if (NR != 8001) exit 1 }
  ' out
done

# As many cycles with the valve held, on columns that drift toward its time and then past it. Every
# row has to show that time, with one stretch of true samples between two of rejections.
"$PROGRAM" --hold --backflush 22s --cycles 8000 --drift 30 --samples 100 > out
awk '
  function wrong() { print "wrong: " $0; failed = 1; exit 1 }
  NR == 1 { next }
  $4 != "22.00s" { wrong() }
  /rejected/ && !/reference 22.00s  rejected: the valve is mistimed, and should switch at/ { wrong() }
  $3 == "sample" && ($5 < 685 || $5 > 715 || $14 < 485 || $14 > 515) { wrong() }
  { kind = /rejected/ ? "r" : "P"; if (kind != last) stretches = stretches kind; last = kind }
  END { if (failed || NR != 8001 || stretches !~ /^rPr$/) { print stretches; exit 1 } }
' out

# The longest period, and a little of the next, with a well that turns rich and a rejection. Each
# line's counts and mean have to be those of its own rows, and each mark has to match its figure.
"$PROGRAM" --cycles 8200 --samples 1000 --period 44640 --change 4000=rich --fault 100=leak \
  --limit Wobbe=..51.41 > out
awk '
  function wrong() { print "wrong: " $0; failed = 1; exit 1 }
  NR == 1 || ($3 == "reference" && !/rejected/) { next }
  /rejected/ { rejected++; next }
  $3 == "sample" {
    if (($17 > 51.41) != /  off spec: Wobbe high$/) wrong()
    samples++
    for (i = 1; i <= 10; i++) total[i] += $(i + 4)
    next
  }
  {
    if ($3 != samples || $5 != samples + rejected) wrong()
    if (($18 > 51.41) != /  off spec: Wobbe high$/) wrong()
    exact = printed = 0
    for (i = 1; i <= 10; i++) {
      exact += total[i]; printed += $(i + 5); total[i] = 0
      if (printed != int(exact / samples)) wrong()
    }
    samples = rejected = 0
    labels = labels $1 " "
    if ($1 == "mean" && $2 != "744:00:00") wrong()
  }
  END { if (failed || NR != 8203 || labels != "mean part ") exit 1 }
' out
