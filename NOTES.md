# Notes

## Open questions
None.

## Rules that must always hold
1. No sample is injected until the temperature and the pressure are steady.
2. Each peak is assigned to at most one component, in the expected order.
3. Published shares, and those of a period's mean, sum to exactly one million parts.
4. A run with too much unidentified area is rejected.
5. The valve is told to flush every injection backward on time, and nothing is published from a run
   in which heavy components got into the slow column, or light ones were kept out of it. The
   measure is a thousandth of the hexane or the pentane, within the command's range of drift.
6. Each cycle prints one composition, or the reason that it was rejected.
7. The backflush valve has to report forward in every reading from the injection to its switching
   time, and backward in every one from then to the run's end. A run of either gas that breaks this
   publishes nothing and doesn't move the valve's time, and no other run is given that reason.
8. No sample is published if any named peak but C6+ is over 4% early or late, beside its time in the
   last published reference run. Exactly 4% passes, and a component with no peak isn't checked.
9. Each published sample counts in exactly one period's mean, and reference gas and rejected runs
   count in none.
10. A sample or a mean is marked off spec exactly when a figure that it prints is outside a limit.
11. `--quality`, `--limit` and `--period` never change a cycle's gas, time, valve, shares or
    rejection.
12. With `--hold`, every row shows the same valve time, and the valve is told to switch at just that
    time.
13. At any drift that the command allows, reference gas with no fault is never said to lack a
    component from nitrogen to propane, or to have unidentified area.
14. In a table of any length, every column lines up with its heading.

## Other rules
These are the rules that neither SPEC.md nor README.md gives.

### The valves
- The sample loop starts to refill five seconds after each injection. The backflush lasts to the
  run's end, even if the run is rejected.
- A reference run finds the valve's right time if its readings pass their checks, it has every peak
  from nitrogen to propane, and the time is within the valve's range of 12 to 28 seconds. That time
  is 19.2 seconds, scaled by how early or late its last named peak is beside the factory's.
- Without `--hold`, a run that finds the right time moves the valve there, even if it's then
  rejected.

### Rejections
- A cycle that's still unsteady after half an hour is rejected without an injection. Once gas is
  injected, the run lasts its five minutes whatever goes wrong.
- A run's readings are rejected for the first of these that applies: unsteady temperature or
  pressure, a valve that's out of position, a signal that's off the detector's scale, over 32 peaks,
  or a spike. Any other reason comes after those.
- A spike is a jump that's sharper than any peak: five readings in a row whose fourth difference is
  over 1,200 counts. One reading that stands out by about 300 is enough, or a step of about 600.
- A reference run is rejected if it lacks a component, or needs a time outside the valve's range.
- With `--hold`, a sample's last check is of the valve's time against its pentane peak. That allows
  a valve about 6% early, or 7% to 11% late, just short of where rule 5 would be broken. If the
  sample has C6+ but no pentane peak, pentane is taken to have moved twice as far as methane since
  the reference run. If it has neither, as lean gas does, it isn't checked.
- A percentage in a reason is rounded away from a good run, so it never reads as the limit itself.

### Figures
- Each peak's area is turned into an amount, in whole millionths of the gas in one injection, and
  the amounts are scaled to a million, to within one part. A component with no peak is published
  as 0. Unidentified area within the limit is left out.
- With x as each printed share over a million, Z = 1 − (Σxs)², HV = Σxh/Z, RD = 0.9996·Σxd/Z and
  Wobbe = HV/√RD. The constants h, d and s are in src/quality.stet. Nothing is rounded until it's
  printed, and then to the nearest, with a half going up.
- A mean is rounded so that each running total of its shares, from the left, is the exact one
  rounded down. Its quality is worked out from those rounded shares.

### The table
- `cycle` is as wide as the `--cycles` number has digits, and at least 5. `time` has room for that
  many digits of hours, and at least 3.
- A mark lists every figure that's outside its limit, in column order.
- Every period from 0:00:00 to the last cycle's gets one line, even if it's empty, after its own
  rows and before any later ones.
- A cycle belongs to a period by the whole second that its row prints. A row exactly at a period's
  end belongs to that period, and if it's the last row, the period's line says `mean`.

### Options
- A fault lasts for its one cycle. With the fault `valve`, the valve stays forward and reports so,
  and all of the gas goes down the slow column, with the same noise as it would have had.
- `--change` can be given in any order, but not twice for one cycle, even with the same gas, or for
  a cycle after the last. It changes only the well's gas, so a change in a reference cycle first
  shows in the next sample.
- A limit's NAME is spelled exactly as its heading. An end is unsigned, of any size, and has no more
  decimals than its column prints, even if they're zeros. A decimal point needs a digit on each
  side. At least one end is given, and LOW can't exceed HIGH.
- If `--cycles` or `--period` is repeated, the last one counts.
- A wrong use of `--hold`, `--quality`, `--limit`, `--period` or `--change` names the option, even
  if it's a stray word after it. Any other stray word is refused as an operand.
