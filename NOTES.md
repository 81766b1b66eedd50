# Notes

## Open questions
None.

## Rules that must always hold
1. No sample is injected until the temperature and the pressure are steady.
2. Each peak is assigned to at most one component, in the expected order.
3. Published shares sum to exactly one million parts.
4. A run with too much unidentified area is rejected.
5. The valve is told to flush every injection backward on time, and nothing is published from a run
   in which heavy components got into the slow column, or light ones were kept out of it. The
   measure is a thousandth of the hexane or the pentane, within the command's range of drift.
6. Each cycle prints one composition, or the reason that it was rejected.
7. Nothing is published, and the valve's time isn't moved, by a run in which the backflush valve
   ever reported the wrong position. No other run is given that reason.
8. No sample is published if any named peak but C6+ is over 4% from its time in the reference run
   that measures it.
9. Each published sample counts in exactly one period's mean, and reference gas and rejected runs
   count in none. A mean's shares sum to exactly one million.
10. A sample or a mean is marked off spec exactly when a figure that it prints is outside a limit.
11. `--quality`, `--limit` and `--period` never change a cycle's gas, time, valve, shares or
    rejection.
12. With `--hold`, every row shows the same valve time, and the valve is told to switch at just that
    time.
13. At any drift that the command allows, reference gas with no fault is never said to lack a
    component from nitrogen to propane, or to have unidentified area.
14. In a table of any length, every column lines up with its heading.

## Other rules
- The limits for steady conditions and for unidentified area are those in README.md.
- The components are the usual ten of natural gas, with hexane and all that's heavier flushed
  backward as one.
- The first cycle is of reference gas. So is the one after `--samples` samples, after any rejection,
  and after a sample whose methane has moved by over 2% since the reference run.
- After a rejection, the conditions have to hold for five more minutes, to clear the columns.
- A cycle that's still unsteady after half an hour is rejected without an injection.
- The backflush valve has to report forward in every reading from the injection to its switching
  time, and backward in every reading from then to the run's end, whatever the gas. Its position
  before the injection isn't checked. Only unsteady temperature or pressure comes ahead of this
  reason, and the run still lasts its five minutes.
- Without `--hold`, a reference run moves the valve, even if it's then rejected, so long as it was
  steady, its valve was in position, its signal was on scale with at most 32 peaks and no spike, and
  nitrogen to propane were found. The valve's range is 12 to 28 seconds, and a run that needs a time
  outside it is rejected and leaves the valve alone, with or without `--hold`.
- A reference run is rejected if its valve was over 4% from the right time, if a share is missing or
  over 5% from the certificate, or if its amounts total over 20% from a full loop.
- A reference row shows what the factory's responses measure, so it differs a little from the
  certificate. Samples are measured by the last reference run.
- A sample is rejected if it has no methane peak, if a named peak other than C6+ has moved by over
  4% since the last published reference run, early or late, or if its amounts total over 3% from a
  full loop. Exactly 4% passes, and a component with no peak isn't checked.
- With `--hold`, a reference run whose valve is over 4% off names the time that the valve would
  otherwise have been moved to. That's an ordinary rejection, and publishing starts again by itself
  if the columns drift until the held time suits them.
- With `--hold`, a sample that passes every other check is rejected if the valve switched before
  8.58% of its pentane peak's time, or after 10.42% of it less 0.86 seconds. That's about 6% early,
  or 7% to 11% late, just short of where rule 5 would be broken. If it has C6+ but no pentane peak,
  pentane is taken to have moved twice as far as methane since the reference run. If it has neither,
  as lean gas does, nothing can go the wrong way, and it isn't checked.
- Any run is rejected if the detector goes off its scale, gives over 32 peaks, picks up a spike, or
  is still in a peak at the end that has risen by over 30 counts. The reason that's printed is the
  first of those that applies.
- A spike is a jump that's sharper than any peak: five readings in a row whose fourth difference is
  over 1,200 counts. One reading that stands out by about 300 is enough, or a step of about 600.
- A component with no peak is published as 0. Unidentified area within the limit is left out.
  Only that limit applies to a small unidentified peak, even one that's near a component's time.
- A percentage in a reason is rounded away from a good run, so it never reads as the limit itself.
- `--backflush` is rounded down to a tick of 20 ms. A fault lasts for its one cycle.
- With the fault `valve`, the valve stays forward and reports so, and all of the gas goes down the
  slow column. It changes nothing else, including the noise.
- With x as each printed share over a million, Z = 1 − (Σxs)², HV = Σxh/Z, RD = 0.9996·Σxd/Z and
  Wobbe = HV/√RD. The constants h, d and s are in src/quality.stet. Nothing is rounded until it's
  printed, and then to the nearest, with a half going up.
- A limit's NAME is spelled exactly as its heading, and has at most one limit. An end is unsigned,
  of any size, and has no more decimals than its column prints, even if they're zeros. A decimal
  point needs a digit on each side. At least one end is given, and LOW can't exceed HIGH.
- A mark lists every breach, in column order. A sample that's off spec is still published, counts in
  its period's mean, and doesn't bring reference gas early. Reference rows are never judged.
- A cycle belongs to a period by the whole second that its row prints. A row exactly at a period's
  end belongs to that period, and if it's the last row, the period's line says `mean`.
- Every period up to the last cycle's gets one line, even if it's empty, after its own rows and
  before any later ones. Nothing carries over from an earlier period.
- A mean is rounded so that each running total of its shares, from the left, is the exact one
  rounded down. Its quality is worked out from those rounded shares.
- `--change` can be given in any order, but not twice for one cycle, even with the same gas, or for
  a cycle after the last. It leaves the reference gas and the noise alone, so a change in a
  reference cycle first shows in the next sample.
- A wrong use of `--hold`, `--quality`, `--limit`, `--period` or `--change` names the option, even
  if it's a stray word after it. If `--period` is repeated, the last one counts, as with `--cycles`.
