# Reviews

## 2027-01-09, at 734fdc7: no bug found

### What was tried
- 30,000 random command lines (418,000 cycles) that mix `--hold`, drift, faults, changes of gas,
  limits and periods. Every sample, quality figure, mark and mean was checked against a separate
  model, and so was the held time in every row. Nothing panicked, and no faulty run was published.
- 15,000 more with the valve held at the edge of rule 5. By the simulated columns' figures, the
  worst published run sent 0.085% of its hexane or pentane the wrong way. The rule allows 0.1%.
- All 801 valve times with `--hold`. Also 4,584 cases of resetting the valve to the time that a
  rejection names. The next reference run was always published, unless the drift was 35% or more,
  where pentane no longer fits in the run.
- 1,500 tables without `--hold`, which match the build from before it. With it, `--limit` and
  `--period` changed no cycle.
- About 50 odd or wrong command lines, output that can't be written, README.md's three examples, and
  five runs of a simulated year. With `--hold`, `--period 1` and a limit, a year took 55 seconds.

### For the owner to decide
1. **A stuck valve that reports the right position gives false samples.** README.md names this gap,
   and no option can cause it, so it was tried through a test. With the valve stuck forward, rich
   gas was published with a C6+ of 0 for 6,000, and an HV of 46.722 for 47.519. That went on until
   the next reference run, which was rejected. A sample valve that didn't move was rejected at once.
2. **An unknown compound, or a peak that moves on its own, can change a sample with no warning.**
   README.md names this too, and the owner has already accepted it for small peaks. In a test with
   pipeline gas, a pentane peak that was 2.9% late was published as 0, and HV fell from 39.257 to
   39.201. A compound at pentane's very time, with 2% of the area, raised HV to 40.068.
3. **`--hold` rejects some samples that its ticket would publish.** This is the open question in
   NOTES.md, and its example does what it says. It was 95 of the 110,000 samples above that had no
   fault, with or without `--hold`. Each had sent at least 0.078% of its pentane or hexane the wrong
   way, so the check rejects little more than rule 5 requires.
4. **The time to reset a very early valve to can be 2% off.** No pentane gets past such a valve, so
   the time comes from a lighter peak. `--hold --backflush 12s --drift 33 --cycles 2` says 25.28s,
   where pentane would give about 25.70s. It's the time that the ticket asks for, and it passes. But
   a buyer and seller who sign for it have used up nearly half of their 4%.
5. **Noise can reject a good run, with a misleading reason.** In `--cycles 23721`, the last row says
   `a peak was still arriving when the run ended`, though no gas was. That was the only rejection in
   the five years (480,000 cycles), and nothing false was published.

## 2027-01-09, at 31b8b54: two small bugs, on the very fastest columns

Neither publishes anything false. Both need columns that are already too fast for the valve, which
they are from a drift of about -37.9%.

### Bugs
1. **A reference run with no fault can name the wrong valve time, or move the valve there.**
   - Input: `--hold --cycles 240 --drift -40`, at row 239. It was the same with 40 seeds, and it
     happens at drifts from about -39.82% to -39.85%.
   - Right answer: `the valve would have to switch at 11.62s, out of its range`, give or take a
     tick. Rows 238 and 240 say that, with 11.66s and 11.58s. NOTES.md says that a run which needs a
     time outside the range is rejected and leaves the valve alone, with or without `--hold`.
   - What it did: it said `the valve is mistimed, and should switch at 12.36s`. That's 6% from
     pentane's time, where README.md says up to 2%. A buyer and seller would sign for a time that
     can't work: with `--backflush 12.36s` added, row 239 is still rejected.
   - Without `--hold`, row 239 says `1.88% of the area is unidentified`, though the gas is the
     certificate's. It also moves the valve from 12.04s to 12.36s, further from the right time, as
     row 240 shows.
2. **A reference run with no fault can say that its CO2 is missing.**
   - Input: `--cycles 32 --drift -40 --samples 1`, at row 31. It happens at drifts from about
     -38.71% to -38.75%.
   - Right answer: `the valve would have to switch at 11.84s, out of its range`, give or take a
     tick, as at the drifts on either side. The gas has its 1% of CO2.
   - What it did: it said `no CO2 peak was found`, which points at the cylinder, not the columns.

### What else was tried
The last review looked mostly at `--hold`, limits and periods, so this one looked at the rest.
- All 65,280 ways to follow one set of faults with another or with none (263,000 cycles). Each
  faulty cycle gave the right reason, no fault spoiled a later cycle, and every sample was true.
- 21,500 runs without `--hold` (458,000 cycles), with every drift, in steps from tiny to 40% a
  cycle. The worst published run sent 0.011% of its hexane or pentane the wrong way.
- The whole range of drift in steps of 0.002%, with a free valve and six held times. Apart from
  bug 1, every time that a rejection named was within 3% of pentane's.
- 1.6 million cycles with lean gas. Noise rejected none, and never passed for an absent component.
- About 70 odd command lines, 40,000 options at once, and six weeks with no heat or carrier gas.
  A run that's stopped by a signal ends on a whole row, and a closed or full output exits with 101.

### For the owner to decide
1. **A small step in the detector's baseline changes a sample with no warning.** NOTES.md says that
   a step of about 600 counts is a spike, and each of those was rejected. No option causes a smaller
   one, so it was tried through a test, with pipeline gas. A step of 350 at 178 seconds published
   751 parts of iC5 for 600, and an HV of 39.274 for 39.257. One at 119 seconds of a reference run
   passed too, and the next sample had 1,890 parts of iC4 for 2,000.
