# Reviews

## 2027-01-09, at 734fdc7: no bug found

### What was tried
- 30,000 random command lines (418,000 cycles) that mix `--hold`, drift, faults, changes of gas,
  limits and periods. Every sample, quality figure, mark and mean was checked against a separate
  model, and so was the held time in every row. Nothing panicked, and no faulty run was published.
- 15,000 more with the valve held at the edge of rule 5. By the simulated columns' figures, the
  worst published run sent 0.085% of its hexane or pentane the wrong way. The rule allows 0.1%.
- All 801 valve times with `--hold`. Also 4,584 cases of resetting the valve to the time that a
  rejection names. The next reference run was always published, unless the drift was 35% or more,
  where pentane no longer fits in the run.
- 1,500 tables without `--hold`, which match the build from before it. With it, `--limit` and
  `--period` changed no cycle.
- About 50 odd or wrong command lines, output that can't be written, README.md's three examples, and
  five runs of a simulated year. With `--hold`, `--period 1` and a limit, a year took 55 seconds.

### For the owner to decide
1. **A stuck valve that reports the right position gives false samples.** README.md names this gap,
   and no option can cause it, so it was tried through a test. With the valve stuck forward, rich
   gas was published with a C6+ of 0 for 6,000, and an HV of 46.722 for 47.519. That went on until
   the next reference run, which was rejected. A sample valve that didn't move was rejected at once.
2. **An unknown compound, or a peak that moves on its own, can change a sample with no warning.**
   README.md names this too, and the owner has already accepted it for small peaks. In a test with
   pipeline gas, a pentane peak that was 2.9% late was published as 0, and HV fell from 39.257 to
   39.201. A compound at pentane's very time, with 2% of the area, raised HV to 40.068.
3. **`--hold` rejects some samples that its ticket would publish.** This is the open question in
   NOTES.md, and its example does what it says. It was 95 of the 110,000 samples above that had no
   fault, with or without `--hold`. Each had sent at least 0.078% of its pentane or hexane the wrong
   way, so the check rejects little more than rule 5 requires.
4. **The time to reset a very early valve to can be 2% off.** No pentane gets past such a valve, so
   the time comes from a lighter peak. `--hold --backflush 12s --drift 33 --cycles 2` says 25.28s,
   where pentane would give about 25.70s. It's the time that the ticket asks for, and it passes. But
   a buyer and seller who sign for it have used up nearly half of their 4%.
5. **Noise can reject a good run, with a misleading reason.** In `--cycles 23721`, the last row says
   `a peak was still arriving when the run ended`, though no gas was. That was the only rejection in
   the five years (480,000 cycles), and nothing false was published.
