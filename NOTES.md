# Notes

## Open questions
- SPEC.md gives no numbers. What counts as steady, and how much unidentified area is excessive, are
  our choices, which README.md lists.
- SPEC.md names no components. We measure the usual ten of natural gas, with hexane and all that's
  heavier flushed backward as one.

## Rules that must always hold
1. No sample is injected until the temperature and the pressure are steady.
2. Each peak is assigned to at most one component, in the expected order.
3. Published shares sum to exactly one million parts.
4. A run with too much unidentified area is rejected.
5. Every injection is flushed backward on time, and nothing is published from a run in which heavy
   components got into the slow column, or light ones were kept out of it.
6. Each cycle prints one composition, or the reason that it was rejected.
