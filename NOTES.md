# Notes

## Open questions about the spec
- How large is "one screen"? It's taken to be 80 columns by 24 rows, one of them left for typing.
- How many plants are "a few"? Three orders a season, in four seasons a year.
- Which grain is "most distinguished"? The one spent on the most flowerings. Ties go to more spells
  as a frog, then to more tenancies, then to the earlier arrival.

## Rules that must always hold
1. The books balance. Every grain that has landed is in exactly one place: loose on a branch, in a
   tenant, in the frog or on the ground. None comes from anywhere but the Sahara, and none vanishes.
2. A grain's service record is true. It has no gaps, it's never rewritten, it ends where the grain
   is now, and it names only tenants who really had the grain.
3. Phosphorus runs downhill, one flat at a time, unless the frog or I carry it. What reaches the
   ground stays there.
4. The same seed gives me the same dust, rain and forecasts, whatever I decide.
5. An order that's refused changes nothing and costs me nothing.
6. Every report fits one screen.
