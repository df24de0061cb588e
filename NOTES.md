# Notes

## Open questions about the spec
None.

## Rules that must always hold
1. The books balance. Every grain that has landed is in exactly one place: loose on a branch, in a
   tenant, in the frog or on the ground. None comes from anywhere but the Sahara, and none vanishes.
2. A grain's service record is true. It has no gaps, it's never rewritten, it ends where the grain
   is now, and it names only tenants who really had the grain. Every tenancy that has ended shows
   the season when it really ended, and no flowering in the summary is put in the wrong year.
3. Phosphorus runs downhill, one flat at a time, unless the frog or I carry it. What reaches the
   ground stays there.
4. The same seed gives me the same dust, rain and forecasts, whatever I decide.
5. An order that's refused changes nothing and costs me nothing.
6. Every report, survey and list fits one screen: 80 columns by 24 rows, one of them left for typing.
7. A record's pages, read in order, give every posting once and whole.
8. Every command that `help` shows is understood, and `rules` truly says who feeds in which rain.
9. A survey is true. If the rain, dust and frog come as it supposed, the season does exactly what it said.
10. A survey gives nothing away. Two games that have looked the same so far, but for the seed, get the
    same survey, whatever weather is really coming. "Looked the same" covers service records as well
    as reports.
11. A survey changes nothing: no grain, record, order, undo or later season.
12. A flat's list of grains is true. Each grain that it names is where it says, with the honors that its
    record gives, and the heading's count agrees with the tree.
13. Asking for a flat's list changes nothing: no grain, record, order, undo or later season.
14. Every name that `species` gives a species, full or short, is taken by `house` and means that species.
15. Whether I leave by `quit` or by ending the input, the last line gives me the decade's seed.

## Other rules that a player would notice
The game's own `help`, `rules` and `species` pages (src/handbook.stet) give the rest.
- The tree starts with moss in A, a diva in E and a tank in H. New tenants are free, and bring no grains.
- There are three orders a season, and four seasons a year. Orders that aren't used don't carry over.
- `house` takes any start of a short name, a full name with both words whole, or the whole word `cushion`
  for moss, and answers them all alike. Nothing else is a name, not even `orchid` or `bromeliad`. A full
  name's second word is never taken for the flat, so `house diva orchid` is told to say who and where.
- Housing a species where it already lives is refused.
- A tenant that's evicted or starved out leaves its grains loose in its flat.
- The half that a moved tenant spills is rounded up. A leak's third is rounded down.
- Moving a tenant resets neither its growth nor its hunger. Pruning resets only its growth.
- A tenant is marked `!` after four seasons without a meal, two before it leaves.
- Overgrown moss is torn off like anything else, and then gives no shelter in that storm.
- Of two stocked tanks on the lowest floor that has any, the frog picks the one further right.
- When only some of the grains in a place move, those that landed first go first.
- The dust forecast is 60% to 150% of the truth, rounded down. The windward side that it names is always right.
- A forecast may name rain that its season never brings: a drought in the Great Rains, or a storm in
  the Dry Season. `rules` says that neither ever comes.
- A survey (`if`) takes the tree as this season's orders have left it, even with no orders left. Once
  the decade is over, one that's well formed is refused as `next` is.
- A survey supposes the forecast's number of grains, or a last word from 0 to 50, in digits alone.
  They're dealt in the repeating order A B A C B A B D when A and B are windward, and C D C A D C D B
  when C and D are. The frog leaves what she holds on A or C, whichever is windward.
- A rain's chance is given the forecast's rain and the time of year, by the odds that both are drawn
  with, to the nearest whole percent. The four needn't total 100, and a rain at 0% is still surveyed.
- A survey of one rain says what would befall each tenant in this order: "torn off", "flushed of N",
  "frog takes N", "flowers", "leaks N", "starved out". Nothing is said where N is 0. For a tenant other
  than moss that would remain and not flower, it adds the first that applies of "wrong light", "shaded"
  and "needs N more". N is from what the tenant holds at the season's end.
- Shade is judged when flowers are. So a neighbor who's torn off that season casts none, and nor does
  one who only becomes overgrown in it, but one who's starved out in it still does.
- A rain may be cut to two letters or more. An unknown rain, a number out of range or an extra word is
  refused in one line that says what to type.
- `help` shows `if`, and so does the line that counts the orders left, even when there are none.
- The most distinguished grain is the one spent on the most flowerings. Ties go to more spells as a
  frog, then to more tenancies, then to the earlier arrival.
- `grain J` lists the grains in J's tenant or loose in J, as this season's orders have left them, the
  most distinguished first. What the frog holds is in no flat. It's free, and works with no orders
  left and once the decade is over. `help` shows it.
- For a flat with no grains, the whole reply is "There are no grains in E.", even before any dust has
  landed, and whatever page is asked for. A single letter after K is told that there's no such flat.
- A list of up to 22 grains is one page. A longer one has 21 on a page, and then "Type grain J 2 for
  more.", until the rest fit. Every page's heading counts the whole flat. A page that the list doesn't
  have is refused in one line.
- The final report has the fortieth season's news directly under its heading, in the words of any
  season's report. It has no letters.
- The final verdict compares you with "the fig next door": the same tree and weather, with wisps in
  the crown, divas in the middle and jewels below, pruned when overgrown.
- A service record lists postings, and leaves out the falls between them. If the final report's
  summary is too long for the screen it omits whole years from the middle, and says so. `grain` pages
  through it all. A posting that doesn't fit on the rest of a page goes whole on the next.
- A posting is listed under the date when it began. A tenancy that ended in a later season, in any
  way, adds that date: "FLOWERED (Year 2, First Rains)." An order belongs to the season whose heading it
  was given under. "Still in post", a move that the grain went along on and a spell as a frog add none.
- In the summary, a flowering in a later year than its posting reads "diva (flowered in year 2)".
- A posting names every flat that its tenant carried the grain to.
- A season's report prints at most three letters, the most urgent first, and no topic or writer twice.
  A tenant writes from the flat that it's in now. One that's torn off or starved out may say goodbye.
- `retry` and `quit` don't ask first, since they have to be typed in full. `undo` doesn't take back a `retry`.
- The game ends at `quit` or at the end of its input. Either way it prints the same line, once, and exits
  with 0. Ctrl-C, and input or output that fails, end it without that line. A bad seed exits with 2.
