# Notes

## Open questions about the spec
None.

## Rules that must always hold
1. The books balance. Every grain that has landed is in exactly one place: loose on a branch, in a
   tenant, in the frog or on the ground. None comes from anywhere but the Sahara, and none vanishes.
2. A grain's service record is true. It has no gaps, it's never rewritten, it ends where the grain
   is now, and it names only tenants who really had the grain. Every tenancy that has ended shows
   the season when it really ended, and no flowering in the summary is put in the wrong year. Its
   pages, read in order, give every posting once and whole.
3. Phosphorus runs downhill, one flat at a time, unless the frog or I carry it. What reaches the
   ground stays there.
4. The same seed gives me the same dust, rain and forecasts, whatever I decide.
5. An order that's refused, a survey and a flat's list cost me nothing and change nothing: no grain,
   record, order, undo or later season.
6. Every report, survey and list fits one screen: 80 columns by 24 rows, one of them left for typing.
7. Every command that `help` shows is understood, and `rules` truly says who feeds in which rain.
8. A survey is true. If the rain, dust and frog come as it supposed, the season does exactly what it said.
9. A survey gives nothing away. Two games that have looked the same so far, but for the seed, get the
   same survey, whatever weather is really coming. "Looked the same" covers service records as well
   as reports.
10. A flat's list of grains is true. Each grain that it names is where it says, with the honors that its
    record gives, and the heading's count agrees with the tree.
11. `house` takes every name that `species` gives a species, and answers them all alike: a full name with
    both words whole, or any start of a short name. The whole word `cushion` means moss too. Nothing else
    is a name, not even `orchid` or `bromeliad`. A full name's second word is never taken for the flat,
    so `house diva orchid` is told to say who and where.
12. Whether I leave by `quit` or by ending the input, the same last line gives me the decade's seed, once,
    and the game exits with 0. Ctrl-C, and input or output that fails, end it without that line.

## Other rules that a player would notice
README.md and the game's own `help`, `rules` and `species` pages (src/handbook.stet) give the rest.

### Orders and seasons
- The tree starts with moss in A, a diva in E and a tank in H. New tenants are free, and bring no grains.
- There are four seasons a year. Orders that aren't used don't carry over.
- An order is refused if the decade is over or none are left, or if it would house a species where it
  already lives, move or prune nobody, or move a tenant to its own flat.
- A tenant that's evicted or starved out leaves its grains loose in its flat.
- The half that a moved tenant spills is rounded up. A leak's third is rounded down.
- Moving a tenant resets neither its count of meals nor its hunger. Pruning resets only its meals.
- A tenant is marked `!` after four seasons without a meal, two before it leaves.
- Overgrown moss is torn off like anything else, and then gives no shelter in that storm.
- Shade is judged when flowers are. So a neighbor who's torn off that season casts none, and nor does
  one who only becomes overgrown in it, but one who's starved out in it still does.
- Of two stocked tanks on the lowest floor that has any, the frog picks the one further right.
- When only some of the grains in a place move, those that landed first go first.

### Weather and surveys
- A bad seed exits with 2.
- The dust forecast is 60% to 150% of the truth, rounded down. The windward side that it names is always right.
- A forecast may name rain that its season never brings: a drought in the Great Rains, or a storm in
  the Dry Season.
- A survey (`if`) takes the tree as this season's orders have left it. It works with no orders left, and
  the line that counts them always shows it. Once the decade is over, one that's well formed is refused
  as `next` is.
- A survey's rain may be cut to two letters or more, and its number of grains is 0 to 50, in digits
  alone. An unknown rain, a number out of range or an extra word is refused in one line that says what to type.
- A survey supposes the forecast's number of grains, unless its last word gives one. They're dealt in the
  repeating order A B A C B A B D when A and B are windward, and C D C A D C D B when C and D are. The
  frog leaves what she holds on A or C, whichever is windward.
- A rain's chance is given the forecast's rain and the time of year, by the odds that both are drawn
  with, to the nearest whole percent. The four needn't total 100, and a rain at 0% is still surveyed.
- A survey of one rain says what would befall each tenant in this order: "torn off", "flushed of N",
  "frog takes N", "flowers", "leaks N", "starved out". Nothing is said where N is 0. For a tenant other
  than moss that would remain and not flower, it adds the first that applies of "wrong light", "shaded"
  and "needs N more". N is from what the tenant holds at the season's end.

### Records and lists
- The most distinguished grain is the one spent on the most flowerings. Ties go to more spells as a
  frog, then to more tenancies, then to the earlier arrival.
- A service record lists postings, and leaves out the falls between them. A posting names every flat
  that its tenant carried the grain to. One that doesn't fit on the rest of a page goes whole on the next.
- A posting is listed under the date when it began. A tenancy that ended in a later season, in any
  way, adds that date: "FLOWERED (Year 2, First Rains)." An order belongs to the season whose heading it
  was given under. "Still in post", a move that the grain went along on and a spell as a frog add none.
- `grain J` lists the grains in J's tenant or loose in J, as this season's orders have left them. What the
  frog holds is in no flat. It works with no orders left, and once the decade is over.
- For a flat with no grains, the whole reply is "There are no grains in E.", even before any dust has
  landed, and whatever page is asked for. A single letter after K is told that there's no such flat.
- A list of up to 22 grains is one page. A longer one has 21 on a page, and then "Type grain J 2 for
  more.", until the rest fit. Every page's heading counts the whole flat. A page that the list doesn't
  have is refused in one line.

### Reports
- A season's report prints at most three letters, the most urgent first, and no topic or writer twice.
  A tenant writes from the flat that it's in now. One that's torn off or starved out may say goodbye.
- The final report has the fortieth season's news directly under its heading, in the words of any
  season's report. It has no letters.
- The final verdict compares you with "the fig next door": the same tree and weather, with wisps in
  the crown, divas in the middle and jewels below, pruned when overgrown.
- In the final report's summary, a flowering in a later year than its posting reads "diva (flowered in
  year 2)". A summary that's too long for the screen omits whole years from the middle, and says so.
