# Notice to All Epiphytes

This is a terminal game about making a little go a long way. You are the superintendent of one Amazon
tree, whose tenants are mosses, orchids and bromeliads. Their entire income is dust from the Sahara.
It lands at the top and rain carries it down, so one tenant's leak is the next one's living. You have
ten years to get as many flowerings as you can, by having each grain used many times on its way to
the ground.

## How to play

    stet build     # writes tmp/main
    tmp/main       # plays a decade that's chosen for you
    tmp/main 2     # plays the decade with seed 2

Each season you read a doubtful forecast, give up to three orders, and let the season pass. Type one
command on each line.

| Command | What it does |
|-|-|
| `house wisp B` | Moves a new tenant into a flat, and evicts any that's there. |
| `move K A` | Moves a tenant, or swaps two. Each spills half of its grains. |
| `prune E` | Cuts a tenant back, so that it casts no shade. It drops its grains. |
| `undo` | Withdraws the latest of this season's orders. |
| `next` | Lets the season pass. |
| `look` | Shows the report again. |
| `if`, `if storm 8` | Surveys what each rain would do, or a storm with 8 grains of dust. |
| `grain 12`, `grain` | Shows that grain's service record, or the most distinguished grain's. |
| `grain E` | Lists the grains in a flat, the most distinguished first. |
| `help`, `rules`, `species` | Explain the commands, the seasons and the plants. |
| `retry` | Starts the decade again, in the same weather. |
| `quit` | Ends the game and tells you its seed. So does Ctrl-D. |

Only `house`, `move` and `prune` cost an order. Nothing is saved, but a seed always brings the same
weather. `retry` and `quit` have to be typed in full, since they don't ask first and can't be undone.

## An example
Run `tmp/main 2`, and give these three orders. Each is acknowledged, and the tree is drawn.

    house tank A
    house wisp B
    house jewel F

Then type `next` ten times. The tenth prints this report. Each flat drips along the lines into the one
below it, and K drips on the ground.

    == YEAR 3 OF 10, DRY SEASON =================================== 13 flowerings ==
    Last season: a downpour (not showers). 10 grains landed, 13 reached the ground.
    Flowered: H.

    crown A tank 3/6        B wisp# 2/3       C (vacant)        D (vacant)
          +-----------------'                 |                 |
    bough E diva 2/4 +1                       F jewel 4         G (vacant)
          |                                   +-----------------'
    fork  H tank* 2/6 +1                      I (vacant) +2
          +-----------------------------------'
    trunk J (vacant) +6
          |                        1/4 grains held/needed to flower   +2 lying loose
    foot  K (vacant)               * just flowered   # overgrown   ! about to leave

    Books: 103 landed = 10 loose + 13 in tenants + 2 in frog + 78 on the ground

    B, wisp: "Am catching the wind rather. Bring scissors."
    E, diva: "I do not perform under somebody's hem. Have upstairs pruned."
    F, jewel: "It's awfully bright. Might I have the trunk, or the foot?"

    No reply from the Sahara. You enclose a stamped envelope.
    Forecast: probably showers. About 1 grain, mostly on A and B.
    3 orders left: house SPECIES FLAT, move FLAT FLAT, prune FLAT. Or next, if, help

The diva in E is shaded by the overgrown wisp in B. Type `prune B`, and then `if downpour 8`, to see
what a downpour with 8 grains of dust would do now:

    == SURVEY OF THE COMING SEASON =========================== Year 3, Dry Season ==
    Supposing 8 grains: A 3, B 3, C 1, D 1. The frog leaves 2 more on A.

    Rain      Chance  Flowerings  To ground
    downpour      4%           2          9

    Flat, afterwards  Eats  Meals  Notes
    A tank* 2/6          5      8  flowers
    B wisp 2/3           2      1  needs 1 more
    C (vacant)
    D (vacant)
    E diva* 1/4 +6       3      8  flowers
    F jewel 4            1      8  leaks 1, wrong light
    G (vacant)
    H tank 2/6 +4        2      9  frog takes 2, needs 4 more
    I (vacant) +1
    J (vacant)
    K (vacant)

    A tenant is overgrown (#) at 10 meals since it was housed or pruned.

Real dust is scattered at random and the frog picks her own perch, so a season may still surprise you.
Every grain has a service record, and `grain 37` prints that of one in the diva:

    == SERVICE RECORD OF GRAIN 37 =================================== page 1 of 1 ==
    3 flowerings, 5 tenancies, once a frog.

    Long ago              A diatom. Then lake bed, in Chad, for some 6,000 years.
    Year 1, First Rains   Crossed the Atlantic in 8 days. Landed on B.
    Year 1, First Rains   Wisp bromeliad in B. FLOWERED (Year 2, Great Rains).
    Year 2, Late Rains    Diva orchid in E. FLOWERED.
    Year 2, Dry Season    Tank bromeliad in H. Eaten (Year 2, First Rains).
    Year 2, First Rains   Briefly a frog. Set down in the crown, on A.
    Year 3, Great Rains   Tank bromeliad in A. FLOWERED.
    Year 3, Late Rains    Diva orchid in E. Still in post.

Type `next` thirty more times, and the last prints the final report. You can do much better than this.

    == TEN YEARS' ACCOUNTS, SEED 2 ================================ 19 flowerings ==
    Last season: a downpour. 7 grains landed, 7 reached the ground.
    Flowerings: wisp 10, tank 5, diva 4, jewel 0. The moss abstained.
    The fig next door, run by the manual in the same weather, had 123.
    The ground thanks you for your many generous donations.
    Books: 334 landed = 0 loose + 0 in tenants + 0 in frog + 334 on the ground

    == YOUR MOST DISTINGUISHED GRAIN ===================================== no. 19 ==
    5 flowerings, 8 tenancies, 3 times a frog.
    Long ago  lake bed
    Year 1    Atlantic crossing, tank, briefly a frog, tank (flowered)
    Year 2    diva (flowered), tank, briefly a frog, wisp (flowered)
    Year 3    diva (flowered), tank, briefly a frog, tank (flowered)
    Year 4    the ground

    Type grain for its full record, retry for the same weather again, or quit.

## What's proved
`stet prove --thorough` proves these things of the game's state, for every seed and every way of
playing. It doesn't prove that the game never crashes.
- The books balance. They have just the grains that the weather has landed, each in one place.
- A grain's entries in the books start in the Sahara, have no gaps and end where the grain is. Only
  `undo` and `retry` take any back.
- A grain never climbs or skips a floor unless the frog or a moved tenant carries it, and it never
  leaves the ground.
- The weather depends on the seed alone, and the rain forecast is at most a step out.
- Nothing happens to a grain that its season's weather rules out, and each flowering that's counted was
  paid for in grains.
- An order is refused exactly when NOTES.md says so, and then changes nothing. An accepted one changes
  only the tenants that it names, and `undo` takes it back exactly. Asking a question changes nothing.
- A survey is worked out from your question, the tree, its books and the forecast alone. Its trial of
  a rain ends as the real season does, if the rain, the frog and each grain in turn come as supposed.
- The grain that's picked as the most distinguished has the best honors. The grains that are picked for
  a flat's list are just those in the flat, each once and in order.
- The final report, and each page of a record or a list, has at most 23 lines. That rests on two checks
  on every call, which would stop the game: that a summary has room, and that a paragraph fits a page.

## What's only tested
`stet test --thorough --scripts` tests the rest. Much of it is compared, over whole random decades, with
a plain model of the game (src/model.tests and src/chronicle.tests), which borrows the game's weather
but none of its rules. These things aren't proved:
- Tenants eat, leak, flower, shade, grow and starve when they should, and by the right amounts.
- The screen tells the truth about the state. That covers the tree, news, letters, surveys, lists,
  service records and the final report, and the counting of a grain's honors.
- Every reply fits 80 columns by 24 rows.
- What you type is read rightly, `retry` starts afresh, and leaving tells you the seed.
- The forecast and a survey's chances are right as often as they say.
- The game's own pages give true commands and names, and truly say who feeds in which rain and which
  rain never comes. The rest of their prose isn't checked at all.
