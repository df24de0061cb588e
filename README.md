# Notice to All Epiphytes

A terminal game. You are the superintendent of one Amazon tree, whose entire income is Saharan dust
and whose every leak feeds the tenant below. Each season you read a doubtful forecast, and house,
move or prune up to three plants. After ten years you get a count of flowerings, and the service
record of your most distinguished grain:

    8 flowerings, 9 tenancies, once a frog.
    Long ago  lake bed
    Year 1    Atlantic crossing, wisp (flowered), diva (flowered in year 2)
    Year 2    tank (flowered), tank, briefly a frog, wisp (flowered)
    Year 3    diva (flowered)
    Year 4    tank (flowered), tank (flowered), jewel (flowered), the ground

## Playing

    stet build     # writes tmp/main
    tmp/main       # a decade chosen for you
    tmp/main 7     # the decade with seed 7

Type one command on each line. The opening notice lists them all, and `rules` and `species` explain
the rest. A first season might go:

    look
    house moss C
    house moss D
    house diva orchid F
    next
    grain 1

A species can be given by its full name or its short one.

Nothing is saved. `retry` starts the same decade again, and so does running it with the same seed.
Leave by `quit` or Ctrl-D, and the last line gives you that seed.

## Asking what the rain would do
`if`, or `i`, surveys the coming season for free, with the tree as your orders have left it. It
supposes the forecast's dust, and compares the four rains. Here it is with seed 2, after
`house tank A`, `house wisp B`, `house jewel F` and ten seasons:

    == SURVEY OF THE COMING SEASON =========================== Year 3, Dry Season ==
    Supposing 1 grain: A 1, B 0, C 0, D 0. The frog leaves 2 more on A.

    Rain      Chance  Flowerings  To ground
    drought      44%           1          0  Flowered: A.
    showers      52%           1          0  Flowered: A.
    downpour      4%           1          8  Flowered: A.
    storm         0%           0         26  Flushed: A E F H. Torn off: B.

Name a rain to see each flat, and end with a number from 0 to 50 to suppose that many grains. Two
letters of a rain are enough. This is `if downpour 8`:

    == SURVEY OF THE COMING SEASON =========================== Year 3, Dry Season ==
    Supposing 8 grains: A 3, B 3, C 1, D 1. The frog leaves 2 more on A.

    Rain      Chance  Flowerings  To ground
    downpour      4%           2          9

    Flat, afterwards  Eats  Meals  Notes
    A tank* 2/6          5      8  flowers
    B wisp*# 1/3         2     11  flowers
    C (vacant)
    D (vacant)
    E diva 3/4 +9        2      8  leaks 1, shaded
    F jewel 4            1      8  leaks 1, wrong light
    G (vacant)
    H tank 1/6 +1        1      9  frog takes 2, needs 5 more
    I (vacant) +1
    J (vacant)
    K (vacant)

    A tenant is overgrown (#) at 10 meals since it was housed or pruned.

Real dust is scattered at random and the frog picks her own perch, so a season may still surprise you.

## Asking which grains are in a flat
`grain E`, or `g e`, lists the grains in that flat for free, the most distinguished first. In the same
game as above:

    == GRAINS IN FLAT E ================================================ 3 grains ==
    No. 37, in the diva: 3 flowerings, 5 tenancies, once a frog.
    No. 44, in the diva: 1 flowering, 2 tenancies.
    No. 74, loose: 0 flowerings, 1 tenancy.

More than 22 grains don't fit one screen, so they come in pages, and `grain E 2` is the second.

## What's proved
The proofs are about the game's state. Reading what you type is only tested, and so is putting the
state into words, as in the picture of the tree or a service record. The proofs don't rule out a crash.

The books
- They balance. They have exactly as many grains as the seed's weather has landed so far, and the
  loose, tenant, frog and ground figures add up to that.
- A grain's entries in the books start in the Sahara, each starts where the last one ended, and none is
  ever changed, short of `undo` or `retry`. A grain is wherever its last entry left it, which is never
  in a tenant who doesn't live there.
- A grain never climbs or skips a floor unless the frog or a moved tenant carries it, and it never
  leaves the ground. A tenant carries grains only on a move order, and only between the two flats
  that it names. The frog sets grains down only in the crown, where that season's weather says.

Orders
- An order is refused if you have none left, if the decade is over, or if it would house a species where
  it already lives, move or prune nobody, or move a tenant to its own flat. Any other is accepted.
- A refused order changes nothing, not even what `undo` would do. Nor does a line that isn't understood,
  or a command that only reads, such as `if` or `grain J`.
- An accepted order changes only the tenants that it names. A move keeps their growth and hunger, and
  pruning resets only growth. The books get an entry, of the right kind and date, for each grain that
  it evicts, prunes, spills or carries, and no others.
- `undo` brings back exactly the game as it was before the latest order, and never goes back a season.

Seasons
- `next` passes exactly one season, until there have been forty. Each season starts with three orders.
- The decade's weather depends on the seed alone, and nothing that you type changes the seed. The rain
  forecast is at most a step out, and the dust forecast is 60% to 150% of the truth, rounded down.
- The Great Rains never bring a drought, and the Dry Season never brings a storm.
- Each season's dust lands in the crown, on the flats that its weather gives.
- No entry contradicts its season's rain. Nothing washes down in a drought, only bromeliads feed in a
  drought and only moss in a storm, only a storm flushes or tears off, and leaks and the frog's meals
  need showers or a downpour. That these do happen, and to how many grains, is only tested.
- The frog never holds more than two grains. After showers or a downpour she has at least one, unless
  every tank is empty.
- Each flowering that's counted was paid for in full, and no grain is spent on one that isn't counted.

Surveys
- A well-formed survey is refused exactly when the decade is over.
- Its page is worked out from your question, the tenants, the books so far and the forecast, and from
  nothing else. So neither the seed nor the weather to come can show in it. The forecast includes the
  year's windward side, even when it reads "Little or no dust".
- A survey tries the season on a copy of the tree. If the rain and the frog come as it supposed, and the
  grains land where and in the order that it dealt them, the real season leaves the same tenants, books
  and news as that trial. That it tries the rain and dust that you asked for, and reports the trial
  rightly, is only tested. So is dust that lands in another order.
- A rain's chance is 0% exactly when its time of year never brings it, or it's more than a step from
  the forecast. The other percentages, and that the page prints the right ones, are only tested.

A flat's list of grains
- `grain J` is answered from flat J as it is now, even with no orders left or after the decade.
- The grains that are picked for it are just those loose in the flat or in the tenant who lives there,
  each once, in order of distinction. Putting them into lines and pages is only tested.
- Its heading counts all of the flat's grains, held and loose. That the picture of the tree shows the
  same number is only tested.
- Each page has at most 23 lines.

Reports
- Grains are ranked for distinction by flowerings, then spells as a frog, then tenancies, and then by
  which arrived first. Counting those honors is only tested.
- `grain N` is answered from grain N's record, and a bare `grain` from the most distinguished grain's,
  if that page exists.
- A record's postings are divided into pages in order, each once and whole. That the page you ask for
  is the one printed is only tested.
- Unless a letter is a farewell, the species that signs it lives in the flat that it's from.
- The final report and each page of a record have at most 23 lines. So do a season's report, if its
  news wraps to at most five, and the reply to an order, if its receipt wraps to at most ten.

## What's only tested
Most of these are compared over whole random decades with a plain model (src/model.tests and
src/chronicle.tests), which shares none of the game's rules. It does use the game's weather.
- The rest of what a season does: how much is eaten and leaked, how far the rain runs, when a tenant
  flowers, shade, shelter, which tank the frog picks, growth and hunger, who is torn off or starved
  out, and which grains go first.
- Every word and date of a service record and its summary. The dates of flowerings are also read back,
  and compared with each season's news.
- The news and figures in a season's report and in the final report, including the number of its
  grain and the fig's count.
- Every figure and note in a survey, and the dust and perch that it supposes. Its flats and its grains
  to the ground are also compared with the next report, in real seasons that came as it supposed. Its
  chances are compared with a table worked by hand, and with the weather of 10,000 decades.
- Every line of every flat's list, after each order and season, and that its heading's count is the one
  printed in the tree. That its pages give each grain once is also tested for 0 to 130 grains.
- That a letter's topic is true of its writer, and that the most urgent come first.
- That a summary which is too long for the screen leaves out only whole years.
- That every reply fits 80 columns by 24 rows, beyond the heights above.
- Reading commands, `retry`, the wording of receipts, and the verdict.
- That `house` takes every name on the page of species, full or short, and answers them alike.
- That the last line gives the seed, once, whether you leave by `quit` or by ending the input.
- That every command which `help` shows is understood, that `rules` and `species` truly say who feeds
  in which rain, and that `rules` names just the rain that never comes. These tests read the pages'
  own words. The rest of their prose isn't checked against the game.
- How often the forecast is right, that the wind holds for a year, and that seed 7 keeps its weather
  from one build to the next.

## What's checked as it runs
The game stops with a panic, and doesn't print something false, if it's asked to move more grains than
a place has, finds no grain to honor after ten years, has fewer than three lines left for that grain's
summary, meets a posting that's taller than a page, is about to list a grain that's in no flat, or is
asked for the chances after a forecast that can't be made. No test has reached any of these.
A posting still fits if all 120 orders of a decade move its tenant.
