# Notice to All Epiphytes

A terminal game. You are the superintendent of one Amazon tree, whose entire income is Saharan dust
and whose every leak feeds the tenant below. Each season you read a doubtful forecast, and house,
move or prune up to three plants. After ten years you get a count of flowerings, and the service
record of your most distinguished grain:

    8 flowerings, 12 tenancies, twice a frog.
    Long ago  lake bed
    Year 4    Atlantic crossing, wisp (flowered)
    Year 5    diva (flowered), tank (flowered), tank
    Year 6    briefly a frog, wisp (flowered), diva (flowered)
    Year 7    moss, tank, briefly a frog, wisp (flowered), moss
    Year 8    tank (flowered), tank (flowered), the ground

## Playing

    stet build     # writes tmp/main
    tmp/main       # a decade chosen for you
    tmp/main 7     # the decade with seed 7

Type one command on each line. The opening notice lists them all, and `rules` and `species` explain
the rest. A first season might go:

    look
    house moss C
    house moss D
    house diva F
    next
    grain 1

Nothing is saved. `retry` starts the same decade again, and so does running it with the same seed.

## What's proved
- The books balance. They have exactly as many grains as the seed's weather has landed so far, and
  the loose, tenant, frog and ground figures add up to that.
- A grain's record starts in the Sahara, each entry starts where the last one ended, and no entry is
  ever changed, short of `undo` or `retry`. A grain's position is read from its record, and is never
  in a tenant who doesn't live there.
- A grain never climbs or skips a floor unless the frog or a moved tenant carries it, and it never
  leaves the ground.
- The decade's weather depends on the seed alone, nothing that you type changes the seed, and `undo`
  never goes back a season.
- An order is accepted exactly when it makes sense and you have one left. One that's refused changes
  nothing.
- No grain has flowered more often than the most distinguished one.

## What's only tested
- What a season does: feeding, leaks, flowers, storms, the frog, growth and hunger, and that the
  rain which does it is the rain that's reported.
- That each flowering which is counted was paid for in grains.
- The wording of reports, letters and service records, including the figures that they print.
- That every report fits 80 columns by 24 rows.
