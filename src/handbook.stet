// The pages that explain the game. A rule's number that they give in digits comes from the rule
// itself. One in words, such as "ten years" or "half", has to be kept true by hand.
import unicode
import ./building
import ./game
import ./screen { Lines }
import ./species { Species }
import ./tree { Floor }
import ./weather

fn page(title: Str, aside: Str, body: Str) -> Lines {
  var lines: Lines = [screen.heading(title, aside)]
  for line in body.lines() { lines.push(line) }
  lines
}

pub fn notice(seed: u64) -> Lines {
  page(
    "Notice to all epiphytes",
    "seed {seed}",
    """
      You are the superintendent of a tree. Its entire income is phosphorus, shipped
      as dust from the Sahara by a supplier who does not answer letters. Dust lands at
      the top and rain carries it down, so one tenant's leak is the next one's living.
      You have ten years, in which to get as many flowerings as you can, preferably
      out of the same few grains.

      You may give {game.orders_a_season} orders a season:
        house wisp B   move a new tenant in, evicting any that's there
        move K A       move a tenant, or swap two; each spills half of its grains
        prune E        cut a tenant back; it drops all of its grains
        undo           withdraw the latest of this season's orders

        if, if storm   what the rain would do; if storm 8 supposes 8 grains of dust
        next           let the season pass
        look           see the tree (an empty line does too)
        species        who can live here, and what they need
        rules          how rain, flowers and the frog work
        grain 12       a grain's service record (with no number, the best so far)
        grain J        the grains that are in a flat, the most distinguished first
        retry          start this decade again, in the same weather
        help, quit     this notice, and the way out
      Most words can be cut to a letter, as in h w b. Press Enter to see the tree.
      """,
  )
}

pub fn rules() -> Lines {
  page(
    "House rules",
    "each season, in order",
    """
      1. DUST lands on the crown. Most comes in the Great Rains, and the windward side
         holds for a year. Rain forecasts are right {weather.right_in_ten} times in 10, else a step out.
         The Great Rains never bring a drought and the Dry Season never brings a
         storm, whatever the forecast says.
      2. RAIN. Each tenant feeds on what's loose in its flat, up to its appetite.
           drought   Nothing washes down. Only bromeliads can feed.
           showers   Leftovers drop one floor, and lie there until next season.
           downpour  Leftovers run to the ground, offered to each tenant on the way.
           storm     Like a downpour, but only moss can feed, and every tenant loses
                     all it holds, unless it's moss or lives directly below moss.
      3. THE FROG, in showers or a downpour, takes up to {building.frog_appetite} grains from the lowest tank
         that has any. Next season she leaves them somewhere in the crown.
      4. FLOWERS. A tenant with enough grains and the right light flowers. The grains
         it spends fall to the flat below as petals, as good as new.
      5. LEAKS. In showers or a downpour, a tenant that didn't flower leaks 1 grain in
         every {building.leaks_one_in} to the flat below. What reaches the ground is gone for good.
      6. GROWTH. After {building.overgrown_after} meals a tenant is overgrown (#) until you prune it. The flat
         below can't flower, and a storm will tear the tenant off the tree.
      7. HUNGER. After {building.leaves_after} seasons in a row without a meal, a tenant leaves (!).

      A tenant who is moved takes half of its grains along, even upstairs.
      """,
  )
}

table reference(species: Species) -> Str {
  :moss  => "A reservoir. Feeds in storms, and shelters itself and the flat below."
  :wisp  => "Lives on the roof and feeds in a drought. Cheap, but lets a lot go by."
  :tank  => "Catches plenty, feeds in a drought, and keeps the frog. Slow to flower."
  :diva  => "The mainstay of the middle floors, as it will tell you itself."
  :jewel => "Flowers in the gloom, on what everyone else has finished with."
}

pub fn applicants() -> Lines {
  var rows: List<List<Text>> = [["", "Appetite", "Grains a flower", "Flowers on"]]
  for species in Species.all {
    (cost, floors) = match species.bloom() {
      some(bloom) =>
        ("{bloom.cost}", Floor.all.filter(it => bloom.suits(it)).map(it => it.name).join(", "))
      none => ("-", "no floor at all")
    }

    rows.push([species.title, "{species.appetite}", cost, floors])
  }

  references = Species.all.map(species => species.name.pad_end(7) + reference(species))
  body =
    unicode.format_table(rows, [:left, :right, :right]).trim_end() + "\n\n" + references.join("\n")
  page("Applicants", "any can live on any floor", body)
}

test "each page fits one screen" {
  expect screen.fits(notice(u64.max_value()))
  expect screen.fits(rules())
  expect screen.fits(applicants())
}

test "the page of species gives the numbers that the game is played by" {
  expect applicants()[2..7] == [
    "cushion moss           8                -  no floor at all",
    "wisp bromeliad         2                3  crown",
    "tank bromeliad         6                6  crown, bough, fork, trunk",
    "diva orchid            3                4  bough, fork",
    "jewel orchid           2                2  trunk, foot",
  ]
}
