import ./chronicle { Chronicle }
import ./game { orders_a_season }
import ./grains { grain_with, in_the_frog }
import ./ledger { Event, Ledger }
import ./model
import ./plays { play_restlessly, play_both }
import ./ranking
import ./reading { rejoined, unwrapped }
import ./species { Species }
import ./summary
import ./tree { Flat }

fn career_lines(grain: Grain, past: [Weather]) -> Lines { career(grain, past).join([]) }

test "a career is told a posting at a time" {
  grain = grain_with([
    :absorbed(:a, :moss),
    :leaked(:a, :moss),
    :absorbed(:e, :diva),
    :flowered(:e, :diva),
    :absorbed(:h, :tank),
    :swallowed(:h),
    :returned(:c),
    :washed(:c),
    :absorbed(:f, :moss),
    :carried(:f, :k, :moss),
    :dropped(:k, :moss, :pruned),
    :washed(:k),
  ])
  past = weather.decade(7)

  expect ranking.honors(grain) == "1 flowering, 4 tenancies, once a frog"
  expect career_lines(grain, past) == [
    "Long ago              A diatom. Then lake bed, in Chad, for some 6,000 years.",
    "Year 1, Great Rains   Crossed the Atlantic in {past[0].crossing_days} days. Landed on A.",
    "Year 1, Late Rains    Cushion moss in A. Leaked (Year 1, Dry Season).",
    "Year 1, First Rains   Diva orchid in E. FLOWERED (Year 2, Great Rains).",
    "Year 2, Late Rains    Tank bromeliad in H. Eaten (Year 2, Dry Season).",
    "Year 2, Dry Season    Briefly a frog. Set down in the crown, on C.",
    "Year 3, Late Rains    Cushion moss in F, later in K. Lost to pruning (Year 3,",
    "                      First Rains).",
    "Year 4, Great Rains   Reached the ground, and retired from public life.",
  ]
  expect summary.by_year(grain, 5) == [
    "Long ago  lake bed",
    "Year 1    Atlantic crossing, moss, diva (flowered in year 2)",
    "Year 2    tank, briefly a frog",
    "Year 3    moss",
    "Year 4    the ground",
  ]
  expect summary.by_year(grain, 4) == [
    "Long ago  lake bed",
    "Year 1    Atlantic crossing, moss, diva (flowered in year 2)",
    "...       (and so on: see the full record)",
    "Year 4    the ground",
  ]
  expect summary.by_year(grain, 3)
    == ["Long ago  lake bed", "...       (and so on: see the full record)", "Year 4    the ground"]
}

test "a career tells of every flower and frog, and ends where the grain is" (seed: u64, whim: u64) {
  game = play_restlessly(seed, whim, _ => {})
  for grain in game.building.ledger.grains {
    printed = career_lines(grain, game.past_weather())
    lines = rejoined(printed)
    expect lines.count(it => it.ends_with("FLOWERED.") or it.contains("FLOWERED (Year "))
      == ranking.flowerings(grain)
    expect lines.count(it => it.contains("a frog")) == ranking.spells_as_frog(grain)
    expect printed.all(it => screen.fits([it]))

    last = lines[lines.size - 1]
    match grain.place() {
      :ground => expect last.contains("Reached the ground")
      :loose(flat) => expect last.contains("Lying loose on {flat.letter}")
      :tenant(flat, species) => expect last.contains(capitalized(species.title))
        and last.ends_with(" {flat.letter}. Still in post.")
      :frog => expect last.ends_with("Currently a frog.")
      :sahara => panic("it has landed")
    }
  }
}

test "a long record is split into pages that fit, with nothing left out" {
  var events = List<Event>()
  for _ in 0..13 { events += in_the_frog + [:returned(:a)] }
  grain = grain_with(events)
  past = weather.decade(7)
  first = page(630, grain, past, 1) else panic("there are two pages")
  second = page(630, grain, past, 2) else panic("there are two pages")

  expect screen.fits(first) and screen.fits(second) and page(630, grain, past, 3) is none
  expect first.last() == "Type grain 630 2 for more."
  expect first[3..first.size - 1] + second[3..] == career_lines(grain, past)
}

fn compare_with_chronicle(seed: u64, whim: u64) {
  (game, model) = play_both(seed, whim, (_, _) => {})
  skies = weather.decade(seed)
  for at, grain in game.building.ledger.grains {
    told = Chronicle(model.specks[at], skies)
    expect rejoined(career_lines(grain, game.past_weather())) == told.career
    expect "{ranking.honors(grain)}." == told.honors()
    expect unwrapped(summary.by_year(grain, 99)) == told.summary()
  }
}

test "every word of a record is what happened to that grain in the model" (seed: u64, whim: u64) {
  compare_with_chronicle(seed, whim)
}

// game.tests shows that these decades have every kind of mishap.
test "every mishap is told as what it was" {
  seed = u64(each(0..30))
  compare_with_chronicle(seed, seed)
}

test "the longest posting with one move fits the screen" {
  (species, mishap) = (each(Species.all), each(Mishap.all))
  grain =
    grain_with([:absorbed(:a, species), :carried(:a, :k, species), :dropped(:k, species, mishap)])
  expect screen.fits(career_lines(grain, weather.decade(7)))
}

test "a record names every flat where a tenant had the grain, in order" (moves: List<Flat>) {
  var ledger = Ledger(), visited: List<Flat> = [:a]
  ledger.land(:a)
  ledger.post(:absorbed(:a, :tank), 1)
  for flat in moves {
    here = visited[visited.size - 1]
    if flat == here { continue }
    ledger.post(:carried(here, flat, :tank), 1)
    visited.push(flat)
  }

  // The first two lines are the lake bed and the crossing.
  posting = career_lines(ledger.grains[0], weather.decade(7))[2..]
  words = unwrapped(posting).words().map(word => word.trim_chars(ascii_set(",.")))
  expect words.filter_map(word => Flat.all.first_where(it => it.letter == word)) == visited
  expect posting.all(line => screen.fits([line]))
}

// When a reader of the full record would say that each flowering came: at the date beside it, or
// else at its posting's.
fn flowering_dates(career: Lines) -> List<Text> {
  var dates = List<Text>()
  for posting in rejoined(career) {
    rest = posting.cut_text("FLOWERED").1 else continue
    dates.push(rest.strip_prefix(" (")?.strip_suffix(").") else posting[..22].trim())
  }

  dates
}

// The same for a reader of the summary, which has only years.
fn flowering_years(lines: Lines) -> List<Int> {
  var years = List<Int>()
  for row in rejoined(lines) {
    for rest in row.split_text("(flowered").list()[1..] {
      year = rest.cut(')').0.strip_prefix(" in year ") else row["Year".size..10].trim()
      years.push(year.to_int() else panic("a year is a number"))
    }
  }

  years
}

test "records and summaries date each flowering as the season's news did" (seed: u64, whim: u64) {
  var spent = List<Size>()  // a season for each grain that a flowering in the news cost
  game = play_restlessly(seed, whim, playing => {
    // After an order, the news is still that which was counted before it.
    if playing.orders_left < 3 { return }
    for incident in playing.incidents.filter(it => it.fortune == :flowered) {
      price = model.price(incident.species, incident.flat) else panic("it flowered there")
      spent.grow_by(price, playing.season() - 1)
    }
  })

  grains = game.building.ledger.grains
  expect grains
      .flat_map(grain => flowering_dates(career_lines(grain, game.past_weather())))
      .sorted()
    == spent.map(season => chronicle.date(season)).sorted()
  expect grains.flat_map(grain => flowering_years(summary.by_year(grain, 99))).sorted()
    == spent.map(season => season / 4 + 1)
}

// A grain that lodges in a tank again and again, and in each tenancy goes along on this many moves.
fn carried_about(moves: [Size], first_season: Size = 0) -> Grain {
  var ledger = Ledger(), here = Flat.a
  ledger.land(here)
  for _ in 0..first_season { ledger.close_season() }
  for count in moves {
    ledger.post(:absorbed(here, :tank), 1)
    for _ in 0..count {
      there: Flat = if here == :a { :b } else { :a }
      ledger.post(:carried(here, there, :tank), 1)
      here = there
    }

    ledger.close_season()
    ledger.post(:dropped(here, :tank, :flushed), 1)
  }

  ledger.grains[0]
}

fn expect_whole_postings(grain: Grain) {
  past = weather.decade(7)
  var bodies = List<Lines>()
  while page(1, grain, past, bodies.size + 1) is some(lines) {
    expect screen.fits(lines)
    bodies.push(lines[3..].filter(line => not line.starts_with("Type grain")))
  }

  expect bodies.join([]) == career_lines(grain, past)
  for at, body in bodies {
    expect not body[0].starts_with(" ")

    // A page is only turned for a posting that doesn't fit on it.
    first_height = 1 + (body[1..].find_where(line => not line.starts_with(" ")) else body.size - 1)
    expect at == 0 or bodies[at - 1].size + first_height > 19
  }
}

const orders_a_decade = orders_a_season * weather.seasons
type Moves = Size where it <= orders_a_decade

test "a record's pages give every posting once and whole" (moves: List<Moves>) {
  expect_whole_postings(carried_about(moves.map(it => Size(it))))
}

// No employer, ending or date has a longer name than these.
test "a posting fits on a page, even if every order of the decade moved its tenant" {
  expect_whole_postings(carried_about([each(0..=orders_a_decade)], first_season: 38))
}
