// These tests are grouped by subject. A new one goes under the heading that it belongs to.
import random
import ./chronicle { Chronicle }
import ./model { Model }
import ./plays { play_both, random_plan }
import ./reading { rejoined, unwrapped }
import ./species { Species }
import ./tree { Flat }
import ./typing { mixed_tenants, played, type_lines }
import ./weather

// ---- Orders, undo and retry ----

test "an order is acknowledged, and the tree is drawn again" {
  var session = Session(7)
  reply = session.answer("house jewel A")

  expect reply[..2] == [
    "A jewel orchid moves into A. It won't flower in that light. The moss is evicted,",
    "and loses its deposit.",
  ]
  expect reply[3].starts_with("crown A jewel 0 ")
    and reply[reply.size - 1].starts_with("2 orders left")
  expect session.answer("move E H")[0] == "The diva goes from E to H. The tank goes from H to E."
  expect session.answer("prune H")[0] == "The diva in H is cut back, and drops 0 grains."
  expect session.answer("prune E") == ["You've given this season's orders. Type next, or undo."]
}

test "a full name houses a species just as its short name does" {
  var in_full = Session(7), in_short = Session(7)
  replies = type_lines(edit in_full, [
    "house tank bromeliad B",
    "H Diva  Orchid f",
    "house cushion moss C",
    "house jewel orchid J",
    "undo",
    "house jewel orchid J",
  ])

  expect replies[0][0].starts_with("A tank bromeliad moves into B.")
  expect replies[..3] == type_lines(edit in_short, ["house tank B", "house diva F", "house moss C"])
  expect replies[3] == ["You've given this season's orders. Type next, or undo."]
  expect replies[5][0].starts_with("A jewel orchid moves into J.")
}

test "cushion means moss" {
  var session = Session(7)
  replies = type_lines(edit session, ["house wisp bromeliad D", "house cushion G"])

  expect replies[1][0].starts_with("A cushion moss moves into G.")
  expect replies[0][0].starts_with("A wisp bromeliad moves into D.")
  expect replies[1].any(line => line.starts_with("1 order left"))
}

test "this season's orders can be withdrawn, but not last season's" {
  var session = played(7, ["house wisp C", "next"])
  at_the_start = copy session.game
  _ = type_lines(edit session, ["prune A", "prune K", "move A D", "house tank C"])
  for _ in 0..3 {
    expect session.answer("undo")[0].starts_with("The order is withdrawn.")
  }

  expect session.answer("undo") == ["There's no order to withdraw this season."]
  expect session.game == at_the_start
}

test "a retry starts the same decade again, whether or not it had ended" {
  var session = Session(7)
  for _ in 0..each(3, 40) { _ = type_lines(edit session, ["house wisp C", "next"]) }

  expect session.answer("retry") == Session(7).look()
  expect session.game == Game(7)
}

test "undo doesn't take back a retry" {
  var session = played(7, ["house wisp C", "retry"])
  expect session.answer("undo") == ["There's no order to withdraw this season."]
}

test "once the decade is over, only its records can be read" {
  var session = played(7, seasons: 40)

  expect session.answer(each("next", "house wisp C"))
    == ["Your ten years are up. Type retry to have them again."]
  expect session.answer("look")[0].contains("TEN YEARS' ACCOUNTS, SEED 7")
  expect session.answer("grain")[0].contains("SERVICE RECORD")
}

// ---- Mistakes ----

const no_such_flat = "There's no such flat. They run from A to K."

test "a mistake is explained, and costs nothing" {
  (line, message) = each(
    ("prune B", "Nobody lives in B."),
    ("house moss A", "There's already a cushion moss in A."),
    ("house", "Say who and where, as in: house wisp B"),
    ("write to the Sahara", "The office has no form for that. Type help for a list."),
  )
  var session = Session(7)

  expect session.answer(line) == [message]
  expect session.look() == Session(7).look()
}

test "every mistake's message fits the screen" {
  expect screen.fits([each(commands.Mistake.all).message])
}

test "a full name is refused as its short name is, and what's only like a name isn't one" {
  who_and_where = "Say who and where, as in: house wisp B"
  no_such_species = "No such species has applied. Try moss, wisp, tank, diva or jewel."
  (line, message) = each(
    ("house tank bromeliad H", "There's already a tank bromeliad in H."),
    ("house tank bromeliad Z", no_such_flat),
    ("house diva orchid", who_and_where),
    ("house cushion moss", who_and_where),
    ("house orchid F", no_such_species),
    ("house bromeliad B", no_such_species),
    ("house c B", no_such_species),
    ("house diva bromeliad F", who_and_where),
    ("house tank brom B", who_and_where),
    ("house moss B C", who_and_where),
  )
  var session = Session(7)

  expect session.answer(line) == [message]
  expect session.game == Game(7)
}

test "a mistyped grain or flat is told that either will do" {
  var session = Session(7)
  expect session.answer(each("grain AB", "grain J x", "grain J 1 1", "grain 1 2 3"))
    == ["Say which grain or flat, and perhaps which page, as in: grain 12 2 or grain J"]
  expect session.answer("grain L") == [no_such_flat]
}

test "a move to the same flat is refused for who lives there, or for nobody living there" {
  var session = Session(7)

  expect session.answer("move A A") == ["There's already a cushion moss in A."]
  expect session.answer("move B B") == ["Nobody lives in B."]
}

test "with no orders left, an order is refused for that, unless it's mistyped" {
  var session = played(7, ["house wisp B", "house wisp C", "house wisp D"])

  expect session.answer(each("prune K", "house wisp B"))
    == ["You've given this season's orders. Type next, or undo."]
  expect session.answer("prune Z") == [no_such_flat]
}

test "once the decade is over, an order is refused for that, unless it's mistyped" {
  var session = played(7, seasons: 39)
  _ = type_lines(edit session, ["house jewel K", "next"])

  expect session.answer("undo") == ["There's no order to withdraw this season."]
  expect session.answer("prune B") == ["Your ten years are up. Type retry to have them again."]
  expect session.answer("prune Z") == [no_such_flat]
}

test "where there are no grains, that's said, whatever page is asked for" {
  var session = Session(7)

  expect session.answer(each("grain E 0", "grain E 5")) == ["There are no grains in E."]
  expect session.answer("grain 5 9") == ["No dust has landed yet."]
}

test "a survey's number of grains may have leading zeros, but no sign" {
  var session = Session(7)
  reply = session.answer("if 008")

  expect reply == session.answer("if 8") and reply[1] == "Supposing 8 grains: A 1, B 1, C 3, D 3."
  expect session.answer("if +8")
    == ["Say which rain, or 0 to 50 grains, or both in that order, as in: if storm 30"]
}

test "retry has to be typed in full, and alone" {
  var session = Session(7)
  expect session.answer(each("re", "retry 8"))
    == ["The office has no form for that. Type help for a list."]
}

// ---- The handbook ----

test "each page of the handbook comes up under its own word" {
  (word, title) =
    each(("help", "NOTICE TO ALL"), ("rules", "HOUSE RULES"), ("species", "APPLICANTS"))
  var session = Session(7)
  expect session.answer(word)[0].starts_with("== {title} ")
}

test "a question mark brings up what help does" {
  var session = Session(7)
  expect session.answer("?") == session.answer("help")
}

test "an impossible forecast stands, and the rules know better" {
  var session = played(7, seasons: 28)
  reply = session.answer("look")

  expect reply[0].contains("YEAR 8 OF 10, GREAT RAINS")
  expect reply.has("Forecast: probably drought. About 14 grains, mostly on C and D.")

  rules = unwrapped(session.answer("rules"))
  expect rules.contains("The Great Rains never bring a drought")
  expect rules.contains("drought Nothing washes down. Only bromeliads can feed.")
}

// ---- A season's report ----

test "pruning upstairs ends the shade at once, in the letters and in a survey" {
  var session = played(2, mixed_tenants, seasons: 10)
  complaint = `E, diva: "I do not perform under somebody's hem. Have upstairs pruned."`
  expect session.answer("look").has(complaint)

  _ = session.answer("prune B")
  reply = session.answer("look")
  expect reply.has(`E, diva: "There is an ant."`) and not reply.has(complaint)

  surveyed = session.answer("if downpour 8")
  expect surveyed.has("B wisp 2/3           2      1  needs 1 more")
  expect surveyed.has("E diva* 1/4 +6       3      8  flowers")
}

test "nobody writes from an empty tree, but there's still news of the supplier" {
  var session = played(7, seasons: 18)
  reply = session.answer("look")
  books = reply.find_where(line => line.starts_with("Books:")) else panic("they're printed")

  expect reply[0].starts_with("== YEAR 5 OF 10, DRY SEASON ")
  expect unwrapped(reply).count("(vacant)") == 11
  expect reply[books + 1..reply.size - 2]
    == ["", "", "An envelope! It is your own, and it is empty."]
  expect reply[reply.size - 2].starts_with("Forecast:")
}

// ---- Service records ----

test "any grain that has landed can be looked up" {
  var session = Session(7)
  expect session.answer("grain") == ["No dust has landed yet."]
  expect session.answer("grain 1") == ["No dust has landed yet."]

  _ = type_lines(edit session, ["next", "next", "next"])
  expect session.answer("grain 26")[0].contains("SERVICE RECORD OF GRAIN 26 ")
  for number in ["0", "27", "-9223372036854775808"] {
    expect session.answer("grain {number}") == ["The grains are numbered from 1 to 26."]
  }

  for page in ["0", "2", "9223372036854775807"] {
    expect session.answer("grain 1 {page}") == ["That grain's record has no such page."]
  }
}

// Types `first`, and then whatever each page says to type for more. Every page has to be this
// grain's.
fn Session.expect_record(edit self, first: Str, number: Int, told: Chronicle) {
  var typed: Text = first, career = Lines()
  loop {
    reply = @answer(typed)
    expect screen.fits(reply)
    expect reply[0].starts_with("== SERVICE RECORD OF GRAIN {number} =")
      and reply[1] == told.honors()
    career += reply[3..]
    typed = reply[reply.size - 1].strip_prefix("Type ")?.strip_suffix(" for more.") else break
    _ = career.pop()
  }

  expect rejoined(career) == told.career
}

test "each grain's number brings up that grain's record" (seed: u64, whim: u64) {
  (game, model) = play_both(seed, whim, (_, _) => {})
  skies = weather.decade(seed)
  var session = Session { game }
  for at, speck in model.specks {
    session.expect_record("grain {at + 1}", at + 1, Chronicle(speck, skies))
  }
}

test "with no number, grain brings up the most distinguished so far" (seed: u64, whim: u64) {
  skies = weather.decade(seed)
  _ = play_both(seed, whim, (game, model) => {
    // Every ninth season comes round to each time of year, and keeps this quick.
    if game.season() % 9 != 4 { return }
    var session = Session { game }
    best = chronicle.best_number(model, skies)
    session.expect_record("grain", best, Chronicle(model.specks[best - 1], skies))
  })
}

test "a record names the flat that a tenant was moved to and back from" {
  var session = played(7, ["next", "move A B", "move B A"])

  expect session.answer("grain 14").last()
    == "Year 1, Great Rains   Cushion moss in A, later in B, then A. Still in post."
}

test "a flowering is dated by when it came, and not by when its tenancy began" {
  var session = played(7, seasons: 40)

  expect session.answer("grain")[5..7] == [
    "Year 1, Great Rains   Cushion moss in A. Leaked (Year 1, Late Rains).",
    "Year 1, Dry Season    Diva orchid in E. FLOWERED (Year 2, First Rains).",
  ]
}

test "a tenancy has a second date only if it ended in a later season" {
  var session = played(7, ["house wisp A"], seasons: 8)

  expect session.answer("grain 43")[5]
    == "Year 2, Late Rains    Wisp bromeliad in A. FLOWERED (Year 2, First Rains)."
  expect session.answer("grain 55")[5] == "Year 2, First Rains   Wisp bromeliad in A. FLOWERED."
  expect session.answer("grain 28")[5..7] == [
    "Year 1, First Rains   Wisp bromeliad in A. Flushed out by a storm (Year 2, Great",
    "                      Rains).",
  ]
}

test "an order ends a tenancy in the season that it's given under, and a ride has no date" {
  var session = played(7, ["next", "prune A"])
  expect session.answer("grain 14")[5]
    == "Year 1, Great Rains   Cushion moss in A. Lost to pruning (Year 1, Late Rains)."

  _ = type_lines(edit session, ["undo", "move A B"])
  expect session.answer("grain 14")[5]
    == "Year 1, Great Rains   Cushion moss in A, later in B. Still in post."
}

test "a posting that would be cut by the end of a page goes whole on the next" {
  var session = played(22, ["house tank B", "house tank C", "house tank D"], seasons: 39)

  expect session.answer("grain 17").last_items(2)
    == ["Year 5, Late Rains    Diva orchid in E. Leaked.", "Type grain 17 2 for more."]
  expect session.answer("grain 17 2")[3..] == [
    "Year 5, Dry Season    Tank bromeliad in H. Employer blew away (Year 5, First",
    "                      Rains).",
    "Year 5, First Rains   Reached the ground, and retired from public life.",
  ]
}

// ---- A flat's list, whose pages are tested in roster.tests ----

test "a list says when its flat has no grains, or its pages have run out" (seed: u64, whim: u64) {
  _ = play_both(seed, whim, (game, model) => {
    var session = Session { game }
    for flat in Flat.all {
      var page = 1
      while session.answer("grain {flat.letter} {page}").any(it => it.ends_with(" for more.")) {
        page += 1
      }

      beyond = session.answer("grain {flat.letter} {page + 1}")
      if model.count(:loose(flat)) + model.count(:held(flat)) == 0 {
        expect beyond == ["There are no grains in {flat.letter}."]
        expect session.answer("grain {flat.letter}") == beyond
      } else {
        expect beyond == ["That flat's list has no such page."]
      }
    }
  })
}

// ---- The final report ----

test "the final report begins with the fortieth season's rain, and look repeats it" {
  var session = played(7, seasons: 39)
  reply = session.answer("next")

  expect reply[1] == "Last season: drought (not showers). 4 grains landed, 0 reached the ground."
  expect reply[2].starts_with("Flowerings:")
  expect session.answer("look") == reply
}

test "the final report says what came of the last orders" {
  var session = played(4, seasons: 39)
  _ = session.answer("house jewel J")
  reply = session.answer("next")

  expect reply[0].ends_with("= 5 flowerings ==")
  expect reply[1..3] == [
    "Last season: a downpour (not a storm). 4 grains landed, 3 reached the ground.",
    "Flowered: J.",
  ]
}

fn years_of_service(final_report: Lines) -> Lines {
  origin = final_report.find("Long ago  lake bed") else panic("there's a summary")
  final_report[origin + 1..final_report.size - 2]
}

test "the summary gives the year of a flowering that came after its posting's year" {
  var session = played(7, seasons: 40)
  expect years_of_service(session.look())
    == ["Year 1    Atlantic crossing, moss, diva (flowered in year 2)", "Year 3    the ground"]

  session = played(5, seasons: 40)
  expect years_of_service(session.look()) == [
    "Year 1    Atlantic crossing, moss, diva (flowered), tank, briefly a frog",
    "Year 2    moss, diva (flowered in year 3)",
    "Year 3    tank, briefly a frog, moss",
    "Year 4    diva (flowered), tank, briefly a frog",
    "Year 5    the ground",
  ]
}

// ---- Every reply fits one screen ----

test "any line at all is answered in one screen" (seed: u64, lines: List<Text>) {
  var session = Session(seed)
  for line in lines { expect screen.fits(session.answer(line)) }
}

fn spelled(order: Order) -> Text {
  match order {
    :house(species, flat) => "house {species.name} {flat.letter}"
    :move(from, to) => "move {from.letter} {to.letter}"
    :prune(flat) => "prune {flat.letter}"
  }
}

fn Session.expect_one_screen(edit self, line: Str) { expect screen.fits(@answer(line)) }

fn Session.expect_same_as(self, plain: Model) {
  expect @game.season() == plain.season and @game.orders_left == 3 - plain.orders_given
  for flat in Flat.all {
    expect @game.building.tenant(flat)?.species == plain.lodgers.get(flat)?.species
  }
}

// Random text is almost never a command, so this types real ones.
const asides: List<Text> = [
  "look", "", "help", "rules", "species", "grain", "grain 9", "grain 9 2", "house", "?!",
  "if", "if storm 50", "grain E", "grain J", "grain J 2",
]

test "a typed decade, with undo, follows the model a screen at a time" (seed: u64, whim: u64) {
  var session = Session(seed), plain = Model(), rng = random.new(whim +% 1)
  skies = weather.decade(seed)
  for season, orders in random_plan(whim) {
    var earlier = List<Model>()
    for order in orders {
      before = copy plain
      if plain.obey(order) { earlier.push(before) }
      session.expect_one_screen(spelled(order))
      session.expect_same_as(plain)
      while rng.below(5) == 0 {
        plain = earlier.pop() else plain
        session.expect_one_screen("undo")
        session.expect_same_as(plain)
      }
    }

    session.expect_one_screen(asides[rng.below(asides.size)])
    session.expect_one_screen("next")
    plain.pass_season(skies[season])
  }

  for line in asides + ["undo", "next", "prune A"] { session.expect_one_screen(line) }
  expect session.game.building.ledger.grains.map(it => it.record)
    == plain.specks.map(it => it.diary)
  for line in ["retry", "quit"] { session.expect_one_screen(line) }
}

test "the longest receipts fit one screen: any two species, swapped between any two flats" {
  var session = Session(7)
  (one, other) = (each(Flat.all), each(Flat.all))
  for first in Species.all {
    for second in Species.all {
      for order in [Order.house(first, one), :house(second, other), :move(one, other)] {
        session.expect_one_screen(spelled(order))
      }

      for _ in 0..3 { session.expect_one_screen("undo") }
    }
  }
}
