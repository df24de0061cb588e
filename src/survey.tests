// These tests read the pages as a player would.
import random { Rng }
import ./building { Fortune }
import ./chronicle
import ./ledger { Event }
import ./model { Model }
import ./plays { play_both }
import ./reading { expect_tree, rejoined, unwrapped }
import ./session { Session }
import ./typing { mixed_tenants, played, type_lines }
import ./weather { Weather }

// The rows of a survey's tables, each on one line with single spaces.
fn rows(reply: Lines) -> List<Text> { rejoined(reply[4..]).map(row => unwrapped([row])) }

// A survey of one rain has that rain's row, and then a row for each flat.
fn rain_and_flats(reply: Lines) -> List<Text> {
  ([reply[4]] + reply[7..18]).map(row => unwrapped([row]))
}

// The first column of a survey of one rain, which shows each flat as the tree would.
fn cells(reply: Lines) -> List<Text> { reply[7..18].map(row => copy row.cut_text("  ").0) }

test "a survey of every rain" {
  var playing = played(2, mixed_tenants, seasons: 10)

  expect playing.answer("if").join("\n") == """
    == SURVEY OF THE COMING SEASON =========================== Year 3, Dry Season ==
    Supposing 1 grain: A 1, B 0, C 0, D 0. The frog leaves 2 more on A.

    Rain      Chance  Flowerings  To ground
    drought      44%           1          0  Flowered: A.
    showers      52%           1          0  Flowered: A.
    downpour      4%           1          8  Flowered: A.
    storm         0%           0         26  Flushed: A E F H. Torn off: B.
    """
}

test "a survey of one rain, and then of another with the forecast's dust again" {
  var playing = played(2, mixed_tenants, seasons: 10)

  expect playing.answer("if downpour 8").join("\n") == """
    == SURVEY OF THE COMING SEASON =========================== Year 3, Dry Season ==
    Supposing 8 grains: A 3, B 3, C 1, D 1. The frog leaves 2 more on A.

    Rain      Chance  Flowerings  To ground
    downpour      4%           2          9

    Flat, afterwards  Eats  Meals  Notes
    A tank* 2/6          5      8  flowers
    B wisp*# 1/3         2     11  flowers
    C (vacant)
    D (vacant)
    E diva 3/4 +9        2      8  leaks 1, shaded
    F jewel 4            1      8  leaks 1, wrong light
    G (vacant)
    H tank 1/6 +1        1      9  frog takes 2, needs 5 more
    I (vacant) +1
    J (vacant)
    K (vacant)

    A tenant is overgrown (#) at 10 meals since it was housed or pruned.
    """

  reply = playing.answer("I ST")
  expect reply[1].starts_with("Supposing 1 grain: A 1, B 0, C 0, D 0.")
  expect rain_and_flats(reply) == [
    "storm 0% 0 26",
    "A tank 0/6 0 7 flushed of 3, needs 6 more",
    "B (vacant) torn off",
    "C (vacant)",
    "D (vacant)",
    "E diva 0/4 0 7 flushed of 2, needs 4 more",
    "F jewel 0 0 7 flushed of 4, wrong light",
    "G (vacant)",
    "H tank 0/6 0 8 flushed of 2, needs 6 more",
    "I (vacant)",
    "J (vacant)",
    "K (vacant)",
  ]
}

test "a tenant who would be starved out has no meals to show" {
  var playing = played(4, mixed_tenants, seasons: 8)
  reply = playing.answer("if do")

  expect reply[1] == "Supposing 8 grains: A 1, B 1, C 3, D 3. The frog leaves 1 more on C."
  expect rain_and_flats(reply) == [
    "downpour 26% 1 9",
    "A tank 0/6 1 6 frog takes 1, needs 6 more",
    "B wisp* 0/3 1 5 flowers",
    "C (vacant)",
    "D (vacant)",
    "E (vacant) +3 starved out",
    "F jewel 3 2 4 leaks 1, wrong light",
    "G (vacant)",
    "H (vacant) starved out",
    "I (vacant) +1",
    "J (vacant)",
    "K (vacant)",
  ]
}

test "showers without dust are surveyed, and then come as they were supposed" {
  var playing = played(7, [
    "house moss C", "house moss D", "house diva F", "next",
    "house wisp A", "house wisp B", "house diva I", "next",
  ])

  expect unwrapped(playing.answer("look")).contains("Little or no dust")
  reply = playing.answer("if showers")
  expect reply[1] == "Supposing 0 grains: A 0, B 0, C 0, D 0."
  expect rain_and_flats(reply) == [
    "showers 52% 0 0",
    "A wisp 2/3 0 1 needs 1 more",
    "B wisp 0/3 0 0 needs 3 more",
    "C moss 4 0 2 leaks 2",
    "D moss 6 0 2 leaks 2",
    "E diva 2/4 0 1 needs 2 more",
    "F diva 2/4 +2 3 1 leaks 1, needs 2 more",
    "G (vacant) +2",
    "H tank 0/6 0 0 needs 6 more",
    "I diva 0/4 +4 0 0 needs 4 more",
    "J (vacant)",
    "K (vacant)",
  ]

  dusty = playing.answer("if showers 10")
  expect dusty[1] == "Supposing 10 grains: A 1, B 1, C 4, D 4."
  expect rows(dusty)[0].starts_with("showers 52% 1 ")
  expect dusty[7].starts_with("A wisp* 0/3  ") and dusty[9].starts_with("C moss 7  ")

  next = playing.answer("next")
  expect next[1].starts_with("Last season: showers. 0 grains landed")
  expect_tree(next, cells(reply))
}

test "a survey follows this season's orders, even the last, and can't be undone" {
  var playing = Session(7)
  reply = playing.answer("if")
  expect reply[1] == "Supposing 24 grains: A 3, B 3, C 9, D 9."
  expect rows(reply) == ["drought 0% 0 0", "showers 0% 0 0", "downpour 26% 0 18", "storm 74% 0 21"]

  _ = type_lines(edit playing, ["house moss C", "house moss D", "house diva F"])
  expect rows(playing.answer("if"))[2..] == ["downpour 26% 0 1", "storm 74% 0 5"]
  expect playing.answer("grain 1") == ["No dust has landed yet."]

  tree = unwrapped(playing.answer("undo"))
  expect tree.contains("F (vacant)") and tree.contains("D moss") and tree.contains("1 order left")
}

test "a forecast of rain that never comes leaves just one rain that can" {
  var playing = played(7, seasons: 28)
  reply = playing.answer("if")

  expect reply[1].starts_with("Supposing 14 grains: A 2, B 1, C 6, D 5.")
  expect rows(reply).map(row => row.words().list()[..2].join(" "))
    == ["drought 0%", "showers 100%", "downpour 0%", "storm 0%"]
}

test "three decades that open alike get the same survey, though their rain differs" {
  var games = [41, 72, 75].map(seed => Session(u64(seed)))
  expect rows(games[0].answer("if"))
    == ["drought 0% 0 0", "showers 6% 0 0", "downpour 74% 0 12", "storm 19% 0 13"]

  for line in ["if", "if drought", "if showers", "if downpour", "if storm"] {
    first = games[0].answer(line)
    expect games[1].answer(line) == first and games[2].answer(line) == first
  }

  for at, rain in ["a downpour", "showers", "a storm"] {
    expect games[at].answer("next")[1].starts_with("Last season: {rain}")
  }
}

test "a number of grains holds for that survey alone" {
  var playing = Session(41)
  usual = playing.answer("if")

  expect playing.answer("if 50")[1] == "Supposing 50 grains: A 6, B 6, C 19, D 19."
  reply = playing.answer("if storm 50")
  expect reply[1] == "Supposing 50 grains: A 6, B 6, C 19, D 19."
  expect rows(reply)[0] == "storm 19% 0 44"
  expect playing.answer("if 0")[1] == "Supposing 0 grains: A 0, B 0, C 0, D 0."
  expect playing.answer("if") == usual
}

test "a survey that's badly formed is refused in one line, and costs nothing" {
  var playing = played(41, seasons: each(0, 40))
  before = playing.answer("look")
  reply =
    playing.answer(each("if d", "if s", "if snow", "if 51", "if -1", "if 8 storm", "if storm 8 8"))

  expect reply.size == 1 and screen.fits(reply) and reply[0].contains("as in: if st")
  expect playing.answer("look") == before
}

test "once the decade is over, a survey is refused until it's retried" {
  var playing = played(7, seasons: 40)
  expect playing.answer(each("if", "if storm"))
    == ["Your ten years are up. Type retry to have them again."]

  _ = playing.answer("retry")
  var fresh = Session(7)
  expect playing.answer("if") == fresh.answer("if")
}

test "news of every flat wraps under its own column, and fits the screen" {
  // Each diva eats three grains and leaks one, and then goes five seasons without.
  var flats = Building()
  for flat in Flat.all { flats.carry_out(:house(:diva, flat)) }
  _ = flats.pass_season(:downpour, prospect.deal(200, :left), :a)
  for _ in 0..5 { _ = flats.pass_season(:drought, [], :a) }
  reply = page(flats, Forecast { rain: :storm, grains: 0, side: :left }, none, none)

  expect screen.fits(reply)
  expect reply.last_items(2) == [
    "storm         0%           0         32  Flushed: A B C D E F G H I J K. Starved",
    "                                         out: A B C D E F G H I J K.",
  ]
}

// The weather that NOTES.md says to suppose, under "Weather and surveys". Real dust lands in any
// order, so this is shuffled.
fn modeled_sky(real: Weather, rain: Rain, grains: Int, edit rng: Rng) -> Weather {
  order = if real.forecast.side == :left { "abacbabd" } else { "cdcadcdb" }
  var dust = List.filled_by(grains, at => Flat.all[Int(order[at % 8] - 'a')])
  rng.shuffle(edit dust)
  Weather { ..real, rain, dust, frog_perch: if real.forecast.side == :left { :a } else { :c } }
}

fn modeled_season(before: Model, sky: Weather) -> Model {
  var after = copy before
  after.pass_season(sky)
  after
}

// A rain's row, as far as its two counts.
fn modeled_counts(before: Model, after: Model, sky: Weather) -> Text {
  percent = weather.chance(sky.rain, sky.forecast.rain, weather.quarter(before.season))
  flowerings = after.flowerings.size - before.flowerings.size
  "{sky.rain.name} {percent}% {flowerings} {after.count(:ground) - before.count(:ground)}"
}

fn modeled_flats(before: Model, after: Model) -> List<Text> {
  var events = List<Event>()
  for at, speck in after.specks {
    written_before = before.specks.get(at)?.diary.size else 0
    for entry in speck.diary[written_before..] { events.push(entry.event) }
  }

  Flat.all.map(flat => {
    var row = chronicle.cell(after, flat)
    if after.lodgers.get(flat) is some(lodger) {
      row += " {events.count(it => it is :absorbed(spot, _) and spot == flat)} {lodger.meals}"
    }

    "{row} {modeled_notes(after, events, flat).join(", ")}".trim_end()
  })
}

fn modeled_notes(after: Model, events: [Event], flat: Flat) -> List<Text> {
  fortunes: List<Fortune> = after.incidents.filter(it => it.flat == flat).map(it => it.fortune)
  flushed = events.count(it => it is :dropped(spot, _, :flushed) and spot == flat)
  swallowed = events.count(it => it == :swallowed(flat))
  leaked = events.count(it => it is :leaked(spot, _) and spot == flat)
  candidates: List<(Bool, Text)> = [
    (fortunes.has(:torn_off), "torn off"),
    (flushed > 0, "flushed of {flushed}"),
    (swallowed > 0, "frog takes {swallowed}"),
    (fortunes.has(:flowered), "flowers"),
    (leaked > 0, "leaks {leaked}"),
    (fortunes.has(:starved), "starved out"),
  ]

  var notes = candidates.filter(it => it.0).map(it => it.1)
  if after.lodgers.get(flat) is some(lodger)
      and lodger.species != :moss
      and not lodger.is_in_flower {
    notes.push(match model.price(lodger.species, flat) {
      none => "wrong light"
      some(_) if after.in_shade.has(flat) => "shaded"
      some(grains) => {
        // A tenant that had enough, in good light, would have flowered.
        expect after.count(:held(flat)) < grains
        "needs {grains - after.count(:held(flat))} more"
      }
    })
  }

  notes
}

// Surveys a decade of random play, and returns the rows about flats.
fn compare_with_model(seed: u64, whim: u64) -> List<Text> {
  skies = weather.decade(seed)
  var rng = random.new(whim +% 1), seen = List<Text>()
  _ = play_both(seed, whim, (game, before) => {
    forecast = game.forecast() else return

    // One turn in four keeps this quick.
    if rng.below(4) > 0 { return }
    asked: Size? = if rng.below(2) == 0 { none } else { rng.below(51) }
    var compared = List<Text>()
    for rain in Rain.all {
      sky = modeled_sky(skies[before.season], rain, asked else forecast.grains, edit rng)
      after = modeled_season(before, sky)
      counts = modeled_counts(before, after, sky)
      flats = modeled_flats(before, after)
      reply = page(game.building, forecast, rain, asked)
      expect screen.fits(reply) and rain_and_flats(reply) == [counts] + flats

      shares = [Flat.a, :b, :c, :d].map(flat => "{flat.letter} {sky.dust.count(it => it == flat)}")
      in_frog = before.count(:frog)
      frog = if in_frog == 0 {
        ""
      } else {
        " The frog leaves {in_frog} more on {sky.frog_perch.letter}."
      }

      expect reply[1] == "Supposing {sky.dust.size.with_noun("grain")}: {shares.join(", ")}.{frog}"
      compared.push(counts + chronicle.fortunes(after))
      seen += flats
    }

    reply = page(game.building, forecast, none, asked)
    expect screen.fits(reply) and rows(reply) == compared
  })

  seen
}

test "every figure and word of a survey is what the model's season does" (seed: u64, whim: u64) {
  _ = compare_with_model(seed, whim)
}

test "the model is tried on every note" {
  var seen = List<Text>()
  for seed in 0..5 { seen += compare_with_model(u64(seed), u64(seed)) }

  for note in [
    "torn off", "flushed", "frog", "flowers", "leaks", "starved", "light", "shaded", "needs",
  ] {
    expect seen.any(row => row.contains(note))
  }
}

test "a real season that comes as it was supposed is reported as it was surveyed" {
  var times = 0
  for seed in 0..40 {
    var playing = played(u64(seed), mixed_tenants), rng = random.new(0)

    // The fortieth season's report has no tree.
    for real in weather.decade(u64(seed))[..39] {
      supposed = modeled_sky(real, real.rain, real.dust.size, edit rng)
      is_frog_empty = unwrapped(playing.answer("look")).contains(" 0 in frog")
      surveyed = playing.answer("if {real.rain.name} {real.dust.size}")
      reported = playing.answer("next")
      if Flat.all.all(
        flat => real.dust.count(it => it == flat) == supposed.dust.count(it => it == flat)
      ) and (is_frog_empty or real.frog_perch == supposed.frog_perch) {
        expect_tree(reported, cells(surveyed))
        lost = surveyed[4].words().last() else panic("the row ends with the grains lost")
        expect unwrapped(reported).contains("landed, {lost} reached the ground.")
        if not real.dust.is_empty() { times += 1 }
      }
    }
  }

  expect times >= 50
}

test "any two decades that open with the same report get the same survey" {
  var surveys = Map<Lines, Lines>()
  for seed in 0..500 {
    var playing = played(u64(seed), mixed_tenants)
    reply = playing.answer("if") + playing.answer("if downpour")
    expect surveys.get_or_insert(playing.answer("look"), reply) == reply
  }

  // So most were compared with another.
  expect surveys.size < 250
}
