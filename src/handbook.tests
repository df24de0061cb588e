// These tests read the pages as a player would, and compare what they say with what the game does.
import ./building { Building }
import ./commands { Command, Mistake }
import ./reading { unwrapped }
import ./session { Session }
import ./tree { Flat }
import ./weather { Quarter, Rain }

test "the rain that the rules say never comes is just the rain that never does" {
  var seen = Set<(Quarter, Rain)>()
  for seed in 0..1000 {
    for season, sky in weather.decade(u64(seed)) { seen.add((weather.quarter(season), sky.rain)) }
  }

  said = unwrapped(rules()).replace("brings", "bring").replace(" a ", " ")
  for quarter in Quarter.all {
    for rain in Rain.all {
      expect said.contains("{quarter.title} never bring {rain.name}")
        == not seen.has((quarter, rain))
    }
  }
}

// The list's rows are indented. A row's first column has a command, or two with a comma between.
fn listed_commands() -> List<Text> {
  var listed = List<Text>()
  for line in notice(7) {
    row = line.strip_prefix("  ") else continue
    for command in row.cut_text("  ").0.split_text(", ") { listed.push(command) }
  }

  listed
}

test "the notice lists every command, in words that mean that command" {
  expect listed_commands().map(line => commands.parse(line)) == [
    :order(:house(:wisp, :b)),
    :order(:move(:k, :a)),
    :order(:prune(:e)),
    :undo,
    :survey(none, none),
    :survey(:storm, none),
    :next,
    :look,
    :species,
    :rules,
    :grain(12, 1),
    :grains_in(:j, 1),
    :retry,
    :help,
    :quit,
  ]
}

test "a new game understands each listed command, typed as it's shown" {
  for line in listed_commands() {
    var playing = Session(7)
    reply = playing.answer(line)[0]
    expect Mistake.all.all(mistake => reply != mistake.message)
    expect reply.starts_with("The diva in E is cut back") == (line == "prune E")
  }
}

// Whether two commands ask for the same kind of thing.
fn is_same_form(one: Command, other: Command) -> Bool {
  match one {
    :order(:house(_, _)) => other is :order(:house(_, _))
    :order(:move(_, _)) => other is :order(:move(_, _))
    :order(:prune(_)) => other is :order(:prune(_))
    :survey(_, _) => other is :survey(_, _)
    :grain(_, _) => other is :grain(_, _)
    :grains_in(_, _) => other is :grains_in(_, _)
    else => other == one
  }
}

test "a listed command that's mistyped after its first word is shown an example of its own form" {
  for line in listed_commands().filter(it => it.has(' ')) {
    var playing = Session(7)
    advice = playing.answer("{line} x")[0]
    examples = advice.cut_text("as in: ").1 else panic("there's an example")
    expect examples.split_text(" or ")
      .any(it => is_same_form(commands.parse(it), commands.parse(line)))
  }
}

test "the notice's example of cutting words short is its first command" {
  page = unwrapped(notice(7))
  example = page.cut_text("cut to a letter, as in ").1 else panic("there's an example")
  expect commands.parse(example.cut('.').0) == commands.parse(listed_commands()[0])
}

test "the notice's example of supposing some dust does that" {
  expect unwrapped(notice(7)).contains("; if storm 8 supposes 8 grains")
  expect commands.parse("if storm 8") == :survey(:storm, 8)
}

// Plays a season in which one grain lands on the tenant.
fn really_feeds(species: Species, rain: Rain) -> Bool {
  var flats = Building()
  flats.carry_out(:house(species, :a))
  _ = flats.pass_season(rain, [:a], :a)
  flats.ledger.grains[0].record.any(entry => entry.event == :absorbed(:a, species))
}

// The rain's row in the rules, with the lines that are indented under it.
fn rule_for(rain: Rain) -> Text {
  rows = rules().join("\n").replace("\n" + " ".repeat(15), " ")
  rows.lines().first_where(row => row.starts_with("     {rain.name} ")) else panic("it has a row")
}

// Each tenant feeds, unless the rain's row says that only some can.
fn is_said_to_feed(species: Species, rain: Rain) -> Bool {
  rule = rule_for(rain).lower_ascii()
  if not rule.contains("feed") { return true }

  expect rule.count("feed") == 1
  who = rule.cut_text(" can feed").0.cut_text("only ").1 else panic("it says who alone can feed")
  kind = species.title.cut(' ').1 else panic("a title is two words, as in diva orchid")
  who == kind or who == "{kind}s"
}

test "the rules truly say who feeds in which rain" {
  (species, rain) = (each(Species.all), each(Rain.all))

  expect unwrapped(rules()).contains("RAIN. Each tenant feeds on what's loose in its flat")
  expect is_said_to_feed(species, rain) == really_feeds(species, rain)
}

test "the page of species truly says who feeds in a drought or a storm" {
  species = each(Species.all)
  said = reference(species).lower_ascii()

  expect said.contains("feeds in a drought") == really_feeds(species, :drought)
  expect said.contains("feeds in storms") == really_feeds(species, :storm)
}

// The names that the page gives a species: the first column of its row in each of the two lists.
fn listed_names(species: Species) -> List<Text> {
  rows = applicants()[2..].filter(row => not row.is_blank())
  expect rows.size == 2 * Species.all.size
  rows.chunks(Species.all.size).map(list => copy list[Int(species)].cut_text("  ").0)
}

test "every name on the page of species houses that species, in any flat" {
  (species, flat) = (each(Species.all), each(Flat.all))
  for name in listed_names(species) {
    for line in ["house {name} {flat.letter}", "h {name} {flat.name}"] {
      for typed in [line, line.upper_ascii(), line.replace(" ", " \t ")] {
        expect commands.parse(typed) == :order(:house(species, flat))
      }
    }
  }
}

test "a species' names all get the same answer, whatever follows them" {
  species = each(Species.all)
  rest = each("", "A", "B", "E", "H", "Z", "7", "wisp") + each("", " C", " please", " C D")
  for name in listed_names(species) {
    var listed = Session(7), short = Session(7)
    expect listed.answer("house {name} {rest}") == short.answer("house {species.name} {rest}")
  }
}
