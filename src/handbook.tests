// These tests read the pages as a player would, and compare what they say with what the game does.
import ./chronicle { unwrapped }
import ./commands { Mistake }
import ./session { Session }
import ./weather { Quarter, Rain }

test "the rain that the rules say never comes is just the rain that never does" {
  var seen = Set<(Quarter, Rain)>()
  for seed in 0..1000 {
    for season, sky in weather.decade(u64(seed)) { seen.add((weather.quarter(season), sky.rain)) }
  }

  said = unwrapped(rules()).replace("brings", "bring").replace(" a ", " ")
  for quarter in Quarter.all {
    for rain in Rain.all {
      expect said.contains("{quarter.title} never bring {rain.name}")
        == not seen.has((quarter, rain))
    }
  }
}

// The list's rows are indented. A row's first column has a command, or two with a comma between.
fn listed_commands() -> List<Text> {
  var listed = List<Text>()
  for line in notice(7) {
    row = line.strip_prefix("  ") else continue
    for command in row.cut_text("  ").0.split_text(", ") { listed.push(command) }
  }

  listed
}

test "the notice lists every command, in words that mean that command" {
  expect listed_commands().map(line => commands.parse(line)) == [
    :order(:house(:wisp, :b)),
    :order(:move(:k, :a)),
    :order(:prune(:e)),
    :undo,
    :next,
    :look,
    :species,
    :rules,
    :grain(12, 1),
    :retry,
    :help,
    :quit,
  ]
}

test "a new game understands each listed command, typed as it's shown" {
  for line in listed_commands() {
    var playing = Session(7)
    reply = playing.answer(line)[0]
    expect Mistake.all.all(mistake => reply != mistake.message)
    expect reply.starts_with("The diva in E is cut back") == (line == "prune E")
  }
}

test "the notice's example of cutting words short is its first command" {
  page = unwrapped(notice(7))
  example = page.cut_text("cut to a letter, as in ").1 else panic("there's an example")
  expect commands.parse(example.cut('.').0) == commands.parse(listed_commands()[0])
}
