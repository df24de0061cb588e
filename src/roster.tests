// These tests read the lists as a player would.
import ./chronicle
import ./plays { play_both }
import ./report
import ./session { Session }
import ./typing { mixed_tenants, played, type_lines }
import ./weather

test "a flat has no grains before any dust has landed, and asking costs no order" {
  var playing = Session(7)

  expect playing.answer("grain E") == ["There are no grains in E."]
  expect playing.answer("grain L") == ["There's no such flat. They run from A to K."]
  expect playing.answer("grain") == ["No dust has landed yet."]
  expect playing.answer("look").any(line => line.starts_with("3 orders left"))
}

test "a flat's grains are listed under a heading that counts them" {
  var playing = played(2, mixed_tenants, seasons: 10)

  expect playing.answer("grain E") == [
    "== GRAINS IN FLAT E ================================================ 3 grains ==",
    "No. 37, in the diva: 3 flowerings, 5 tenancies, once a frog.",
    "No. 44, in the diva: 1 flowering, 2 tenancies.",
    "No. 74, loose: 0 flowerings, 1 tenancy.",
  ]
}

test "of grains with the same honors, the earlier arrival is listed first" {
  var playing = played(2, mixed_tenants, seasons: 10)

  expect playing.answer("g j") == [
    "== GRAINS IN FLAT J ================================================ 6 grains ==",
    "No. 54, loose: 3 flowerings, 3 tenancies.",
    "No. 62, loose: 3 flowerings, 3 tenancies.",
    "No. 65, loose: 2 flowerings, 2 tenancies.",
    "No. 67, loose: 2 flowerings, 2 tenancies.",
    "No. 79, loose: 1 flowering, 1 tenancy.",
    "No. 82, loose: 1 flowering, 1 tenancy.",
  ]
}

test "what the frog holds is in no flat until she sets it down" {
  var playing = played(2, mixed_tenants, seasons: 10)
  for number in [14, 19] {
    expect playing.answer("grain {number}").any(line => line.ends_with("Currently a frog."))
  }

  expect playing.answer("GRAIN H") == [
    "== GRAINS IN FLAT H ================================================ 3 grains ==",
    "No. 35, loose: 2 flowerings, 4 tenancies, once a frog.",
    "No. 83, in the tank: 0 flowerings, 1 tenancy.",
    "No. 85, in the tank: 0 flowerings, 1 tenancy.",
  ]

  _ = playing.answer("next")
  expect playing.answer("grain A") == [
    "== GRAINS IN FLAT A ================================================ 5 grains ==",
    "No. 19, in the tank: 4 flowerings, 8 tenancies, 3 times a frog.",
    "No. 14, in the tank: 4 flowerings, 7 tenancies, twice a frog.",
    "No. 75, in the tank: 0 flowerings, 1 tenancy.",
    "No. 96, in the tank: 0 flowerings, 1 tenancy.",
    "No. 98, in the tank: 0 flowerings, 1 tenancy.",
  ]
}

fn novices(numbers: [Int], whereabouts: Str) -> Lines {
  numbers.map(number => "No. {number}, {whereabouts}: 0 flowerings, 1 tenancy.")
}

test "a list follows this season's orders and their undoing, even with no orders left" {
  var playing = played(7, seasons: 1)
  at_first = playing.answer("grain A")
  expect at_first[1..] == novices([2, 8, 13, 14], "in the moss")

  _ = playing.answer("move A C")
  expect playing.answer("grain A")[1..] == novices([2, 8], "loose")
  expect playing.answer("grain C")[1..] == novices([13, 14], "in the moss")

  _ = playing.answer("house wisp C")
  expect playing.answer("prune E").any(line => line.starts_with("No orders left"))
  expect playing.answer("grain C")[1..] == novices([13, 14], "loose")

  _ = type_lines(edit playing, ["undo", "undo", "undo"])
  expect playing.answer("grain A") == at_first
  expect playing.answer("grain C") == ["There are no grains in C."]
}

test "flats can be listed once the decade is over" {
  var playing = played(7, seasons: 40)

  expect playing.answer("grain B") == [
    "== GRAINS IN FLAT B ================================================= 1 grain ==",
    "No. 292, loose: 0 flowerings, 0 tenancies.",
  ]
  expect playing.answer("grain D")[1..]
    == [289, 290, 291].map(number => "No. {number}, loose: 0 flowerings, 0 tenancies.")
}

test "a list of 22 grains just fills the screen" {
  var playing = played(433, seasons: 5)
  reply = playing.answer("grain E")

  expect reply[0].ends_with("= 22 grains ==") and screen.fits(reply)
  expect reply.count(line => line.starts_with("No. ")) == 22
}

test "a list of 23 grains goes on to a second page" {
  var playing = played(5, seasons: 13)
  first = playing.answer("grain E")
  second = playing.answer("grain E 2")

  expect first[0].ends_with("= 23 grains ==") and second[0] == first[0]
  expect first.size == 23 and first.last() == "Type grain E 2 for more."
  expect second.size == 3
  for number in ["0", "3", "9223372036854775807", "-9223372036854775808"] {
    expect playing.answer("grain E {number}") == ["That flat's list has no such page."]
  }
}

// Reads the first page, and then each that the one before says to type. Returns the heading, which
// they have to share, and all their rows. A list with no pages has no heading.
fn whole_list(building: Building, flat: Flat) -> (Text?, Lines) {
  listed = ranked(building, flat)
  first_heading = page(building, flat, listed, 1).map(lines => copy lines[0])
  var rows = Lines(), number = 1
  while page(building, flat, listed, number) is some(reply) {
    expect screen.fits(reply) and reply[0] == first_heading
    rows += reply[1..]
    if rows.last() != "Type grain {flat.letter} {number + 1} for more." { break }

    // A page is only turned when it's full, and for more than its last line could have held.
    number += 1
    expect reply.size == 23 and page(building, flat, listed, number) is some(next) and next.size > 2
    _ = rows.pop()
  }

  expect page(building, flat, listed, number + 1) is none
  (first_heading, rows)
}

test "however many grains a flat has, its pages fit and give each once" {
  count = each(0..=130)
  var building = Building()
  _ = building.pass_season(:drought, List.filled(count, Flat.b), :a)

  expect whole_list(building, :b).1
    == List.filled_by(count, at => "No. {at + 1}, loose: 0 flowerings, 0 tenancies.")
}

// Adds up the grains that a cell of the tree shows: "E diva 1/4 +2" has three.
fn grains_shown(cell: Str) -> Int {
  cell.words().filter_map(word => word.cut('/').0.to_int()).sum()
}

test "every list is the model's, and its count is the tree's" (seed: u64, whim: u64) {
  skies = weather.decade(seed)
  _ = play_both(seed, whim, (game, model) => {
    for flat in Flat.all {
      (top, rows) = whole_list(game.building, flat)
      expect rows == chronicle.grains_in(model, flat, skies)

      count = grains_shown(report.cell(game.building, flat))
      if count == 0 {
        expect top is none
      } else {
        expect top is some(line)
          and line.starts_with("== GRAINS IN FLAT {flat.letter} =")
          and line.ends_with("= {count.with_noun("grain")} ==")
      }
    }
  })
}
