import ./building { Order }
import ./model { Model }
import ./plays { play_restlessly, play_both }
import ./weather { Rain }

test "every letter takes one line" {
  species = each(Species.all)
  for wording in wordings(species, each(Topic.all)) {
    expect screen.fits(["A, {species.name}: \"{wording}\""])
  }
}

test "a tenant on the wrong floor is heard first, and the rest as there's room" {
  var game = Game(7)
  game.give_order(:house(:jewel, :b))
  complaint = "B, jewel: \"It's awfully bright. Might I have the trunk, or the foot?\""

  expect post_bag(game, 9) == [complaint, "A, moss: \"We do not leak. We redistribute.\""]
  expect post_bag(game, 1) == [complaint]
  expect post_bag(game, 0).is_empty()
}

fn says_goodbye(letter: Letter) -> Bool { letter.topic == :torn_off or letter.topic == :starved }

test "a letter comes from a tenant, or from one who has just gone" (seed: u64, whim: u64) {
  _ = play_restlessly(seed, whim, game => {
    for letter in all_letters(game) {
      resident = game.building.tenant(letter.flat)?.species
      if says_goodbye(letter) {
        // Only an order can have filled the flat again.
        expect resident is none or game.orders_left < 3
        expect game.incidents.any(it => {
          (it.flat, it.species, it.fortune.name) == (letter.flat, letter.species, letter.topic.name)
        })
      } else {
        expect resident == letter.species
      }
    }
  })
}

// Everything that the model gives anyone cause to write about.
fn causes(plain: Model, last_rain: Rain?) -> List<Letter> {
  var letters = plain.incidents.map(it => {
    topic = Topic.from_name(it.fortune.name) else panic("each fortune is a topic")
    Letter { flat: it.flat, species: it.species, topic }
  })

  letters.retain(it => says_goodbye(it))
  for flat, lodger in plain.lodgers {
    if lodger.is_in_flower {
      letters.push(Letter { flat, species: lodger.species, topic: :flowered })
    }

    if lodger.is_flushed {
      letters.push(Letter { flat, species: lodger.species, topic: :flushed })
    }

    can_flower = model.price(lodger.species, flat) is not none
    grievances = [
      (Topic.hungry, lodger.fasts >= 4),
      (Topic.overgrown, lodger.meals >= 10),
      (Topic.shaded, can_flower and plain.upstairs(flat).any(it => it.meals >= 10)),
      (Topic.wrong_light, not can_flower and lodger.species != :moss),
      (Topic.drought, last_rain == :drought),
    ]
    topic = grievances.first_where(it => it.1)?.0 else :sundry
    letters.push(Letter { flat, species: lodger.species, topic })
  }

  letters
}

fn is_printed_as(letter: Letter, line: Str) -> Bool {
  choices = match letter.species {
    :moss => from_moss(letter.topic)
    :wisp => from_wisp(letter.topic)
    :tank => from_tank(letter.topic)
    :diva => from_diva(letter.topic)
    :jewel => from_jewel(letter.topic)
  }

  choices.any(it => line == "{letter.flat.letter}, {letter.species.name}: \"{it}\"")
}

test "at most three letters are printed, each true of its writer, the most urgent first" (
  seed: u64,
  whim: u64,
) {
  _ = play_both(seed, whim, (game, plain) => {
    var unheard = causes(plain, game.past_weather().last()?.rain)
    lines = post_bag(game, 9)
    for line in lines {
      most_urgent = unheard.min_by(it => Int(it.topic))?.topic
      heard = unheard.filter(it => it.topic == most_urgent and is_printed_as(it, line))
      expect not heard.is_empty()
      writer = (heard[0].flat, says_goodbye(heard[0]))
      unheard.retain(it => it.topic != heard[0].topic and (it.flat, says_goodbye(it)) != writer)
    }

    expect lines.size == 3 or (lines.size < 3 and unheard.is_empty())
  })
}

test "the supplier gets a different letter in each dry season, and none in between" {
  expect Set.of(List.filled_by(10, year => to_supplier(4 * year + 2))).size == 10
  season = each(0..40)
  expect to_supplier(season).size == if season % 4 == 2 { 1 } else { 0 }
}

// Seed 7's fifth season is a storm, which flushes the wisp in C.
fn wisp_letters_after(order: Order) -> Lines {
  var game = Game(7)
  game.give_order(:house(:wisp, :c))
  for _ in 0..5 { game.pass_season() }
  game.give_order(order)
  post_bag(game, 9).filter(line => line.contains(", wisp: "))
}

test "a tenant who has been moved writes once, from its new flat, and one who's evicted doesn't" {
  expect wisp_letters_after(:move(:c, :d))
    == ["D, wisp: \"Had savings. Had a storm. Have a view.\""]
  expect wisp_letters_after(:house(:moss, :c)).is_empty()
}

test "a newcomer is heard, though the flat's last tenant has just written to say goodbye" {
  var game = Game(7)
  for _ in 0..6 { game.pass_season() }
  game.give_order(:house(:jewel, :h))

  expect post_bag(game, 2) == [
    "H, tank: \"I am closing the pool. You may tell the larvae yourself.\"",
    "H, jewel: \"It's awfully bright. Might I have the trunk, or the foot?\"",
  ]
}
