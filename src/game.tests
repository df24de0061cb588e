import ./building { Fortune }
import ./ledger { Event, Mishap, Place }
import ./model { Lodger, Model, Spot }
import ./plays { play_restlessly, play_both }
import ./tree { Flat }

test "three orders are carried out in a season, and a refused one doesn't count" {
  var game = Game(1)
  expect game.give_order(:prune(:k)) fails building.Refusal.vacant(:k)
  for flat in [Flat.b, :c, :d] { game.give_order(:house(:wisp, flat)) }
  expect game.give_order(:house(:jewel, :k)) fails Refusal.out_of_orders

  game.pass_season()
  expect game.give_order(:house(:jewel, :k)) succeeds
}

test "the term ends after forty seasons" {
  var game = Game(1)
  for _ in 0..40 { game.pass_season() }

  expect game.is_over() and game.forecast() is none
  expect game.pass_season() fails Refusal.term_is_over
  expect game.give_order(:house(:moss, :k)) fails Refusal.term_is_over
}

test "the same grains land in the same flats, however the decade is played" (seed: u64, whim: u64) {
  first = play_restlessly(seed, whim, _ => {})
  second = play_restlessly(seed, whim +% 1, _ => {})

  expect first.past_weather() == second.past_weather()
  expect first.building.ledger.grains.map(grain => grain.record[0])
    == second.building.ledger.grains.map(grain => grain.record[0])
}

test "the records agree with what could be seen at the time" (seed: u64, whim: u64) {
  // Where every grain was as each season ended.
  var sightings = List<List<Place>>()
  finished = play_restlessly(seed, whim, game => {
    if game.season() > sightings.size {
      sightings.push(game.building.ledger.grains.map(grain => grain.place()))
    }
  })

  for season, places in sightings {
    for at, place in places {
      record = finished.building.ledger.grains[at].record
      expect record.last_where(entry => entry.season <= season)?.event.destination() == place
    }
  }
}

test "every flowering that's counted was paid for in grains" (seed: u64, whim: u64) {
  finished = play_restlessly(seed, whim, _ => {})
  for (species, cost) in [(Species.moss, 0), (:wisp, 3), (:tank, 6), (:diva, 4), (:jewel, 2)] {
    spent = finished.building.ledger.grains.sum(grain => {
      grain.record.count(entry => entry.event is :flowered(_, spender) and spender == species)
    })

    expect spent == cost * finished.flowerings.count(flowered => flowered == species)
  }

  expect not finished.flowerings.has(:moss)
}

test "the rain that's reported is the rain that fell on the grains" (seed: u64, whim: u64) {
  finished = play_restlessly(seed, whim, _ => {})
  for grain in finished.building.ledger.grains {
    for at, entry in grain.record {
      rain = finished.past_weather()[entry.season].rain
      match entry.event {
        :washed(_) => expect rain != :drought
        :leaked(_, _) | :swallowed(_) => expect rain is :showers | :downpour
        :dropped(_, _, :flushed | :torn_off) => expect rain == :storm
        :landed(_) if rain != :drought => expect grain.record[at + 1].season == entry.season
        else => {}
      }
    }
  }
}

fn expect_same_tenants(game: Game, model: Model) {
  for flat in Flat.all {
    expect game.building.tenant(flat).map(it => Lodger {
      species: it.species,
      meals: it.meals,
      fasts: it.seasons_unfed,
      is_in_flower: it.fortune == :flowered,
      is_flushed: it.fortune == :flushed,
    }) == model.lodgers.get(flat)
  }

  for fortune in Fortune.all {
    expect game.incidents.filter(it => it.fortune == fortune)
      == model.incidents.filter(it => it.fortune == fortune)
  }

  expect game.flowerings == model.flowerings and game.orders_left == 3 - model.orders_given
}

// Returns every event in the decade's records.
fn compare_with_model(seed: u64, whim: u64) -> List<Event> {
  (game, model) = play_both(seed, whim, (game, model) => expect_same_tenants(game, model))
  grains = game.building.ledger.grains
  expect grains.size == model.specks.size
  for at, speck in model.specks {
    expect grains[at].record == speck.diary
    expect grains[at].place() == match speck.spot {
      :loose(flat) => Place.loose(flat)
      :held(flat) => :tenant(flat, model.lodgers[flat].species)
      :frog => :frog
      :ground => :ground
    }
  }

  grains.flat_map(grain => grain.record.map(entry => entry.event))
}

test "every tenant and every entry agrees with the plain model" (seed: u64, whim: u64) {
  _ = compare_with_model(seed, whim)
}

test "the plain model is tried on every mishap, and on moves and frogs" {
  var events = List<Event>()
  for seed in 0..30 { events += compare_with_model(u64(seed), u64(seed)) }

  for mishap in Mishap.all {
    expect events.any(it => it is :dropped(_, _, why) and why == mishap)
  }

  expect events.any(it => it is :carried(_, _, _)) and events.any(it => it is :returned(_))
}
