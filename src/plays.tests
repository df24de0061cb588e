// Ways to play a whole decade, for the tests of other modules. The seed fixes the weather, and the
// whim fixes the orders. There are two random players, which reach different trees:
//
// - `random_plan` is the one to start with. It often lets tenants grow old, so it meets more shade
//   and more tearing off. Its orders are plain data, which `play_both` gives to the game and to the
//   model, and which a test can also type at a session.
// - `play_restlessly` meddles all decade long, so it has more moves and evictions. It keeps no
//   model. Use it for what can be checked on the game alone, such as that a report fits the screen,
//   or as an example of poor play.
import random { Rng }
import ./building { Order }
import ./game { Game }
import ./model { Model }
import ./species { Species }
import ./tree { Flat }
import ./weather

// Any order at all, including one that will be refused.
pub fn random_order(edit rng: Rng) -> Order {
  flat = Flat.all[rng.below(Flat.all.size)]
  match rng.below(4) {
    0 => :prune(flat)
    1 => :move(flat, Flat.all[rng.below(Flat.all.size)])
    else => :house(Species.all[rng.below(Species.all.size)], flat)
  }
}

// Tries up to four orders in every season, and shows the game to `inspect` after every order that's
// accepted and every season.
pub fn play_restlessly(seed: u64, whim: u64, inspect: fn(Game)) -> Game {
  var playing = Game(seed), rng = random.new(whim)
  while not playing.is_over() {
    for _ in 0..rng.below(5) {
      playing.give_order(random_order(edit rng)) catch _ { continue }
      inspect(playing)
    }

    playing.pass_season()
    inspect(playing)
  }

  playing
}

// The orders to try in each season. The first year fills the tree. After that, some superintendents
// meddle all the time, and others leave the tenants to grow old.
pub fn random_plan(whim: u64) -> List<List<Order>> {
  var rng = random.new(whim), plan = List<List<Order>>()
  patience = rng.between(1, 4)
  for season in 0..weather.seasons {
    tries = if season < 4 { 4 } else if rng.below(patience) == 0 { rng.below(5) } else { 0 }
    plan.push(List.filled_by(tries, _ => random_order(edit rng)))
  }

  plan
}

// Plays the game and the model side by side, and shows both to `inspect` after every order and
// every season.
pub fn play_both(seed: u64, whim: u64, inspect: fn(Game, Model)) -> (Game, Model) {
  var playing = Game(seed), model = Model()
  skies = weather.decade(seed)
  for season, orders in random_plan(whim) {
    for order in orders {
      if model.obey(order) {
        expect playing.give_order(order) succeeds
      } else {
        expect playing.give_order(order) fails _
      }

      inspect(playing, model)
    }

    playing.pass_season()
    model.pass_season(skies[season])
    inspect(playing, model)
  }

  (playing, model)
}
