// Ways to play a whole decade, for the tests of other modules.
import random { Rng }
import ./building { Order }
import ./game { Game }
import ./species { Species }
import ./tree { Flat }

// Any order at all, including one that will be refused.
pub fn random_order(edit rng: Rng) -> Order {
  flat = Flat.all[rng.below(Flat.all.size)]
  match rng.below(4) {
    0 => :prune(flat)
    1 => :move(flat, Flat.all[rng.below(Flat.all.size)])
    else => :house(Species.all[rng.below(Species.all.size)], flat)
  }
}

// Plays at random, and shows the game to `inspect` after every order and every season.
pub fn play_at_random(seed: u64, whim: u64, inspect: fn(Game)) -> Game {
  var playing = Game(seed), rng = random.new(whim)
  while not playing.is_over() {
    for _ in 0..rng.below(5) {
      playing.give_order(random_order(edit rng)) catch _ { continue }
      inspect(playing)
    }

    playing.pass_season()
    inspect(playing)
  }

  playing
}
