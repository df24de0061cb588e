import ./model { Model }
import ./plays { play_restlessly }
import ./weather

test "the manual sees out any decade, and gets some flowers" (seed: u64) {
  expect play(seed).flowerings.size > 0
}

test "decisions matter: the manual does far better than orders given at random" {
  seed = u64(each(0..10))
  expect play(seed).flowerings.size > 2 * play_restlessly(seed, seed, _ => {}).flowerings.size
}

// The plan is under "Reports".
test "the par is what the plan in NOTES.md gets in the plain model" (seed: u64) {
  var fig = Model()
  for sky in weather.decade(seed) {
    for flat in Flat.all {
      wanted: Species = match flat {
        :a | :b | :c | :d => :wisp
        :e | :f | :g | :h | :i => :diva
        :j | :k => :jewel
      }

      // Housing is refused if the species is there already, and anything is once three are given.
      _ = fig.obey(:house(wanted, flat))
      if fig.lodgers.get(flat) is some(lodger) and lodger.meals >= 10 { _ = fig.obey(:prune(flat)) }
    }

    fig.pass_season(sky)
  }

  expect play(seed).flowerings == fig.flowerings
}
