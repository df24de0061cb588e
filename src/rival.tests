import ./plays { play_at_random }

test "the manual sees out any decade, and gets some flowers" (seed: u64) {
  expect play(seed).flowerings.size > 0
}

test "decisions matter: the manual does far better than orders given at random" {
  seed = u64(each(0..10))
  expect play(seed).flowerings.size > 2 * play_at_random(seed, seed, _ => {}).flowerings.size
}
