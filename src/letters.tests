import ./plays { play_at_random }

test "every letter takes one line" {
  species = each(Species.all)
  for wording in wordings(species, each(Topic.all)) {
    expect screen.fits(["A, {species.name}: \"{wording}\""])
  }
}

test "a tenant on the wrong floor is heard first, and the rest as there's room" {
  var game = Game(7)
  game.give_order(:house(:jewel, :b))
  complaint = "B, jewel: \"It's awfully bright. Might I have the trunk, or the foot?\""

  expect post_bag(game, 9) == [complaint, "A, moss: \"We do not leak. We redistribute.\""]
  expect post_bag(game, 1) == [complaint]
  expect post_bag(game, 0).is_empty()
}

test "a letter comes from a tenant, or from one who has just gone" (seed: u64, whim: u64) {
  _ = play_at_random(seed, whim, game => {
    // Letters are read at the start of a season, before any order.
    if game.orders_left < 3 { return }
    for letter in all_letters(game) {
      resident = game.building.tenant(letter.flat)?.species
      has_gone =
        game.incidents.any(it => it.flat == letter.flat and it.fortune is :torn_off | :starved)
      expect resident == if has_gone { none } else { letter.species }
    }
  })
}
