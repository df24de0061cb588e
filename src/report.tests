import ./plays { play_at_random }

test "every season's report fits one screen" (seed: u64, whim: u64) {
  _ = play_at_random(seed, whim, game => {
    if not game.is_over() { expect screen.fits(season_report(game)) }
  })
}

fn after_three_seasons() -> Game {
  var game = Game(7)
  game.give_order(:house(:wisp, :c))
  game.give_order(:house(:jewel, :j))
  for _ in 0..3 { game.pass_season() }
  game
}

test "a season's report" {
  expect season_report(after_three_seasons()).join("\n") == """
    == YEAR 1 OF 10, FIRST RAINS ==================================== 1 flowering ==
    Last season: showers. 0 grains landed, 2 reached the ground.

    crown A moss 2          B (vacant)        C wisp 2/3        D (vacant)
          +-----------------'                 |                 |
    bough E diva 1/4 +1                       F (vacant)        G (vacant)
          |                                   +-----------------'
    fork  H tank 0/6                          I (vacant)
          +-----------------------------------'
    trunk J jewel 0/2
          |                        1/4 grains held/needed to flower   +2 lying loose
    foot  K (vacant)               * just flowered   # overgrown   ! about to leave

    Books: 26 landed = 1 loose + 5 in tenants + 0 in frog + 20 on the ground

    A, moss: "A beetle walked across us. We wish it minuted."

    Forecast: probably a downpour. About 3 grains, mostly on C and D.
    3 orders left: house SPECIES FLAT, move FLAT FLAT, prune FLAT. Or next, help.
    """
}

test "the picture marks who has flowered, who is overgrown and who is leaving" (
  seed: u64,
  whim: u64,
) {
  _ = play_at_random(seed, whim, game => {
    for flat in Flat.all {
      tenant = game.building.tenant(flat) else continue
      shown = cell(game, flat)
      expect shown.has('#') == (tenant.growth >= 10)
      expect shown.has('!') == (tenant.seasons_unfed >= 4)

      // A tenant who has since been moved takes its flower along.
      if game.orders_left == 3 {
        expect shown.has('*')
          == game.incidents.any(it => it.flat == flat and it.fortune == :flowered)
      }
    }
  })
}

test "a storm's damage is listed on a line of its own" {
  var game = Game(7)
  game.give_order(:house(:wisp, :c))
  for _ in 0..4 { game.pass_season() }
  lost_before = game.building.ledger.books().on_ground
  game.pass_season()
  lost = game.building.ledger.books().on_ground - lost_before

  expect last_season(game)
    == ["Last season: a storm. 11 grains landed, {lost} reached the ground.", "Flushed: C."]
}
