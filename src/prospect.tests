import ./game { Game }

fn letters(flats: [Flat]) -> Text { flats.map(flat => flat.letter).join("") }

expect letters(deal(18, :left)) == "ABACBABDABACBABDAB"
expect letters(deal(18, :right)) == "CDCADCDBCDCADCDBCD"
expect deal(0, :left).is_empty()
expect (frog_perch(:left), frog_perch(:right)) == (:a, :c)

test "only the grains that would fall this season count as lost" {
  var game = Game(7)
  game.pass_season()
  forecast = game.forecast() else panic("the decade has just begun")

  expect game.building.ledger.count(:ground) > 0
  expect Prospect(game.building, forecast, :drought, 50).lost() == 0
}
