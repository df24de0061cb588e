import ./building { Order }
import ./game { Game }

fn letters(flats: [Flat]) -> Text { flats.map(flat => flat.letter).join("") }

expect letters(deal(18, :left)) == "ABACBABDABACBABDAB"
expect letters(deal(18, :right)) == "CDCADCDBCDCADCDBCD"
expect deal(0, :left).is_empty()
expect (frog_perch(:left), frog_perch(:right)) == (:a, :c)

test "only the grains that would fall this season count as lost" {
  var game = Game(7)
  game.pass_season()

  expect game.building.ledger.count(:ground) > 0
  expect Prospect(game.building, :drought, 50, :left).lost() == 0
}

// Carries out the orders in an empty tree.
fn housing(orders: [Order]) -> Building {
  var flats = Building()
  for order in orders { flats.carry_out(order) }
  flats
}

fn Building.pass_drought(edit self, dust: List<Flat>) { _ = @pass_season(:drought, dust, :a) }

// A wisp in A has had these meals and then these seasons without, and a diva has just moved in
// below.
fn beneath_a_wisp(meals: Size, fasts: Size, rain: Rain, grains: Size) -> Prospect {
  var flats = housing([:house(:wisp, :a)])
  for _ in 0..meals { flats.pass_drought([:a]) }
  for _ in 0..fasts { flats.pass_drought([]) }
  flats.carry_out(:house(:diva, :e))
  Prospect(flats, rain, grains, :left)
}

test "a neighbor who only becomes overgrown this season casts no shade yet" {
  outcome = beneath_a_wisp(9, 0, :drought, 1)

  expect outcome.later.flowering_terms(:diva, :e) == :shaded
  expect outcome.notes(:e) == [:needs(4)]
}

test "an overgrown neighbor who's torn off casts no shade" {
  expect beneath_a_wisp(10, 0, :drought, 0).notes(:e) == [:shaded]

  outcome = beneath_a_wisp(10, 0, :storm, 0)
  expect (outcome.notes(:a), outcome.notes(:e)) == ([:torn_off], [:needs(4)])
}

test "an overgrown neighbor who's starved out casts shade to the last" {
  outcome = beneath_a_wisp(10, 5, :drought, 0)

  expect (outcome.notes(:a), outcome.notes(:e)) == ([:starved], [:shaded])
}

test "a tenant can lose its grains and be starved out in one season" {
  expect beneath_a_wisp(2, 5, :storm, 0).notes(:a) == [:flushed(2), :starved]
}

test "the frog dines before a tank can flower or leak" {
  outcome = Prospect(housing([:house(:tank, :a)]), :showers, 16, :left)

  expect outcome.eaten(:a) == 6
  expect outcome.notes(:a) == [:frog_takes(2), :leaks(1), :needs(3)]
  expect outcome.eaten(:b) == 0 and outcome.notes(:b).is_empty()
}
