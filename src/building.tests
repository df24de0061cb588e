import ./ledger { Place }

// Houses a tenant, and washes grains down to it from A.
fn Building.lodge(edit self, species: Species, flat: Flat, grains: Size) {
  @carry_out(:house(species, flat))
  for _ in 0..grains { @ledger.land(:a) }
  var upper = Flat.a
  while upper != flat {
    @ledger.post(:washed(upper), grains)
    upper = upper.below() else panic("the flat is one of A, E, H, J and K")
  }

  @ledger.post(:absorbed(flat, species), grains)
}

fn Building.places(self) -> List<Place> { @ledger.grains.map(grain => grain.place()) }

test "housing evicts the sitting tenant, who leaves its grains behind" {
  var building = Building()
  building.lodge(:moss, :a, 3)
  building.carry_out(:house(:wisp, :a))

  expect building.tenant(:a) == Tenant { species: :wisp }
  expect (building.held(:a), building.loose(:a)) == (0, 3)
}

test "a tenant who is moved spills half, and carries the rest upstairs" {
  var building = Building()
  building.lodge(:moss, :k, 5)
  building.carry_out(:move(:k, :b))

  expect building.tenant(:k) is none
  expect (building.held(:b), building.loose(:k)) == (2, 3)
}

test "two tenants trade flats, and each keeps its own grains" {
  other = each(Species.moss, Species.tank)
  var building = Building()
  building.lodge(:moss, :e, 2)
  building.lodge(other, :a, 2)
  building.carry_out(:move(:e, :a))

  expect building.places() == [:loose(:e), :tenant(:a, :moss), :loose(:a), :tenant(:e, other)]
}

test "pruning cuts a tenant back, and shakes out its grains" {
  var building = Building()
  building.lodge(:diva, :e, 3)
  building.tenants[:e] = Tenant { species: :diva, meals: 7 }
  building.carry_out(:prune(:e))

  expect building.tenant(:e) == Tenant { species: :diva }
  expect (building.held(:e), building.loose(:e)) == (0, 3)
}

test "orders that make no sense are refused" {
  var building = Building()
  building.lodge(:moss, :a, 1)

  expect building.carry_out(:prune(:b)) fails :vacant(:b)
  expect building.carry_out(:move(:b, :a)) fails :vacant(:b)
  expect building.carry_out(:move(:a, :a)) fails :already_there(:moss, :a)
  expect building.carry_out(:house(:moss, :a)) fails :already_there(:moss, :a)
}

// Passes a season in which this many grains land on A.
fn Building.endure(edit self, rain: Rain, grains: Size = 0) -> List<Incident> {
  @pass_season(rain, List.filled(grains, Flat.a), :d)
}

test "on a bare tree, dust lies in a drought, drops a floor in showers, and is otherwise lost" {
  (rain, place) = each(
    (Rain.drought, Place.loose(:a)),
    (Rain.showers, Place.loose(:e)),
    (Rain.downpour, Place.ground),
    (Rain.storm, Place.ground),
  )
  var building = Building()
  _ = building.endure(rain, 1)

  expect building.places() == [place]
}

test "a downpour offers one tenant's leftovers to the next" {
  var building = Building()
  building.lodge(:wisp, :a, 0)
  building.lodge(:jewel, :h, 0)
  _ = building.endure(:downpour, 7)

  expect (building.held(:a), building.held(:h), building.ledger.count(:ground)) == (2, 2, 3)
}

test "only bromeliads feed in a drought" {
  (species, held) = each((Species.wisp, 2), (:tank, 2), (:moss, 0), (:diva, 0), (:jewel, 0))
  var building = Building()
  building.lodge(species, :a, 0)
  _ = building.endure(:drought, 2)

  expect (building.held(:a), building.loose(:a)) == (held, 2 - held)
}

test "a storm flushes everyone but moss and the flat below it, and moss catches what it can" {
  var building = Building()
  building.lodge(:wisp, :a, 2)
  building.lodge(:moss, :e, 1)
  building.lodge(:diva, :h, 3)
  building.lodge(:tank, :j, 5)

  expect building.endure(:storm, 10) == [
    Incident { flat: :a, species: :wisp, fortune: :flushed },
    Incident { flat: :j, species: :tank, fortune: :flushed },
  ]
  expect [Flat.a, :e, :h, :j].map(flat => building.held(flat)) == [0, 9, 3, 0]
  expect building.ledger.count(:ground) == 9
}

test "a third of what a tenant holds leaks to the flat below, unless it's dry or stormy" {
  (rain, leak) = each((Rain.showers, 2), (:downpour, 2), (:drought, 0), (:storm, 0))
  var building = Building()
  building.lodge(:moss, :a, 8)
  _ = building.endure(rain)

  expect (building.held(:a), building.loose(:e)) == (8 - leak, leak)
}

test "one tenant's petals pay for the next one's flower" {
  var building = Building()
  building.lodge(:jewel, :j, 2)
  building.lodge(:jewel, :k, 0)

  expect building.endure(:showers) == [Incident { flat: :j, species: :jewel, fortune: :flowered }]
  expect building.endure(:showers) == [Incident { flat: :k, species: :jewel, fortune: :flowered }]
  expect building.places() == [:ground, :ground]
}

test "a flower takes enough grains, and the right light" {
  (flat, grains, flowers) = each((Flat.e, 4, 1), (:h, 9, 1), (:e, 3, 0), (:a, 4, 0), (:j, 4, 0))
  var building = Building()
  building.lodge(:diva, flat, grains)

  expect building.endure(:drought).size == flowers
  expect building.held(flat) == grains - 4 * flowers
}

test "the frog takes two grains from the lowest tank, and leaves them in the crown" {
  var building = Building()
  building.lodge(:tank, :e, 2)
  building.lodge(:tank, :j, 3)
  _ = building.endure(:showers)
  expect (building.held(:e), building.held(:j), building.ledger.count(:frog)) == (2, 1, 2)

  _ = building.endure(:drought)
  expect (building.loose(:d), building.ledger.count(:frog)) == (2, 0)
}

// Houses moss in A, and feeds it a grain in each of this many seasons.
fn with_old_moss(meals: Size) -> Building {
  var building = Building()
  building.lodge(:moss, :a, 0)
  for _ in 0..meals { _ = building.endure(:downpour, 1) }
  building
}

test "after ten meals a tenant shades the flat below, until it's pruned" {
  expect with_old_moss(9).flowering_terms(:diva, :e) == :costs(4)

  var building = with_old_moss(10)
  building.lodge(:diva, :e, 4)
  expect building.endure(:drought).is_empty()

  building.carry_out(:prune(:a))
  expect building.endure(:drought) == [Incident { flat: :e, species: :diva, fortune: :flowered }]
}

test "a storm tears off an overgrown tenant, and its grains go to the ground" {
  var building = with_old_moss(10)

  expect building.endure(:storm) == [Incident { flat: :a, species: :moss, fortune: :torn_off }]
  expect building.tenant(:a) is none and building.ledger.count(:ground) == 10
}

test "a tenant leaves after six seasons in a row without a meal, and warns of it after four" {
  var building = with_old_moss(0)
  for _ in 0..5 { _ = building.endure(:drought) }
  _ = building.endure(:showers, 1)
  for unfed in 1..=5 {
    expect building.endure(:drought).is_empty()
    expect building.tenant(:a)?.is_about_to_leave() == (unfed >= 4)
  }

  expect building.endure(:drought) == [Incident { flat: :a, species: :moss, fortune: :starved }]
  expect building.tenant(:a) is none and building.loose(:a) == 1
}
