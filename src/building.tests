import ./ledger { Place }

// Houses a tenant, and washes grains down to it from A.
fn Building.lodge(edit self, species: Species, flat: Flat, grains: Size) {
  @carry_out(:house(species, flat))
  for _ in 0..grains { @ledger.land(:a) }
  var upper = Flat.a
  while upper != flat {
    @ledger.post(:washed(upper), grains)
    upper = upper.below() else panic("the flat is one of A, E, H, J and K")
  }

  @ledger.post(:absorbed(flat, species), grains)
}

fn Building.places(self) -> List<Place> { @ledger.grains.map(grain => grain.place()) }

test "housing evicts the sitting tenant, who leaves its grains behind" {
  var building = Building()
  building.lodge(:moss, :a, 3)
  building.carry_out(:house(:wisp, :a))

  expect building.tenant(:a) == Tenant { species: :wisp }
  expect (building.held(:a), building.loose(:a)) == (0, 3)
}

test "a tenant who is moved spills half, and carries the rest upstairs" {
  var building = Building()
  building.lodge(:moss, :k, 5)
  building.carry_out(:move(:k, :b))

  expect building.tenant(:k) is none
  expect (building.held(:b), building.loose(:k)) == (2, 3)
}

test "two tenants trade flats, and each keeps its own grains" {
  other = each(Species.moss, Species.tank)
  var building = Building()
  building.lodge(:moss, :e, 2)
  building.lodge(other, :a, 2)
  building.carry_out(:move(:e, :a))

  expect building.places() == [:loose(:e), :tenant(:a, :moss), :loose(:a), :tenant(:e, other)]
}

test "pruning cuts a tenant back, and shakes out its grains" {
  var building = Building()
  building.lodge(:diva, :e, 3)
  building.tenants[:e] = Tenant { species: :diva, growth: 7 }
  building.carry_out(:prune(:e))

  expect building.tenant(:e) == Tenant { species: :diva }
  expect (building.held(:e), building.loose(:e)) == (0, 3)
}

test "orders that make no sense are refused" {
  var building = Building()
  building.lodge(:moss, :a, 1)

  expect building.carry_out(:prune(:b)) fails :vacant(:b)
  expect building.carry_out(:move(:b, :a)) fails :vacant(:b)
  expect building.carry_out(:move(:a, :a)) fails :already_there(:moss, :a)
  expect building.carry_out(:house(:moss, :a)) fails :already_there(:moss, :a)
}
