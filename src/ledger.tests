fn with_grains(amount: Size) -> Ledger {
  var ledger = Ledger()
  for _ in 0..amount { ledger.land(:a) }
  ledger
}

test "an event happens to the earliest arrivals first, and their entries are dated" {
  var ledger = with_grains(3)
  ledger.close_season()
  ledger.post(:absorbed(:a, :moss), 2)

  expect ledger.grains.map(grain => grain.place())
    == [:tenant(:a, :moss), :tenant(:a, :moss), :loose(:a)]
  expect ledger.grains[0].record
    == [Entry { season: 0, event: :landed(:a) }, Entry { season: 1, event: :absorbed(:a, :moss) }]
}

test "the books show where everything is" {
  var ledger = with_grains(10)
  ledger.post(:absorbed(:a, :tank), 5)
  ledger.post(:swallowed(:a), 2)
  ledger.post(:washed(:a), 1)
  for flat in [Flat.e, :h, :j, :k] { ledger.post_all(:washed(flat)) }

  expect ledger.books() == Books { landed: 10, loose: 4, in_tenants: 3, in_frog: 2, on_ground: 1 }
}
