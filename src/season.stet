// What a season does to the building.
part of building

pub fn Building.pass_season(edit self, sky: Weather) {
  // The building's entire income is the dust.
  claim @ledger.grains.size == old @ledger.grains.size + sky.dust.size
  claim @ledger.season == old @ledger.season + 1

  for flat in sky.dust { @ledger.land(flat) }
  @rain(sky.rain)
  @ledger.close_season()
}

// Each tenant feeds on what's loose in its flat, and the rain takes the rest to the flat below.
fn Building.rain(edit self, rain: Rain) {
  // Going down, the leftovers meet every flat on the way. Going up, they fall just one floor.
  flats = if rain == :showers { Flat.all.reversed() } else { copy Flat.all[..] }
  for flat in flats {
    if rain == :storm { @batter(flat) }
    @feed(flat, rain)
    if rain != :drought { @ledger.post_all(:washed(flat)) }
  }
}

fn can_feed(species: Species, rain: Rain) -> Bool {
  match rain {
    :drought => species.is_bromeliad()
    :showers | :downpour => true
    :storm => species == :moss
  }
}

fn Building.feed(edit self, flat: Flat, rain: Rain) {
  tenant = @tenant(flat) else return
  if not can_feed(tenant.species, rain) { return }
  @ledger.post(:absorbed(flat, tenant.species), min(@loose(flat), tenant.species.appetite))
}

// Moss shelters itself, and the flat that it drips into.
fn Building.is_sheltered(self, flat: Flat) -> Bool {
  (flat.above() + [flat]).any(near => @tenant(near)?.species == :moss)
}

fn Building.batter(edit self, flat: Flat) {
  tenant = @tenant(flat) else return
  if not @is_sheltered(flat) { @ledger.post_all(:dropped(flat, tenant.species, :battered)) }
}
