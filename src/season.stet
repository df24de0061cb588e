// What a season does to the building.
part of building

pub const leaks_one_in = 3
pub const frog_appetite = 2

pub type Fortune = flowered | flushed | torn_off | starved
pub data Incident { flat: Flat, species: Species, fortune: Fortune }

// Whether this can happen to a grain in such rain, once the dust and the frog have arrived.
pub spec fn rain_allows(rain: Rain, event: Event) -> Bool {
  match event {
    :washed(_) => rain != :drought
    :absorbed(_, species) => match rain {
      :drought => species is :wisp | :tank
      :showers | :downpour => true
      :storm => species == :moss
    }
    :leaked(_, _) | :swallowed(_) => rain is :showers | :downpour
    :flowered(flat, species) => species.bloom() is some(bloom) and bloom.suits(flat.floor)
    :dropped(_, species, :flushed) => rain == :storm and species != :moss
    :dropped(_, _, :torn_off) => rain == :storm
    :dropped(_, _, :starved) => true
    :dropped(_, _, :pruned | :jostled | :evicted) | :carried(_, _, _) => false
    :landed(_) | :returned(_) => false
  }
}

// Whether each new entry is dated that season, and is one that its rain allows.
spec fn weathered(earlier: Ledger, later: Ledger, rain: Rain) -> Bool {
  later.season == earlier.season and every entry: Entry {
    later.tally(entry) == earlier.tally(entry)
      or (entry.season == earlier.season and rain_allows(rain, entry.event))
  }
}

// Whether the frog has a grain, unless every tank is empty.
spec fn has_frog_dined(books: Ledger) -> Bool {
  every flat: Flat {
    books.count(:frog) > 0 or books.count(:tenant(flat, :tank)) == 0
  }
}

// Whether the grains spent on flowers between two states of the books are the price of the
// flowerings that were added to the news.
pub spec fn paid_for(
  earlier: Ledger,
  later: Ledger,
  old_news: [Incident],
  news: [Incident],
) -> Bool {
  every flat: Flat, species: Species {
    entry = Entry { season: earlier.season, event: :flowered(flat, species) }
    flowering = Incident { flat, species, fortune: :flowered }
    spent = later.tally(entry) - earlier.tally(entry)
    added = news.count_of(flowering) - old_news.count_of(flowering)
    match species {
      :moss => spent == 0 and added == 0
      :wisp => spent == 3 * added
      :tank => spent == 6 * added
      :diva => spent == 4 * added
      :jewel => spent == 2 * added
    }
  }
}

// Whether no tenant has gained a grain, and the frog has what she had.
spec fn only_drained(earlier: Ledger, later: Ledger) -> Bool {
  later.count(:frog) == earlier.count(:frog) and every flat: Flat, species: Species {
    later.count(:tenant(flat, species)) <= earlier.count(:tenant(flat, species))
  }
}

// Returns what befell the tenants.
pub fn Building.pass_season(
  edit self,
  rain: Rain,
  dust: [Flat],
  frog_perch: Flat,
) -> List<Incident> {
  // The building's entire income is the dust.
  claim @ledger.grains.size == old @ledger.grains.size + dust.size
  claim @ledger.season == old @ledger.season + 1

  // Each grain lands where the weather says, and the frog leaves all that she had on its perch.
  // Whatever else is written suits the rain, so a season never carries a grain.
  claim every entry: Entry {
    added = @ledger.tally(entry) - (old @ledger).tally(entry)
    match entry.event {
      _ if entry.season != old @ledger.season => added == 0
      :landed(flat) => added == dust.count_of(flat)
      :returned(flat) => added == if flat == frog_perch { (old @ledger).count(:frog) } else { 0 }
      else => added == 0 or rain_allows(rain, entry.event)
    }
  }

  // The frog has at most two grains. She never passes up a stocked tank in showers or a downpour.
  claim @ledger.count(:frog) <= if rain is :showers | :downpour { 2 } else { 0 }
  claim if rain is :showers | :downpour { has_frog_dined(@ledger) }

  // Each flowering that's reported was paid for in full, and no grain is spent on any other.
  claim paid_for(old @ledger, @ledger, [], result)

  var incidents = List<Incident>()
  for at, flat in dust {
    invariant @ledger.count(:frog) == (old @ledger).count(:frog)
    invariant every entry: Entry {
      @ledger.tally(entry)
        == (old @ledger).tally(entry) + match entry.event {
          :landed(spot) if entry.season == @ledger.season => dust[..at].count_of(spot)
          else => 0
        }
    }

    @ledger.land(flat)
  }

  @ledger.post_all(:returned(frog_perch))
  spec arrived = @ledger
  fed = @rain(rain, edit incidents)
  if rain.is_moderate() { @feed_frog() }
  for flat in Flat.all {
    invariant weathered(arrived, @ledger, rain) and paid_for(arrived, @ledger, [], incidents)

    @flower_or_leak(flat, rain, edit incidents)
  }

  // This comes last, so that a tenant who becomes overgrown does no harm until it has been
  // reported.
  for flat in Flat.all { @age(flat, fed.has(flat), edit incidents) }

  @ledger.close_season()
  incidents
}

// Each tenant feeds on what's loose in its flat, and the rain takes the rest to the flat below.
// Returns the flats whose tenants fed.
fn Building.rain(edit self, rain: Rain, edit incidents: List<Incident>) -> List<Flat> {
  claim paid_for(old @ledger, @ledger, old incidents, incidents)
  claim @ledger.count(:frog) == (old @ledger).count(:frog)
  claim weathered(old @ledger, @ledger, rain)

  var fed = List<Flat>()

  // Going down, the leftovers meet every flat on the way. Going up, they fall just one floor.
  flats = if rain == :showers { Flat.all.reversed() } else { copy Flat.all[..] }
  for flat in flats {
    invariant weathered(old @ledger, @ledger, rain)
    invariant paid_for(old @ledger, @ledger, old incidents, incidents)
    invariant @ledger.count(:frog) == (old @ledger).count(:frog)

    if rain == :storm { @tear_off_or_flush(flat, edit incidents) }
    if @feed(flat, rain) > 0 { fed.push(flat) }
    if rain != :drought { @ledger.post_all(:washed(flat)) }
  }

  fed
}

fn can_feed(species: Species, rain: Rain) -> Bool {
  match rain {
    :drought => species.is_bromeliad()
    :showers | :downpour => true
    :storm => species == :moss
  }
}

// Returns how many grains the tenant took.
fn Building.feed(edit self, flat: Flat, rain: Rain) -> Size {
  claim weathered(old @ledger, @ledger, rain)

  Tenant { species, .. } = @tenant(flat) else return 0
  if not can_feed(species, rain) { return 0 }
  meal = min(@loose(flat), species.appetite)
  @ledger.post(:absorbed(flat, species), meal)
  meal
}

// Moss shelters itself, and the flat that it drips into.
fn Building.is_sheltered(self, flat: Flat) -> Bool {
  (flat.above() + [flat]).any(near => @tenant(near)?.species == :moss)
}

fn Building.tear_off_or_flush(edit self, flat: Flat, edit incidents: List<Incident>) {
  claim paid_for(old @ledger, @ledger, old incidents, incidents)
  claim only_drained(old @ledger, @ledger)
  claim weathered(old @ledger, @ledger, :storm)

  tenant = @tenant(flat) else return
  species = tenant.species
  if tenant.is_overgrown() {
    @vacate(flat, :torn_off)
    incidents.push(Incident { flat, species, fortune: :torn_off })
  } else if not @is_sheltered(flat) and @held(flat) > 0 {
    @ledger.post_all(:dropped(flat, species, :flushed))
    incidents.push(Incident { flat, species, fortune: :flushed })
  }
}

// The frog dines in the lowest tank that has anything in it.
fn Building.feed_frog(edit self) {
  claim has_frog_dined(@ledger) and @ledger.count(:frog) <= (old @ledger).count(:frog) + 2
  claim paid_for(old @ledger, @ledger, [], [])
  claim weathered(old @ledger, @ledger, :showers) and weathered(old @ledger, @ledger, :downpour)

  for flat in reverse Flat.all {
    stock = @ledger.count(:tenant(flat, :tank))
    if stock > 0 {
      @ledger.post(:swallowed(flat), min(stock, frog_appetite))
      return
    }
  }
}

// What's spent on a flower falls to the flat below as petals, where it can be used again.
fn Building.flower_or_leak(edit self, flat: Flat, rain: Rain, edit incidents: List<Incident>) {
  claim paid_for(old @ledger, @ledger, old incidents, incidents)
  claim only_drained(old @ledger, @ledger)
  claim weathered(old @ledger, @ledger, rain)

  Tenant { species, .. } = @tenant(flat) else return
  if @flowering_terms(species, flat) is :costs(grains) and @held(flat) >= grains {
    @ledger.post(:flowered(flat, species), grains)
    incidents.push(Incident { flat, species, fortune: :flowered })
  } else if rain.is_moderate() {
    @ledger.post(:leaked(flat, species), @held(flat) / leaks_one_in)
  }
}

fn Building.age(edit self, flat: Flat, has_fed: Bool, edit incidents: List<Incident>) {
  claim paid_for(old @ledger, @ledger, old incidents, incidents)
  claim only_drained(old @ledger, @ledger)
  claim every rain: Rain { weathered(old @ledger, @ledger, rain) }

  tenant = @tenant(flat) else return

  // A tenant who's still here has had at most one fortune, since a flushed one can't flower.
  fortune = incidents.first_where(it => it.flat == flat)?.fortune
  if has_fed {
    @tenants[flat] = Tenant { ..tenant, fortune, meals: tenant.meals + 1, seasons_unfed: 0 }
  } else if tenant.seasons_unfed + 1 < leaves_after {
    @tenants[flat] = Tenant { ..tenant, fortune, seasons_unfed: tenant.seasons_unfed + 1 }
  } else {
    @vacate(flat, :starved)
    incidents.push(Incident { flat, species: tenant.species, fortune: :starved })
  }
}
