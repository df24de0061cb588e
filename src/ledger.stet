// The books: every grain that has ever landed, and everything that has happened to it.
//
// A grain's position isn't stored beside its record. It's wherever the record's last entry left it,
// so the game and the biography can't disagree.
import ./species { Species }
import ./tree { Flat }

pub type Place = sahara | loose(Flat) | tenant(Flat, Species) | frog | ground

// Why a tenant let go of a grain that it would rather have kept.
pub type Mishap = pruned | jostled | evicted | flushed | torn_off | starved

pub type Event =
  | landed(Flat)
  | washed(Flat)
  | absorbed(Flat, Species)
  | leaked(Flat, Species)
  | flowered(Flat, Species)
  | dropped(Flat, Species, Mishap)
  | carried(from: Flat, to: Flat, Species)
  | swallowed(Flat)
  | returned(Flat)

// Where a grain has to be for this to happen to it.
pub fn Event.source(self) -> Place {
  match self {
    :landed(_) => :sahara
    :washed(flat) | :absorbed(flat, _) => :loose(flat)
    :leaked(flat, species) | :flowered(flat, species) => :tenant(flat, species)
    :dropped(flat, species, _) | :carried(flat, _, species) => :tenant(flat, species)
    :swallowed(flat) => :tenant(flat, :tank)
    :returned(_) => :frog
  }
}

pub fn Event.destination(self) -> Place {
  match self {
    :landed(flat) | :dropped(flat, _, _) | :returned(flat) => :loose(flat)
    :washed(flat) | :leaked(flat, _) | :flowered(flat, _) => beneath(flat)
    :absorbed(flat, species) | :carried(_, flat, species) => :tenant(flat, species)
    :swallowed(_) => :frog
  }
}

fn beneath(flat: Flat) -> Place {
  if flat.below() is some(lower) { :loose(lower) } else { :ground }
}

// How many floors a place is below the crown. The frog may be anywhere.
spec fn depth(place: Place) -> Int? {
  match place {
    :loose(flat) | :tenant(flat, _) => Int(flat.floor)
    :ground => 5
    :sahara | :frog => none
  }
}

// Nothing leaves the ground, and nothing is returned to the supplier.
claim every event: Event { event.source() != :ground and event.destination() != :sahara }

// Unless it's carried, a grain never climbs, and never skips a floor.
claim every event: Event {
  if event is not :carried(_, _, _)
      and depth(event.source()) is some(from)
      and depth(event.destination()) is some(to) {
    from <= to <= from + 1
  }
}

pub data Entry { season: Size, event: Event }

pub type Grain { pub readonly record: List<Entry> }
  // The record starts in the Sahara, and each entry starts where the one before it ended.
  claim @record.size > 0 and @record[0].event.source() == :sahara
  claim every at in 1..@record.size {
    @record[at].event.source() == @record[at - 1].event.destination()
  }

pub fn Grain.place(self) -> Place { @record[@record.size - 1].event.destination() }

// A grain's stay in one tenant.
pub data Tenancy {
  began: Size,
  moves: List<Flat>,  // each flat that the tenant carried it to
  ending: Entry?,     // none while the tenant still has it
}

// Returns the tenancy that begins with the entry at this position in the record.
pub fn Grain.tenancy(self, at: Size) -> Tenancy {
  require @record[at].event is :absorbed(_, _)

  began = @record[at].season
  var moves = List<Flat>()
  for entry in @record[at + 1..] {
    :carried(_, to, _) = entry.event else return Tenancy { began, moves, ending: entry }
    moves.push(to)
  }

  Tenancy { began, moves, ending: none }
}

// A grain's number is its position in `grains`, plus one.
pub type Ledger { pub readonly grains: List<Grain> = [], pub readonly season: Size = 0 }
  // No grain is struck off, and no entry is ever changed.
  claim every method { continues(old self, self) }

pub spec fn continues(earlier: Ledger, later: Ledger) -> Bool {
  earlier.grains.size <= later.grains.size and every at, grain in earlier.grains {
    grain.record.size <= later.grains[at].record.size
      and every n, entry in grain.record { later.grains[at].record[n] == entry }
  }
}

pub fn Ledger.new() -> Ledger { Ledger {} }

pub fn Ledger.count(self, place: Place) -> Size { @grains.count(grain => grain.place() == place) }

// What one event adds to the count of a place.
pub spec fn gain(event: Event, amount: Int, place: Place) -> Int {
  (if place == event.destination() { amount } else { 0 })
    - (if place == event.source() { amount } else { 0 })
}

// How many times this entry has been written, in all the records together.
pub spec fn Ledger.tally(self, entry: Entry) -> Int {
  @grains.sum(grain => grain.record.count_of(entry))
}

// What an event that happens to `amount` grains this season adds to the tally of an entry.
pub spec fn Ledger.written(self, event: Event, amount: Int, entry: Entry) -> Int {
  if entry.season == @season and entry.event == event { amount } else { 0 }
}

pub fn Ledger.land(edit self, flat: Flat) {
  claim @grains.size == old @grains.size + 1 and @season == old @season
  claim every place: Place {
    @count(place) == (old self).count(place) + if place == :loose(flat) { 1 } else { 0 }
  }

  claim every entry: Entry {
    @tally(entry) == (old self).tally(entry) + @written(:landed(flat), 1, entry)
  }

  @grains.push(Grain { record: [Entry { season: @season, event: :landed(flat) }] })
}

// Has the event happen to `amount` of the grains at its source, earliest arrivals first.
pub fn Ledger.post(edit self, event: Event, amount: Size) {
  require amount <= @count(event.source())
  claim @grains.size == old @grains.size and @season == old @season
  claim every place: Place {
    @count(place) == (old self).count(place) + gain(event, amount, place)
  }

  claim every entry: Entry {
    @tally(entry) == (old self).tally(entry) + @written(event, amount, entry)
  }

  for done in 0..amount {
    invariant every entry: Entry {
      @tally(entry) == (old self).tally(entry) + @written(event, done, entry)
    }

    invariant every place: Place {
      @count(place) == (old self).count(place) + gain(event, done, place)
    }

    at = @grains.find_where(grain => grain.place() == event.source()) else panic("enough are there")
    @grains[at].record.push(Entry { season: @season, event })
  }
}

pub fn Ledger.post_all(edit self, event: Event) {
  claim @grains.size == old @grains.size and @season == old @season
  claim every place: Place {
    @count(place) == (old self).count(place) + gain(event, (old self).count(event.source()), place)
  }

  claim every entry: Entry {
    @tally(entry)
      == (old self).tally(entry) + @written(event, (old self).count(event.source()), entry)
  }

  @post(event, @count(event.source()))
}

// Like `post_all` for each event, but at the same moment, so that two places can trade grains.
pub fn Ledger.post_both(edit self, first: Event, second: Event) {
  require first.source() != second.source()
  claim @grains.size == old @grains.size and @season == old @season
  claim every place: Place {
    @count(place)
      == (old self).count(place)
        + gain(first, (old self).count(first.source()), place)
        + gain(second, (old self).count(second.source()), place)
  }

  claim every entry: Entry {
    @tally(entry)
      == (old self).tally(entry)
        + @written(first, (old self).count(first.source()), entry)
        + @written(second, (old self).count(second.source()), entry)
  }

  for at in 0..@grains.size {
    invariant every entry: Entry {
      @tally(entry)
        == (old self).tally(entry)
          + @written(
            first,
            (old @grains)[..at].count(grain => grain.place() == first.source()),
            entry,
          )
          + @written(
            second,
            (old @grains)[..at].count(grain => grain.place() == second.source()),
            entry,
          )
    }

    invariant every place: Place {
      @count(place)
        == (old self).count(place)
          + gain(first, (old @grains)[..at].count(grain => grain.place() == first.source()), place)
          + gain(
            second,
            (old @grains)[..at].count(grain => grain.place() == second.source()),
            place,
          )
    }

    here = @grains[at].place()
    if here == first.source() {
      @grains[at].record.push(Entry { season: @season, event: first })
    } else if here == second.source() {
      @grains[at].record.push(Entry { season: @season, event: second })
    }
  }
}

pub fn Ledger.close_season(edit self) { @season += 1 }

pub data Books { landed: Size, loose: Size, in_tenants: Size, in_frog: Size, on_ground: Size }

pub fn Ledger.books(self) -> Books {
  claim result.landed == result.loose + result.in_tenants + result.in_frog + result.on_ground
  claim result.landed == @grains.size
  claim result.loose == @grains.count(grain => grain.place() is :loose(_))
  claim result.in_frog == @count(:frog) and result.on_ground == @count(:ground)

  Books {
    landed: @grains.size,
    loose: @grains.count(grain => grain.place() is :loose(_)),
    in_tenants: @grains.count(grain => grain.place() is :tenant(_, _)),
    in_frog: @count(:frog),
    on_ground: @count(:ground),
  }
}
