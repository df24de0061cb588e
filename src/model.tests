// A slow, plain version of the game, written from the house rules and NOTES.md.
//
// It shares the game's names for things, but none of its rules or numbers. Keep it that way, or one
// slip would change both.
import ./building { Fortune, Incident, Order }
import ./ledger { Entry, Event, Mishap }
import ./species { Species }
import ./tree { Flat }
import ./weather { Rain, Weather }

pub type Spot = loose(Flat) | held(Flat) | frog | ground
pub data Speck { spot: Spot, diary: List<Entry> }

pub data Lodger {
  species: Species,
  meals: Int = 0,
  fasts: Int = 0,
  is_in_flower: Bool = false,
  is_flushed: Bool = false,
}

pub data Model {
  season: Size = 0,
  orders_given: Int = 0,
  lodgers: Map<Flat, Lodger>,
  specks: List<Speck> = [],
  incidents: List<Incident> = [],
  flowerings: List<Species> = [],
  in_shade: List<Flat> = [],  // when last season's flowers were judged
}

table downstairs(flat: Flat) -> Spot {
  :a or :b => :loose(:e)
  :c       => :loose(:f)
  :d       => :loose(:g)
  :e       => :loose(:h)
  :f or :g => :loose(:i)
  :h or :i => :loose(:j)
  :j       => :loose(:k)
  :k       => :ground
}

table appetite(species: Species) -> Int {
  :moss           => 8
  :tank           => 6
  :diva           => 3
  :wisp or :jewel => 2
}

// What a flower costs, or none if the species can't flower in that flat.
pub fn price(species: Species, flat: Flat) -> Int? {
  (grains, flats) = match species {
    :moss => return none
    :wisp => (3, "abcd")
    :tank => (6, "abcdefghij")
    :diva => (4, "efghi")
    :jewel => (2, "jk")
  }

  if flats.contains(flat.name) { grains } else { none }
}

pub fn Model.new() -> Model {
  Model {
    lodgers: Map.of_pairs([
      (Flat.a, Lodger { species: :moss }),
      (Flat.e, Lodger { species: :diva }),
      (Flat.h, Lodger { species: :tank }),
    ]),
  }
}

pub fn Model.count(self, spot: Spot) -> Int { @specks.count(speck => speck.spot == spot) }

// Moves the earliest arrivals at `from`: at most `limit` of them, or without one, all.
fn Model.shift(edit self, from: Spot, to: Spot, event: Event, limit: Int? = none) {
  var moved = 0
  for edit speck in @specks {
    if speck.spot == from and moved != limit {
      speck.go(to, Entry { season: @season, event })
      moved += 1
    }
  }
}

fn Speck.go(edit self, to: Spot, entry: Entry) {
  @spot = to
  @diary.push(entry)
}

fn Model.shake(edit self, flat: Flat, why: Mishap, limit: Int? = none) {
  @shift(:held(flat), :loose(flat), :dropped(flat, @lodgers[flat].species, why), limit)
}

fn Model.turn_out(edit self, flat: Flat, why: Mishap) {
  @shake(flat, why)
  _ = @lodgers.swap_remove(flat)
}

// Returns false if the order is refused.
pub fn Model.obey(edit self, order: Order) -> Bool {
  if @season == 40 or @orders_given == 3 { return false }
  match order {
    :house(species, flat) => {
      if @lodgers.get(flat)?.species == species { return false }
      if @lodgers.has(flat) { @turn_out(flat, :evicted) }
      @lodgers[flat] = Lodger { species }
    }
    :move(from, to) => {
      if from == to or not @lodgers.has(from) { return false }
      @trade(from, to)
    }
    :prune(flat) => {
      if not @lodgers.has(flat) { return false }
      @shake(flat, :pruned)
      @lodgers[flat].meals = 0
    }
  }

  @orders_given += 1
  true
}

fn Model.trade(edit self, one: Flat, other: Flat) {
  for flat in [one, other] {
    if @lodgers.has(flat) { @shake(flat, :jostled, (@count(:held(flat)) + 1) / 2) }
  }

  for edit speck in @specks {
    :held(from) = speck.spot else continue
    to = if from == one { other } else if from == other { one } else { continue }
    speck.go(:held(to), Entry {
      season: @season,
      event: :carried(from, to, @lodgers[from].species),
    })
  }

  first = @lodgers.swap_remove(one)
  second = @lodgers.swap_remove(other)
  if first is some(lodger) { @lodgers[other] = lodger }
  if second is some(lodger) { @lodgers[one] = lodger }
}

// The steps are numbered as on the page of house rules.
pub fn Model.pass_season(edit self, sky: Weather) {
  is_mild = sky.rain == :showers or sky.rain == :downpour
  @incidents.clear()
  for flat in @occupied() { @lodgers[flat].is_flushed = false }

  // 1. Dust, and what the frog brings back.
  @shift(:frog, :loose(sky.frog_perch), :returned(sky.frog_perch))
  for flat in sky.dust {
    @specks.push(Speck {
      spot: :loose(flat),
      diary: [Entry { season: @season, event: :landed(flat) }],
    })
  }

  // 2. Rain.
  if sky.rain == :storm { @blow() }
  var diners = List<Flat>()
  for flat in Flat.all {
    if @dine(flat, sky.rain) { diners.push(flat) }
    if sky.rain is :downpour | :storm { @shift(:loose(flat), downstairs(flat), :washed(flat)) }
  }

  if sky.rain == :showers {
    for edit speck in @specks {
      :loose(flat) = speck.spot else continue
      speck.go(downstairs(flat), Entry { season: @season, event: :washed(flat) })
    }
  }

  // 3. The frog.
  stocked = @occupied().filter(flat => @lodgers[flat].species == :tank and @count(:held(flat)) > 0)
  if is_mild and stocked.last() is some(flat) { @shift(:held(flat), :frog, :swallowed(flat), 2) }

  // 4 and 5. Flowers and leaks.
  @in_shade = Flat.all.filter(flat => @upstairs(flat).any(it => it.meals >= 10))
  for flat in @occupied() {
    has_flowered = @flower(flat)
    @lodgers[flat].is_in_flower = has_flowered
    if is_mild and not has_flowered {
      @shift(
        :held(flat),
        downstairs(flat),
        :leaked(flat, @lodgers[flat].species),
        @count(:held(flat)) / 3,
      )
    }
  }

  // 6 and 7. Growth and hunger.
  for flat in @occupied() {
    if diners.has(flat) {
      @lodgers[flat].meals += 1
      @lodgers[flat].fasts = 0
    } else {
      @lodgers[flat].fasts += 1
    }

    if @lodgers[flat].fasts == 6 {
      @note(flat, :starved)
      @turn_out(flat, :starved)
    }
  }

  @season += 1
  @orders_given = 0
}

fn Model.occupied(self) -> List<Flat> { Flat.all.filter(flat => @lodgers.has(flat)) }

pub fn Model.upstairs(self, flat: Flat) -> List<Lodger> {
  @occupied().filter(upper => downstairs(upper) == :loose(flat)).map(upper => @lodgers[upper])
}

fn Model.note(edit self, flat: Flat, fortune: Fortune) {
  @incidents.push(Incident { flat, species: @lodgers[flat].species, fortune })
}

fn Model.blow(edit self) {
  for flat in @occupied() {
    if @lodgers[flat].meals >= 10 {
      @note(flat, :torn_off)
      @turn_out(flat, :torn_off)
    }
  }

  for flat in @occupied() {
    is_sheltered = @lodgers[flat].species == :moss or @upstairs(flat).any(it => it.species == :moss)
    if not is_sheltered and @count(:held(flat)) > 0 {
      @note(flat, :flushed)
      @lodgers[flat].is_flushed = true
      @shake(flat, :flushed)
    }
  }
}

// Returns whether anyone had a meal.
fn Model.dine(edit self, flat: Flat, rain: Rain) -> Bool {
  species = @lodgers.get(flat)?.species else return false
  if rain == :drought and species != :wisp and species != :tank { return false }
  if rain == :storm and species != :moss { return false }
  if @count(:loose(flat)) == 0 { return false }
  @shift(:loose(flat), :held(flat), :absorbed(flat, species), appetite(species))
  true
}

// Returns whether the lodger flowered.
fn Model.flower(edit self, flat: Flat) -> Bool {
  species = @lodgers[flat].species
  grains = price(species, flat) else return false
  if @count(:held(flat)) < grains or @in_shade.has(flat) { return false }
  @shift(:held(flat), downstairs(flat), :flowered(flat, species), grains)
  @note(flat, :flowered)
  @flowerings.push(species)
  true
}
