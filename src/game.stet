// One superintendent's ten years.
import ./building { Building, Incident, Order }
import ./ledger { Entry, Event }
import ./prospect { Prospect }
import ./species { Species }
import ./weather { Forecast, Weather }

pub const orders_a_season = 3

pub type Game {
  pub readonly seed: u64,
  decade: List<Weather>,  // private, so that a report can't give away what's coming
  pub readonly building: Building,
  pub readonly orders_left: Size = orders_a_season,
  pub readonly incidents: List<Incident> = [],  // of the season that has just passed
  pub readonly flowerings: List<Species> = [],
}
  claim @decade.size == weather.seasons and @building.ledger.season <= weather.seasons

  // The weather is the seed's, whatever has been decided since.
  claim @decade == weather.decade(@seed)

  // The books have as many grains as the Sahara has sent.
  claim @building.ledger.grains.size == @decade[..@building.ledger.season].sum(sky => sky.dust.size)

  // Whatever a record says that isn't an order's doing happened in a season whose weather allowed
  // it.
  claim every entry: Entry {
    if @building.ledger.tally(entry) > 0 and not takes_an_order(entry.event) {
      entry.season < @building.ledger.season and weather_allows(@decade[entry.season], entry.event)
    }
  }

  // Only an order carries, spills, evicts or prunes, and `give_order` says which order does which.
  claim every method except [give_order] {
    every entry: Entry {
      if takes_an_order(entry.event) {
        @building.ledger.tally(entry) == (old @building).ledger.tally(entry)
      }
    }
  }

  // The books are never swapped for others.
  claim every method { ledger.continues(old @building.ledger, @building.ledger) }

spec fn takes_an_order(event: Event) -> Bool {
  event is :carried(_, _, _) | :dropped(_, _, :jostled | :evicted | :pruned)
}

spec fn weather_allows(sky: Weather, event: Event) -> Bool {
  match event {
    :landed(flat) => sky.dust.has(flat)
    :returned(flat) => flat == sky.frog_perch
    else => building.rain_allows(sky.rain, event)
  }
}

pub type Refusal = term_is_over | out_of_orders

// The tree comes with three sitting tenants, to show how it's done.
pub fn Game.new(seed: u64) -> Game {
  claim result.seed == seed and result.season() == 0 and result.flowerings.is_empty()
  claim result.orders_left == 3

  var inherited = Building()
  for order in [Order.house(:moss, :a), :house(:diva, :e), :house(:tank, :h)] {
    inherited.carry_out(order) catch _ { panic("the flats are vacant") }
  }

  Game { seed, decade: weather.decade(seed), building: inherited }
}

// The season that's being planned, which is also how many have passed.
pub fn Game.season(self) -> Size { @building.ledger.season }

pub fn Game.is_over(self) -> Bool { @season() == weather.seasons }

pub fn Game.forecast(self) -> Forecast? {
  claim result == @decade.get(@building.ledger.season)?.forecast

  @decade.get(@season())?.forecast
}

pub fn Game.past_weather(self) -> [Weather] {
  claim result == @decade[..@building.ledger.season]

  @decade[..@season()]
}

pub spec fn Game.accepts(self, order: Order) -> Bool {
  not @is_over() and @orders_left > 0 and @building.makes_sense(order)
}

pub fn Game.give_order(edit self, order: Order) {
  claim succeeds == (old self).accepts(order)
  claim if fails { identical(self, old self) } else { @orders_left == old @orders_left - 1 }
  claim if succeeds { (old @building).obeyed(order, @building) }
  claim @seed == old @seed and @flowerings == old @flowerings

  if @is_over() { fail Refusal.term_is_over }
  if @orders_left == 0 { fail Refusal.out_of_orders }
  @building.carry_out(order)
  @orders_left -= 1
}

// Whether a season left just the tenants, books and news that a survey of its rain is read from, if
// its dust and frog came as that survey supposed.
spec fn comes_true(earlier: Building, sky: Weather, later: Building, news: [Incident]) -> Bool {
  windward = sky.forecast.side
  if prospect.deal(sky.dust.size, windward) returns dust
      and sky.dust == dust
      and sky.frog_perch == prospect.frog_perch(windward)
      and Prospect(earlier, sky.rain, sky.dust.size, windward) returns outcome {
    identical(later, outcome.later) and news == outcome.incidents
  }
}

pub fn Game.pass_season(edit self) {
  claim fails == (old self).is_over()
  claim if fails { identical(self, old self) } else { @season() == (old self).season() + 1 }
  claim @seed == old @seed

  // Unused orders don't carry over.
  claim if succeeds { @orders_left == 3 }

  // The count goes up by this season's flowerings, which were paid for in grains.
  claim if succeeds {
    building.paid_for(old @building.ledger, @building.ledger, [], @incidents)
  }

  claim if succeeds {
    @flowerings
      == old @flowerings + @incidents.filter(it => it.fortune == :flowered).map(it => it.species)
  }

  // A survey is true.
  claim if succeeds {
    comes_true(old @building, @decade[(old self).season()], @building, @incidents)
  }

  if @is_over() { fail Refusal.term_is_over }
  sky = @decade[@season()]
  @incidents = @building.pass_season(sky.rain, sky.dust, sky.frog_perch)
  for incident in @incidents {
    if incident.fortune == :flowered { @flowerings.push(incident.species) }
  }

  @orders_left = orders_a_season
}
