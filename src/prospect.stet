// What the coming season would do, found by letting it pass in a copy of the building.
//
// Nothing here is given a game or a seed, so it can't know what weather is really coming.
import ./building { Building, Incident }
import ./tree { Flat }
import ./weather { Forecast, Rain, Side, Weather }

table dealing_order(windward: Side) -> [Flat; 8] {
  :left  => [:a, :b, :a, :c, :b, :a, :b, :d]
  :right => [:c, :d, :c, :a, :d, :c, :d, :b]
}

pub fn deal(grains: Size, windward: Side) -> List<Flat> {
  order = dealing_order(windward)
  List.filled_by(grains, at => order[at % order.size])
}

pub fn frog_perch(windward: Side) -> Flat { windward.flats[0] }

pub type Prospect {
  earlier: Building,
  pub readonly later: Building,
  pub readonly incidents: List<Incident>,
}

pub fn Prospect.new(building: Building, forecast: Forecast, rain: Rain, grains: Size) -> Prospect {
  var later = copy building
  incidents = later.pass_season(Weather {
    rain,
    dust: deal(grains, forecast.side),
    crossing_days: 0,  // Only a service record reads this.
    frog_perch: frog_perch(forecast.side),
    forecast,
  })

  Prospect { earlier: building, later, incidents }
}

pub fn Prospect.flowerings(self) -> Size { @incidents.count(it => it.fortune == :flowered) }

// How many grains would reach the ground.
pub fn Prospect.lost(self) -> Int {
  @later.ledger.count(:ground) - @earlier.ledger.count(:ground)
}
