// The report that opens each season.
import ./building { Building, Fortune, Incident, Order }
import ./flowering
import ./game { Game }
import ./letters
import ./screen { Lines }
import ./species { Species }
import ./tree { Flat, Floor }
import ./weather { Forecast, Rain }

const cell_width = 18

pub table rain_name(rain: Rain) -> Str {
  :drought  => "drought"
  :showers  => "showers"
  :downpour => "a downpour"
  :storm    => "a storm"
}

pub fn season_report(game: Game) -> Lines {
  // How many lines the news wraps to is only tested.
  claim if last_season(game).size <= 5 { result.size <= 23 }

  season = game.season()
  title = "Year {weather.year(season)} of {weather.years}, {weather.quarter(season).title}"
  heading = screen.heading(title, game.flowerings.size.with_noun("flowering"))
  top = [heading] + last_season(game) + [""] + picture(game) + ["", books(game.building), ""]
  bottom = [""] + letters.to_supplier(season) + outlook(game)
  top + letters.post_bag(game, screen.height - top.size - bottom.size) + bottom
}

pub fn last_season(game: Game) -> Lines {
  sky = game.past_weather().last() else return ["You have the keys. There are no doors."]
  ledger = game.building.ledger
  lost = ledger.grains.count(grain => {
    grain.place() == :ground and grain.record.last()?.season == game.season() - 1
  })

  var text = "Last season: {rain_name(sky.rain)}"
  if sky.rain != sky.forecast.rain { text += " (not {rain_name(sky.forecast.rain)})" }
  text += ". {sky.dust.size.with_noun("grain")} landed, {lost} reached the ground."

  var lines = screen.paragraph(text)
  if not game.incidents.is_empty() { lines += screen.paragraph(news(game.incidents)) }
  lines
}

// For example, "Flushed: A E. Torn off: B."
pub fn news(incidents: [Incident]) -> Text {
  var fortunes = List<Text>()
  for fortune in Fortune.all {
    flats = incidents.filter(it => it.fortune == fortune).map(it => it.flat.letter)
    if not flats.is_empty() { fortunes.push("{fortune_name(fortune)}: {flats.join(" ")}.") }
  }

  fortunes.join(" ")
}

table fortune_name(fortune: Fortune) -> Str {
  :flowered => "Flowered"
  :flushed  => "Flushed"
  :torn_off => "Torn off"
  :starved  => "Starved out"
}

pub fn picture(game: Game) -> Lines {
  [
    row(game, :crown, [:a, :b, :c, :d]),
    "      +-----------------'                 |                 |",
    row(game, :bough, [:e, none, :f, :g]),
    "      |                                   +-----------------'",
    row(game, :fork, [:h, none, :i]),
    "      +-----------------------------------'",
    row(game, :trunk, [:j]),
    "      |                        1/4 grains held/needed to flower   +2 lying loose",
    row(game, :foot, [:k]).pad_end(31) + "* just flowered   # overgrown   ! about to leave",
  ]
}

fn row(game: Game, floor: Floor, columns: [Flat?]) -> Text {
  var text = floor.name.pad_end(6)
  for column in columns {
    shown = if column is some(flat) { cell(game.building, flat) } else { "" }
    text += "{shown} ".pad_end(cell_width)
  }

  text.trim_end()
}

// For example, "E diva*# 1/4 +2".
pub fn cell(building: Building, flat: Flat) -> Text {
  var text = "{flat.letter} "
  if building.tenant(flat) is some(tenant) {
    text += tenant.species.name
    if tenant.fortune == :flowered { text += "*" }
    if tenant.is_overgrown() { text += "#" }
    if tenant.is_about_to_leave() { text += "!" }
    text += " {building.held(flat)}"
    if flowering.unshaded_terms(tenant.species, flat) is :costs(grains) { text += "/{grains}" }
  } else {
    text += "(vacant)"
  }

  loose = building.loose(flat)
  if loose > 0 { text += " +{loose}" }
  text
}

pub fn books(building: Building) -> Text {
  totals = building.ledger.books()
  "Books: {totals.landed} landed = {totals.loose} loose + {totals.in_tenants} in tenants"
    + " + {totals.in_frog} in frog + {totals.on_ground} on the ground"
}

// What the superintendent needs in order to give the next order.
pub fn outlook(game: Game) -> Lines {
  forecast = game.forecast() else return []
  advice = if game.orders_left == 0 {
    "No orders left. Type if for a survey, next to let the season pass, or undo."
  } else {
    // With two or three orders left, this fills the line.
    "{game.orders_left.with_noun("order")} left: house SPECIES FLAT, move FLAT FLAT, prune FLAT."
      + " Or next, if, help"
  }

  [forecast_line(forecast), advice]
}

fn forecast_line(forecast: Forecast) -> Text {
  [first, second] = forecast.side.flats
  dust = if forecast.grains == 0 {
    "Little or no dust"
  } else {
    "About {forecast.grains.with_noun("grain")}, mostly on {first.letter} and {second.letter}"
  }

  "Forecast: probably {rain_name(forecast.rain)}. {dust}."
}

// Says what an order did, given the building as it was before.
pub fn receipt(earlier: Building, order: Order) -> Lines {
  screen.paragraph(match order {
    :house(species, flat) => {
      var text = "A {species.title} moves into {flat.letter}.{light_warning(species, flat)}"
      if earlier.tenant(flat) is some(evicted) {
        text += " The {evicted.species.name} is evicted, and loses its deposit."
      }

      text
    }
    :move(from, to) => {
      var text = moving_notice(earlier, from, to)
      if earlier.tenant(to) is not none { text += " " + moving_notice(earlier, to, from) }
      text
    }
    :prune(flat) => "The {resident(earlier, flat).name} in {flat.letter} is cut back, and drops "
      + "{earlier.held(flat).with_noun("grain")}."
  })
}

fn moving_notice(earlier: Building, from: Flat, to: Flat) -> Text {
  species = resident(earlier, from)
  "The {species.name} goes from {from.letter} to {to.letter}.{light_warning(species, to)}"
}

fn light_warning(species: Species, flat: Flat) -> Str {
  if flowering.unshaded_terms(species, flat) == :wrong_light {
    " It won't flower in that light."
  } else {
    ""
  }
}

fn resident(building: Building, flat: Flat) -> Species {
  building.tenant(flat)?.species else panic("an order for a vacant flat is refused")
}
