// The report that opens each season.
import ./building { Building, Fortune }
import ./game { Game }
import ./screen { Lines }
import ./tree { Flat, Floor }
import ./weather { Forecast, Rain }

const cell_width = 18

pub table rain_name(rain: Rain) -> Str {
  :drought  => "drought"
  :showers  => "showers"
  :downpour => "a downpour"
  :storm    => "a storm"
}

pub fn season_report(game: Game) -> Lines {
  season = game.season()
  title = "Year {weather.year(season)} of {weather.years}, {weather.quarter(season).title}"
  opening = [screen.heading(title, game.flowerings.size.with_noun("flowering"))]
  opening
    + last_season(game)
    + [""]
    + picture(game)
    + ["", books(game.building), ""]
    + outlook(game)
}

pub fn last_season(game: Game) -> Lines {
  sky = game.past_weather().last() else return ["You have the keys. There are no doors."]
  ledger = game.building.ledger
  lost = ledger.grains.count(grain => {
    grain.place() == :ground and grain.record.last()?.season == game.season() - 1
  })

  var text = "Last season: {rain_name(sky.rain)}"
  if sky.rain != sky.forecast.rain { text += " (not {rain_name(sky.forecast.rain)})" }
  text += ". {sky.dust.size.with_noun("grain")} landed, {lost} reached the ground."
  for fortune in Fortune.all {
    flats = game.incidents.filter(it => it.fortune == fortune).map(it => it.flat.letter)
    if not flats.is_empty() { text += " {fortune_name(fortune)}: {flats.join(" ")}." }
  }

  screen.paragraph(text)
}

table fortune_name(fortune: Fortune) -> Str {
  :flowered => "Flowered"
  :battered => "Flushed"
  :torn_off => "Torn off"
  :starved  => "Starved out"
}

pub fn picture(game: Game) -> Lines {
  [
    row(game, :crown, [:a, :b, :c, :d]),
    "      +-----------------'                 |                 |",
    row(game, :bough, [:e, none, :f, :g]),
    "      |                                   +-----------------'",
    row(game, :fork, [:h, none, :i]),
    "      +-----------------------------------'",
    row(game, :trunk, [:j]),
    "      |                        1/4 grains held/needed to flower   +2 lying loose",
    row(game, :foot, [:k]).pad_end(31) + "* just flowered   # overgrown   ! about to leave",
  ]
}

fn row(game: Game, floor: Floor, columns: [Flat?]) -> Text {
  var text = floor.name.pad_end(6)
  for column in columns {
    shown = if column is some(flat) { cell(game, flat) } else { "" }
    text += "{shown} ".pad_end(cell_width)
  }

  text.trim_end()
}

// For example, "E diva*# 1/4 +2".
fn cell(game: Game, flat: Flat) -> Text {
  var text = "{flat.letter} "
  if game.building.tenant(flat) is some(tenant) {
    text += tenant.species.name
    if tenant.has_just_flowered { text += "*" }
    if tenant.is_overgrown() { text += "#" }
    if tenant.is_about_to_leave() { text += "!" }
    text += " {game.building.held(flat)}"
    if tenant.species.bloom() is some(bloom) and bloom.suits(flat.floor) { text += "/{bloom.cost}" }
  } else {
    text += "(vacant)"
  }

  loose = game.building.loose(flat)
  if loose > 0 { text += " +{loose}" }
  text
}

pub fn books(building: Building) -> Text {
  totals = building.ledger.books()
  "Books: {totals.landed} landed = {totals.loose} loose + {totals.in_tenants} in tenants"
    + " + {totals.in_frog} in frog + {totals.on_ground} on the ground"
}

// What the superintendent needs in order to give the next order.
pub fn outlook(game: Game) -> Lines {
  forecast = game.forecast() else return []
  advice = if game.orders_left == 0 {
    "No orders left. Type next to let the season pass."
  } else {
    "{game.orders_left.with_noun("order")} left: house SPECIES FLAT, move FLAT FLAT, prune FLAT."
      + " Or next, help."
  }

  [forecast_line(forecast), advice]
}

fn forecast_line(forecast: Forecast) -> Text {
  [first, second] = forecast.side.flats
  dust = if forecast.grains == 0 {
    "Little or no dust"
  } else {
    "About {forecast.grains.with_noun("grain")}, mostly on {first.letter} and {second.letter}"
  }

  "Forecast: probably {rain_name(forecast.rain)}. {dust}."
}
