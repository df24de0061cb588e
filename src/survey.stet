// The pages that answer `if`.
import ./building { Building }
import ./prospect { Prospect }
import ./report
import ./screen { Lines }
import ./tree { Flat }
import ./weather { Forecast, Rain }

// Without a number of grains, this supposes the forecast's.
pub fn page(building: Building, forecast: Forecast, asked_grains: Size?) -> Lines {
  grains = asked_grains else forecast.grains
  season = building.ledger.season
  date = "Year {weather.year(season)}, {weather.quarter(season).title}"
  top: Lines = [
    screen.heading("Survey of the coming season", date),
    supposition(building, forecast, grains),
    "",
    "Rain      Chance  Flowerings  To ground",
  ]

  top + every_rain(building, forecast, grains)
}

fn supposition(building: Building, forecast: Forecast, grains: Size) -> Text {
  dust = prospect.deal(grains, forecast.side)
  crown = Flat.all.filter(flat => flat.floor == :crown)
  shares = crown.map(flat => "{flat.letter} {dust.count(it => it == flat)}")
  var text = "Supposing {grains.with_noun("grain")}: {shares.join(", ")}."
  in_frog = building.ledger.count(:frog)
  if in_frog > 0 {
    text += " The frog leaves {in_frog} more on {prospect.frog_perch(forecast.side).letter}."
  }

  text
}

fn every_rain(building: Building, forecast: Forecast, grains: Size) -> Lines {
  var lines = Lines()
  for rain in Rain.all {
    outcome = Prospect(building, forecast, rain, grains)
    row = rain_row(rain, chance(building, forecast, rain), outcome)
    if outcome.incidents.is_empty() {
      lines.push(row)
    } else {
      lines += screen.paragraph(report.news(outcome.incidents), row + "  ")
    }
  }

  lines
}

fn chance(building: Building, forecast: Forecast, rain: Rain) -> Int {
  weather.chance(rain, forecast.rain, weather.quarter(building.ledger.season))
}

fn rain_row(rain: Rain, percent: Int, outcome: Prospect) -> Text {
  rain.name.pad_end(8)
    + "{percent}%".pad_start(8)
    + "{outcome.flowerings()}".pad_start(12)
    + "{outcome.lost()}".pad_start(11)
}
