// The pages that answer `if`.
import unicode
import ./building { Building, overgrown_after }
import ./prospect { Note, Prospect }
import ./report
import ./screen { Lines }
import ./tree { Flat }
import ./weather { Forecast, Rain }

// Without a rain, this compares all four. Without a number of grains, it supposes the forecast's.
pub fn page(
  building: Building,
  forecast: Forecast,
  asked_rain: Rain?,
  asked_grains: Size?,
) -> Lines {
  grains = asked_grains else forecast.grains
  season = building.ledger.season
  date = "Year {weather.year(season)}, {weather.quarter(season).title}"
  top: Lines = [
    screen.heading("Survey of the coming season", date),
    supposition(building, forecast, grains),
    "",
    "Rain      Chance  Flowerings  To ground",
  ]

  top + match asked_rain {
    some(rain) => one_rain(building, forecast, rain, grains)
    none => every_rain(building, forecast, grains)
  }
}

fn supposition(building: Building, forecast: Forecast, grains: Size) -> Text {
  dust = prospect.deal(grains, forecast.side)
  crown = Flat.all.filter(flat => flat.floor == :crown)
  shares = crown.map(flat => "{flat.letter} {dust.count(it => it == flat)}")
  var text = "Supposing {grains.with_noun("grain")}: {shares.join(", ")}."
  in_frog = building.ledger.count(:frog)
  if in_frog > 0 {
    text += " The frog leaves {in_frog} more on {prospect.frog_perch(forecast.side).letter}."
  }

  text
}

fn every_rain(building: Building, forecast: Forecast, grains: Size) -> Lines {
  var lines = Lines()
  for rain in Rain.all {
    outcome = Prospect(building, rain, grains, forecast.side)
    row = rain_row(rain, chance(building, forecast, rain), outcome)
    if outcome.incidents.is_empty() {
      lines.push(row)
    } else {
      lines += screen.paragraph(report.news(outcome.incidents), row + "  ")
    }
  }

  lines
}

fn one_rain(building: Building, forecast: Forecast, rain: Rain, grains: Size) -> Lines {
  outcome = Prospect(building, rain, grains, forecast.side)
  var rows: List<List<Text>> = [["Flat, afterwards", "Eats", "Meals", "Notes"]]
  for flat in Flat.all { rows.push(flat_row(outcome, flat)) }

  var lines: Lines = [rain_row(rain, chance(building, forecast, rain), outcome), ""]
  for line in unicode.format_table(rows, [:left, :right, :right]).lines() {
    lines.push(line.trim_end())
  }

  lines
    + ["", "A tenant is overgrown (#) at {overgrown_after} meals since it was housed or pruned."]
}

fn chance(building: Building, forecast: Forecast, rain: Rain) -> Int {
  weather.chance(rain, forecast.rain, weather.quarter(building.ledger.season))
}

fn rain_row(rain: Rain, percent: Int, outcome: Prospect) -> Text {
  rain.name.pad_end(8)
    + "{percent}%".pad_start(8)
    + "{outcome.flowerings()}".pad_start(12)
    + "{outcome.lost()}".pad_start(11)
}

fn flat_row(outcome: Prospect, flat: Flat) -> List<Text> {
  (eaten, meals) = match outcome.later.tenant(flat) {
    some(tenant) => ("{outcome.eaten(flat)}", "{tenant.meals}")
    none => ("", "")
  }

  notes = outcome.notes(flat).map(note => wording(note))
  [report.cell(outcome.later, flat), eaten, meals, notes.join(", ")]
}

fn wording(note: Note) -> Text {
  match note {
    :torn_off => "torn off"
    :flushed(grains) => "flushed of {grains}"
    :frog_takes(grains) => "frog takes {grains}"
    :flowers => "flowers"
    :leaks(grains) => "leaks {grains}"
    :starved => "starved out"
    :wrong_light => "wrong light"
    :shaded => "shaded"
    :needs(grains) => "needs {grains} more"
  }
}
