// Ten years of weather, drawn from the seed alone before the player decides anything.
import random { Rng }
import ./tree { Flat }

pub const years = 10
pub const seasons_a_year = 4
pub const seasons = years * seasons_a_year

// From driest to wettest.
pub type Rain = drought | showers | downpour | storm

// Only in such rain do tenants leak and the frog dine. Some tenants feed in any rain, as `can_feed`
// in season.stet says.
pub fn Rain.is_moderate(self) -> Bool { self is :showers | :downpour }

// The half of the crown that faces the year's wind, and catches most of the dust.
pub table Side | flats: [Flat; 2] {
  left         | [:a, :b]
  right        | [:c, :d]
}

// The dust is in grains, for an average year. The odds are in tenths, in the order of Rain.
pub table Quarter | title: Str    | least_dust: Int | most_dust: Int | rain_odds: [Int; 4] {
  great_rains     | "Great Rains" | 12              | 24             | [0, 2, 5, 3]
  late_rains      | "Late Rains"  | 4               | 10             | [1, 4, 4, 1]
  dry_season      | "Dry Season"  | 0               | 3              | [6, 3, 1, 0]
  first_rains     | "First Rains" | 3               | 9              | [2, 4, 3, 1]
}

pub data Forecast { rain: Rain, grains: Int, side: Side }

pub data Weather {
  rain: Rain,
  dust: List<Flat>,    // where each grain lands
  crossing_days: Int,  // how long this dust took over the Atlantic
  frog_perch: Flat,    // where the frog leaves what she swallowed last season
  forecast: Forecast,
}

// Seasons are counted from 0, and years from 1.
pub fn year(season: Size) -> Int { season / seasons_a_year + 1 }
pub fn quarter(season: Size) -> Quarter { Quarter.all[season % seasons_a_year] }

// Dust lands in the crown, and the frog perches there. The rain forecast is at most a step out, and
// the dust forecast is 60% to 150% of the truth, rounded down.
spec fn is_sound(sky: Weather) -> Bool {
  (every flat in sky.dust { flat.floor == :crown })
    and sky.frog_perch.floor == :crown
    and (Int(sky.forecast.rain) - Int(sky.rain)).abs() <= 1
    and sky.dust.size * 60 / 100 <= sky.forecast.grains <= sky.dust.size * 150 / 100
}

// The Great Rains never bring a drought and the Dry Season never brings a storm, as `rules` says.
spec fn is_seasonable(rain: Rain, time_of_year: Quarter) -> Bool {
  (time_of_year, rain) is not (:great_rains, :drought) | (:dry_season, :storm)
}

pub fn decade(seed: u64) -> List<Weather> uses nothing {
  claim result.size == seasons
  claim every sky in result { is_sound(sky) }
  claim every season, sky in result { is_seasonable(sky.rain, quarter(season)) }

  var rng = random.new(seed), all = List<Weather>()
  var side = Side.left, dust_percent = 100
  for season in 0..seasons {
    if quarter(season) == :great_rains {
      side = Side.all[rng.below(2)]
      dust_percent = rng.between(60, 140)
    }

    all.push(draw_weather(edit rng, quarter(season), side, dust_percent))
  }

  all
}

fn draw_weather(edit rng: Rng, time_of_year: Quarter, side: Side, dust_percent: Int) -> Weather {
  require dust_percent >= 0
  claim is_sound(result)
  claim is_seasonable(result.rain, time_of_year)

  odds = time_of_year.rain_odds.map(tenths => F64(tenths))
  rain = Rain.all[rng.weighted(odds) else panic("the odds add up to ten")]
  grains = rng.between(time_of_year.least_dust, time_of_year.most_dust) * dust_percent / 100
  var dust = List<Flat>()
  for _ in 0..grains { dust.push(draw_landing(edit rng, side)) }

  Weather {
    rain,
    dust,
    crossing_days: rng.between(5, 11),
    frog_perch: Side.all[rng.below(2)].flats[rng.below(2)],
    forecast: Forecast {
      rain: guess_rain(edit rng, rain),
      grains: grains * rng.between(60, 150) / 100,
      side,
    },
  }
}

// Three grains in four land on the windward side.
fn draw_landing(edit rng: Rng, windward: Side) -> Flat {
  leeward: Side = if windward == :left { :right } else { :left }
  side = if rng.below(4) == 0 { leeward } else { windward }
  side.flats[rng.below(2)]
}

// How many rain forecasts in ten are right.
pub const right_in_ten = 7

// A forecast that isn't right is one step out.
fn guess_rain(edit rng: Rng, rain: Rain) -> Rain {
  claim (Int(result) - Int(rain)).abs() <= 1

  if rng.below(10) < right_in_ten { return rain }
  match rain {
    :drought => :showers
    :showers => if rng.below(2) == 0 { :drought } else { :downpour }
    :downpour => if rng.below(2) == 0 { :showers } else { :storm }
    :storm => :downpour
  }
}

// How many times in twenty `guess_rain` makes this guess. The driest and the wettest rain can only
// be mistaken in one direction.
fn guess_odds(guess: Rain, rain: Rain) -> Int {
  match (Int(guess) - Int(rain)).abs() {
    0 => 2 * right_in_ten
    1 if rain is :drought | :storm => 2 * (10 - right_in_ten)
    1 => 10 - right_in_ten
    else => 0
  }
}

// How many of 200 such seasons bring this rain after this guess.
fn joint_odds(rain: Rain, guess: Rain, time_of_year: Quarter) -> Int {
  time_of_year.rain_odds[Int(rain)] * guess_odds(guess, rain)
}

// The chance of a rain once `guess` has been forecast, to the nearest whole percent.
pub fn chance(rain: Rain, guess: Rain, time_of_year: Quarter) -> Int {
  claim 0 <= result <= 100

  // It's 0% for just the rain that can't come.
  claim (result > 0) == (is_seasonable(rain, time_of_year) and (Int(guess) - Int(rain)).abs() <= 1)

  all_odds = Rain.all.sum(other => joint_odds(other, guess, time_of_year))
  joint_odds(rain, guess, time_of_year).mul_div(100, all_odds, :half_up)
    else panic("any rain can be forecast at any time of year")
}
