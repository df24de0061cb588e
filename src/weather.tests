expect (year(0), quarter(0)) == (1, :great_rains)
expect (year(39), quarter(39)) == (10, :first_rains)

test "a seed repeats its decade, and the next seed doesn't" (seed: u64) {
  expect decade(seed) == decade(seed)
  expect decade(seed) != decade(seed +% 1)
}

test "dust lands at the top, and the frog climbs there" (seed: u64) {
  for weather in decade(seed) {
    expect weather.dust.all(flat => flat.floor == :crown)
    expect weather.frog_perch.floor == :crown
  }
}

fn ten_centuries() -> List<Weather> {
  var all = List<Weather>()
  for seed in 0..100 { all.append(decade(u64(seed))) }
  all
}

test "the forecast is doubtful, but worth reading" {
  all = ten_centuries()
  percent_right = all.count(weather => weather.forecast.rain == weather.rain) * 100 / all.size
  expect 67 <= percent_right <= 73

  windward = all.sum(weather => weather.dust.count(flat => weather.forecast.side.flats.has(flat)))
  expect 72 <= windward * 100 / all.sum(weather => weather.dust.size) <= 78
}

test "the wind holds for a year, and most dust comes in the Great Rains" (seed: u64) {
  for one_year in decade(seed).chunks(4) {
    expect one_year.all(sky => sky.forecast.side == one_year[0].forecast.side)

    // The final report relies on there being a grain to honor.
    expect one_year[0].dust.size > 0 and one_year.all(sky => sky.dust.size <= one_year[0].dust.size)
  }
}

// A player who has noted a seed expects the same decade from a later build. If this fails, every
// seed's weather has probably changed.
test "a seed's weather is what it has always been" {
  skies = decade(7)
  rain = skies.map(sky => "{Int(sky.rain)}").join("")
  forecasts = skies.map(sky => "{Int(sky.forecast.rain)}").join("")
  perches = skies.map(sky => sky.frog_perch.letter).join("")
  landings = Flat.all[..4].map(flat => skies.sum(sky => sky.dust.count(it => it == flat)))

  expect rain == "3212310122202112310031213102102121012200"
  expect forecasts == "3112320122203122301122113112002111013201"
  expect perches == "BBABDCDBAADDACDBCADDCABBCADCCCDAACAADBAA"
  expect landings == [60, 40, 92, 101]
  expect skies.sum(sky => sky.forecast.grains) == 278 and skies.sum(sky => sky.crossing_days) == 323
}

fn chances(time_of_year: Quarter, guess: Rain) -> List<Int> {
  Rain.all.map(rain => chance(rain, guess, time_of_year))
}

// These were worked out by hand, from the odds of each rain and of each wrong forecast.
test chances {
  :great_rains, :drought  => [0, 100, 0, 0]
  :great_rains, :showers  => [0, 65, 35, 0]
  :great_rains, :downpour => [0, 6, 74, 19]
  :great_rains, :storm    => [0, 0, 26, 74]
  :late_rains, :drought   => [54, 46, 0, 0]
  :late_rains, :showers   => [8, 76, 16, 0]
  :late_rains, :downpour  => [0, 16, 76, 8]
  :late_rains, :storm     => [0, 0, 46, 54]
  :dry_season, :drought   => [90, 10, 0, 0]
  :dry_season, :showers   => [44, 52, 4, 0]
  :dry_season, :downpour  => [0, 39, 61, 0]
  :dry_season, :storm     => [0, 0, 100, 0]
  :first_rains, :drought  => [70, 30, 0, 0]
  :first_rains, :showers  => [16, 73, 12, 0]
  :first_rains, :downpour => [0, 20, 70, 10]
  :first_rains, :storm    => [0, 0, 39, 61]
}

test "a rain's chance is how often it really follows that forecast" {
  var seen = Map<(Quarter, Rain, Rain), Int>()
  for seed in 0..10_000 {
    for season, sky in decade(u64(seed)) {
      seen.increment((quarter(season), sky.forecast.rain, sky.rain))
    }
  }

  for time_of_year in Quarter.all {
    for guess in Rain.all {
      counts = Rain.all.map(rain => seen.get((time_of_year, guess, rain)) else 0)
      for at, percent in chances(time_of_year, guess) {
        // Half a point is for rounding, and one is for the luck of the draw.
        expect (F64(100 * counts[at]) / F64(counts.sum()) - F64(percent)).abs() < 1.5
        expect (percent == 0) == (counts[at] == 0)
      }
    }
  }
}
