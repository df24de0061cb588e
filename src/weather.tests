expect (year(0), quarter(0)) == (1, :great_rains)
expect (year(39), quarter(39)) == (10, :first_rains)

test "a seed repeats its decade, and the next seed doesn't" (seed: u64) {
  expect decade(seed) == decade(seed)
  expect decade(seed) != decade(seed +% 1)
}

test "dust lands at the top, and the frog climbs there" (seed: u64) {
  for weather in decade(seed) {
    expect weather.dust.all(flat => flat.floor == :crown)
    expect weather.frog_perch.floor == :crown
  }
}

fn ten_centuries() -> List<Weather> {
  var all = List<Weather>()
  for seed in 0..100 { all.append(decade(u64(seed))) }
  all
}

test "the forecast is doubtful, but worth reading" {
  all = ten_centuries()
  percent_right = all.count(weather => weather.forecast.rain == weather.rain) * 100 / all.size
  expect 67 <= percent_right <= 73

  windward = all.sum(weather => weather.dust.count(flat => weather.forecast.side.flats.has(flat)))
  expect 72 <= windward * 100 / all.sum(weather => weather.dust.size) <= 78
}

test "the wind holds for a year, and most dust comes in the Great Rains" (seed: u64) {
  for one_year in decade(seed).chunks(4) {
    expect one_year.all(sky => sky.forecast.side == one_year[0].forecast.side)

    // The final report relies on there being a grain to honor.
    expect one_year[0].dust.size > 0 and one_year.all(sky => sky.dust.size <= one_year[0].dust.size)
  }
}

// A player who has noted a seed expects the same decade from a later build. If this fails, every
// seed's weather has probably changed.
test "a seed's weather is what it has always been" {
  skies = decade(7)
  rain = skies.map(sky => "{Int(sky.rain)}").join("")
  forecasts = skies.map(sky => "{Int(sky.forecast.rain)}").join("")
  perches = skies.map(sky => sky.frog_perch.letter).join("")
  landings = Flat.all[..4].map(flat => skies.sum(sky => sky.dust.count(it => it == flat)))

  expect rain == "3212310122202112310031213102102121012200"
  expect forecasts == "3112320122203122301122113112002111013201"
  expect perches == "BBABDCDBAADDACDBCADDCABBCADCCCDAACAADBAA"
  expect landings == [60, 40, 92, 101]
  expect skies.sum(sky => sky.forecast.grains) == 278 and skies.sum(sky => sky.crossing_days) == 323
}
