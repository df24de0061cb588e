expect (year(0), quarter(0)) == (1, :great_rains)
expect (year(39), quarter(39)) == (10, :first_rains)

test "a seed repeats its decade, and the next seed doesn't" (seed: u64) {
  expect decade(seed) == decade(seed)
  expect decade(seed) != decade(seed +% 1)
}

test "dust lands at the top, and the frog climbs there" (seed: u64) {
  for weather in decade(seed) {
    expect weather.dust.all(flat => flat.floor == :crown)
    expect weather.frog_perch.floor == :crown
  }
}

fn ten_centuries() -> List<Weather> {
  var all = List<Weather>()
  for seed in 0..100 { all.append(decade(u64(seed))) }
  all
}

test "the forecast is doubtful, but worth reading" {
  all = ten_centuries()
  percent_right = all.count(weather => weather.forecast.rain == weather.rain) * 100 / all.size
  expect 67 <= percent_right <= 73

  windward = all.sum(weather => weather.dust.count(flat => weather.forecast.side.flats.has(flat)))
  expect 72 <= windward * 100 / all.sum(weather => weather.dust.size) <= 78
}
