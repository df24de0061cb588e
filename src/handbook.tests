// These tests read the pages as a player would, and compare what they say with what the game does.
import ./chronicle { unwrapped }
import ./weather { Quarter, Rain }

test "the rain that the rules say never comes is just the rain that never does" {
  var seen = Set<(Quarter, Rain)>()
  for seed in 0..1000 {
    for season, sky in weather.decade(u64(seed)) { seen.add((weather.quarter(season), sky.rain)) }
  }

  said = unwrapped(rules()).replace("brings", "bring").replace(" a ", " ")
  for quarter in Quarter.all {
    for rain in Rain.all {
      expect said.contains("{quarter.title} never bring {rain.name}")
        == not seen.has((quarter, rain))
    }
  }
}
