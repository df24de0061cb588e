// The tests that compare a summary with the full record, or with the model, are in biography.tests.
import ./grains { grain_with, in_a_flower, in_the_frog }
import ./ledger { Event, Ledger }
import ./reading { rejoined }

test "a grain that ends the decade in the frog is still a frog" {
  expect by_year(grain_with(in_the_frog), 3)
    == ["Long ago  lake bed", "Year 1    Atlantic crossing, tank, currently a frog"]
}

// What a grain on A can do in a season, and be back there for the next.
type Outing = rest | lodge | flower | frog

fn Outing.events(self) -> List<Event> {
  match self {
    :rest => []
    :lodge => [:absorbed(:a, :moss), :dropped(:a, :moss, :pruned)]
    :flower =>
      in_a_flower + [:absorbed(:e, :moss), :carried(:e, :a, :moss), :dropped(:a, :moss, :pruned)]
    :frog => in_the_frog + [:returned(:a)]
  }
}

test "a summary tells each year whole, or says that it's left out" (outings: [Outing; 40]) {
  var ledger = Ledger()
  ledger.land(:a)
  for outing in outings {
    for event in outing.events() { ledger.post(event, 1) }
    ledger.close_season()
  }

  whole = by_year(ledger.grains[0], 99)
  years = rejoined(whole)
  for room in 3..=whole.size {
    lines = by_year(ledger.grains[0], room)
    expect lines.size <= room
    if room == whole.size {
      expect lines == whole
      continue
    }

    told = rejoined(lines)
    gap = told.find("...       (and so on: see the full record)")
      else panic("something is left out")
    ending = told[gap + 1..]
    expect told[..gap] == years[..gap] and ending == years.last_items(ending.size)

    // No year takes more than two lines, so there's no excuse for wasting two, or losing the end.
    expect lines.size >= room - 1 and (room == 3 or not ending.is_empty())
  }
}
