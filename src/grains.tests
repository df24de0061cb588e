// Grains with made-up careers, for the tests of other modules.
import ./ledger { Event, Grain, Ledger }

// A grain that lands on A, and then has one of these events in each season.
pub fn grain_with(events: [Event]) -> Grain {
  var ledger = Ledger()
  ledger.land(:a)
  for event in events {
    ledger.close_season()
    ledger.post(event, 1)
  }

  ledger.grains[0]
}

pub const in_the_frog: List<Event> = [:absorbed(:a, :tank), :swallowed(:a)]
pub const in_a_flower: List<Event> = [:absorbed(:a, :wisp), :flowered(:a, :wisp)]
