// The fig next door, which has the same flats and the same weather, and is run by the manual.
// Decades differ so much that a count of flowerings means little without it.
import ./building { Order }
import ./game { Game }
import ./species { Species }
import ./tree { Flat, Floor }

table by_the_manual(floor: Floor) -> Species {
  :crown          => :wisp
  :bough or :fork => :diva
  :trunk or :foot => :jewel
}

// The manual works from the top down, and has no chapter on forecasts, moss or frogs.
fn order_for(game: Game, flat: Flat) -> Order? {
  wanted = by_the_manual(flat.floor)
  if game.building.tenant(flat) is some(tenant) and tenant.species == wanted {
    if tenant.is_overgrown() { :prune(flat) } else { none }
  } else {
    :house(wanted, flat)
  }
}

pub fn play(seed: u64) -> Game {
  var fig = Game(seed)
  while not fig.is_over() {
    for flat in Flat.all {
      if fig.orders_left > 0 and order_for(fig, flat) is some(order) {
        fig.give_order(order) catch _ { panic("the manual's orders are in order") }
      }
    }

    fig.pass_season() catch _ { panic("the term isn't over") }
  }

  fig
}
