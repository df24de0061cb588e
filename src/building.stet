// Who lives where, and what the superintendent may do about it.
part season

import ./flowering { Terms }
import ./ledger { Entry, Event, Ledger, Mishap }
import ./species { Species }
import ./tree { Flat }
import ./weather { Rain }

pub const overgrown_after = 10
pub const leaves_after = 6

pub data Tenant {
  species: Species,
  meals: Size = 0,           // seasons in which it has fed since it was housed or pruned
  seasons_unfed: Size = 0,   // in a row
  fortune: Fortune? = none,  // what befell it last season, wherever it lived then
}

pub fn Tenant.is_overgrown(self) -> Bool { @meals >= overgrown_after }

// Two more seasons without a meal will do it, which leaves the superintendent time to act.
pub fn Tenant.is_about_to_leave(self) -> Bool { @seasons_unfed >= leaves_after - 2 }

pub type Building { tenants: Map<Flat, Tenant> = Map(), pub readonly ledger: Ledger = Ledger() }
  // The books never put a grain in a tenant who doesn't live there.
  claim every flat: Flat, species: Species {
    if @ledger.count(:tenant(flat, species)) > 0 { @tenants.get(flat)?.species == species }
  }

  // The books are only ever added to.
  claim every method { ledger.continues(old @ledger, @ledger) }

pub type Order = house(Species, Flat) | move(from: Flat, to: Flat) | prune(Flat)
pub type Refusal = vacant(Flat) | already_there(Species, Flat)

pub fn Building.new() -> Building { Building {} }

pub fn Building.tenant(self, flat: Flat) -> Tenant? { @tenants.get(flat) }

pub fn Building.loose(self, flat: Flat) -> Size { @ledger.count(:loose(flat)) }

// Returns how many grains the flat's tenant holds. A vacant flat holds none.
pub fn Building.held(self, flat: Flat) -> Size {
  tenant = @tenant(flat) else return 0
  @ledger.count(:tenant(flat, tenant.species))
}

// The terms on which a species could flower in the flat, with the neighbors as they are now.
pub fn Building.flowering_terms(self, species: Species, flat: Flat) -> Terms {
  flowering.terms(species, flat, upper => @tenant(upper))
}

pub spec fn Building.makes_sense(self, order: Order) -> Bool {
  match order {
    :house(species, flat) => @tenants.get(flat)?.species != species
    :move(from, to) => @tenants.has(from) and from != to
    :prune(flat) => @tenants.has(flat)
  }
}

// Who lives in a flat once the order has been carried out. A move leaves a tenant's meals and
// hunger as they were, and pruning resets only its meals.
pub spec fn Building.tenant_after(self, order: Order, flat: Flat) -> Tenant? {
  match order {
    :house(species, target) if flat == target => Tenant {
      species,
      meals: 0,
      seasons_unfed: 0,
      fortune: none,
    }
    :move(from, to) if flat == to => @tenants.get(from)
    :move(from, to) if flat == from => @tenants.get(to)
    :prune(target) if flat == target => Tenant { ..try @tenants.get(flat), meals: 0 }
    else => @tenants.get(flat)
  }
}

// How many grains the order makes this happen to.
pub spec fn Building.grains_affected(self, order: Order, event: Event) -> Int {
  stock = @ledger.count(event.source())
  match (order, event) {
    (:house(_, target), :dropped(flat, _, :evicted)) if flat == target => stock
    (:prune(target), :dropped(flat, _, :pruned)) if flat == target => stock
    (:move(from, to), :dropped(flat, _, :jostled)) if flat == from or flat == to =>
      stock - stock / 2
    (:move(one, other), :carried(from, to, _))
      if (from, to) == (one, other) or (from, to) == (other, one) => stock / 2
    else => 0
  }
}

// Whether `later` is this building with the order carried out, and nothing else written in its
// books.
pub spec fn Building.obeyed(self, order: Order, later: Building) -> Bool {
  (every flat: Flat { later.tenants.get(flat) == @tenant_after(order, flat) })
    and every entry: Entry {
      later.ledger.tally(entry)
        == @ledger.tally(entry)
          + if entry.season == @ledger.season { @grains_affected(order, entry.event) } else { 0 }
    }
}

pub fn Building.carry_out(edit self, order: Order) {
  claim succeeds == (old self).makes_sense(order)
  claim if fails { identical(self, old self) } else { (old self).obeyed(order, self) }

  // An order neither makes nor loses a grain, and takes no time.
  claim @ledger.grains.size == old @ledger.grains.size and @ledger.season == old @ledger.season

  match order {
    :house(species, flat) => @house(species, flat)
    :move(from, to) => @move(from, to)
    :prune(flat) => @prune(flat)
  }
}

fn Building.house(edit self, species: Species, flat: Flat) {
  claim if succeeds { (old self).obeyed(:house(species, flat), self) }

  if @tenant(flat)?.species == species { fail Refusal.already_there(species, flat) }
  @vacate(flat, :evicted)
  @tenants[flat] = Tenant { species }
}

// Whoever lives in `to` goes the other way. Each spills half of its grains, rounded up, as it goes.
fn Building.move(edit self, from: Flat, to: Flat) {
  claim if succeeds { (old self).obeyed(:move(from, to), self) }

  mover = @tenant(from) else fail Refusal.vacant(from)
  if from == to { fail Refusal.already_there(mover.species, to) }

  @ledger.post(:dropped(from, mover.species, :jostled), @held(from).ceil_div(2))
  if @tenant(to) is some(other) {
    @ledger.post(:dropped(to, other.species, :jostled), @held(to).ceil_div(2))
    @ledger.post_both(:carried(from, to, mover.species), :carried(to, from, other.species))
    @tenants[from] = other
  } else {
    @ledger.post_all(:carried(from, to, mover.species))
    _ = @tenants.swap_remove(from)
  }

  @tenants[to] = mover
}

fn Building.prune(edit self, flat: Flat) {
  claim if succeeds { (old self).obeyed(:prune(flat), self) }

  tenant = @tenant(flat) else fail Refusal.vacant(flat)
  @ledger.post_all(:dropped(flat, tenant.species, :pruned))
  @tenants[flat] = Tenant { ..tenant, meals: 0 }
}

// The tenant, if there is one, goes, and leaves its grains loose in the flat.
fn Building.vacate(edit self, flat: Flat, why: Mishap) {
  claim every entry: Entry {
    @ledger.tally(entry)
      == (old @ledger).tally(entry) + match (old self).tenant(flat) {
        some(tenant) =>
          @ledger.written(:dropped(flat, tenant.species, why), (old self).held(flat), entry)
        none => 0
      }
  }

  tenant = @tenant(flat) else return
  @ledger.post_all(:dropped(flat, tenant.species, why))
  _ = @tenants.swap_remove(flat)
}
