// Who lives where, and what the superintendent may do about it.
part season

import ./ledger { Ledger, Mishap }
import ./species { Species }
import ./tree { Flat }
import ./weather { Rain, Weather }

pub const overgrown_after = 10
pub const leaves_after = 6

pub data Tenant {
  species: Species,
  growth: Size = 0,         // seasons in which it has fed since it was housed or pruned
  seasons_unfed: Size = 0,  // in a row
  has_just_flowered: Bool = false,
}

pub fn Tenant.is_overgrown(self) -> Bool { @growth >= overgrown_after }

// Two more seasons without a meal will do it, which leaves the superintendent time to act.
pub fn Tenant.is_about_to_leave(self) -> Bool { @seasons_unfed >= leaves_after - 2 }

pub type Building { tenants: Map<Flat, Tenant> = Map(), pub readonly ledger: Ledger = Ledger() }
  // The books never put a grain in a tenant who doesn't live there.
  claim every flat: Flat, species: Species {
    if @ledger.count(:tenant(flat, species)) > 0 { @tenants.get(flat)?.species == species }
  }

pub type Order = house(Species, Flat) | move(from: Flat, to: Flat) | prune(Flat)
pub type Refusal = vacant(Flat) | already_there(Species, Flat)

pub fn Building.new() -> Building { Building {} }

pub fn Building.tenant(self, flat: Flat) -> Tenant? { @tenants.get(flat) }

pub fn Building.loose(self, flat: Flat) -> Size { @ledger.count(:loose(flat)) }

// Returns how many grains the flat's tenant holds. A vacant flat holds none.
pub fn Building.held(self, flat: Flat) -> Size {
  tenant = @tenant(flat) else return 0
  @ledger.count(:tenant(flat, tenant.species))
}

// Nothing flowers beneath an overgrown neighbor.
pub fn Building.is_shaded(self, flat: Flat) -> Bool {
  flat.above().any(upper => @tenant(upper) is some(tenant) and tenant.is_overgrown())
}

pub spec fn Building.makes_sense(self, order: Order) -> Bool {
  match order {
    :house(species, flat) => @tenants.get(flat)?.species != species
    :move(from, to) => @tenants.has(from) and from != to
    :prune(flat) => @tenants.has(flat)
  }
}

pub fn Building.carry_out(edit self, order: Order) {
  claim succeeds == (old self).makes_sense(order)
  claim if fails { identical(self, old self) }

  // An order neither makes nor loses a grain, and takes no time.
  claim @ledger.grains.size == old @ledger.grains.size and @ledger.season == old @ledger.season

  match order {
    :house(species, flat) => @house(species, flat)
    :move(from, to) => @move(from, to)
    :prune(flat) => @prune(flat)
  }
}

fn Building.house(edit self, species: Species, flat: Flat) {
  if @tenant(flat)?.species == species { fail Refusal.already_there(species, flat) }
  @vacate(flat, :evicted)
  @tenants[flat] = Tenant { species }
}

// Whoever lives in `to` goes the other way. Each spills half of its grains, rounded up, as it goes.
fn Building.move(edit self, from: Flat, to: Flat) {
  mover = @tenant(from) else fail Refusal.vacant(from)
  if from == to { fail Refusal.already_there(mover.species, to) }

  @ledger.post(:dropped(from, mover.species, :jostled), @held(from).ceil_div(2))
  if @tenant(to) is some(other) {
    @ledger.post(:dropped(to, other.species, :jostled), @held(to).ceil_div(2))
    @ledger.post_both(:carried(from, to, mover.species), :carried(to, from, other.species))
    @tenants[from] = other
  } else {
    @ledger.post_all(:carried(from, to, mover.species))
    _ = @tenants.swap_remove(from)
  }

  @tenants[to] = mover
}

fn Building.prune(edit self, flat: Flat) {
  tenant = @tenant(flat) else fail Refusal.vacant(flat)
  @ledger.post_all(:dropped(flat, tenant.species, :pruned))
  @tenants[flat] = Tenant { ..tenant, growth: 0 }
}

// The tenant, if there is one, goes, and leaves its grains loose in the flat.
fn Building.vacate(edit self, flat: Flat, why: Mishap) {
  tenant = @tenant(flat) else return
  @ledger.post_all(:dropped(flat, tenant.species, why))
  _ = @tenants.swap_remove(flat)
}
