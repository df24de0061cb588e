// What the coming season would do, found by letting it pass in a copy of the building.
//
// Nothing here is given a game or a seed, so it can't know what weather is really coming.
import ./building { Building, Fortune, Incident, Tenant }
import ./flowering
import ./ledger { Entry, Event }
import ./tree { Flat }
import ./weather { Rain, Side }

table dealing_order(windward: Side) -> [Flat; 8] {
  :left  => [:a, :b, :a, :c, :b, :a, :b, :d]
  :right => [:c, :d, :c, :a, :d, :c, :d, :b]
}

pub fn deal(grains: Size, windward: Side) -> List<Flat> {
  claim result.size == grains and every flat in result { flat.floor == :crown }

  order = dealing_order(windward)
  List.filled_by(grains, at => order[at % order.size])
}

pub fn frog_perch(windward: Side) -> Flat { windward.flats[0] }

pub type Prospect {
  earlier: Building,
  pub readonly later: Building,
  pub readonly incidents: List<Incident>,
}

pub fn Prospect.new(building: Building, rain: Rain, grains: Size, windward: Side) -> Prospect {
  var later = copy building
  incidents = later.pass_season(rain, deal(grains, windward), frog_perch(windward))
  Prospect { earlier: building, later, incidents }
}

pub fn Prospect.flowerings(self) -> Size { @incidents.count(it => it.fortune == :flowered) }

// How many grains would reach the ground.
pub fn Prospect.lost(self) -> Int {
  @later.ledger.count(:ground) - @earlier.ledger.count(:ground)
}

// How many grains the flat's tenant would eat.
pub fn Prospect.eaten(self, flat: Flat) -> Size {
  tenant = @earlier.tenant(flat) else return 0
  @grains_affected(:absorbed(flat, tenant.species))
}

// What would befall a tenant, or keep it from flowering.
pub type Note =
  | torn_off
  | flushed(Size)
  | frog_takes(Size)
  | flowers
  | leaks(Size)
  | starved
  | wrong_light
  | shaded
  | needs(Int)

pub fn Prospect.notes(self, flat: Flat) -> List<Note> {
  Tenant { species, .. } = @earlier.tenant(flat) else return []
  flushed = @grains_affected(:dropped(flat, species, :flushed))
  swallowed = @grains_affected(:swallowed(flat))
  leaked = @grains_affected(:leaked(flat, species))

  var notes = List<Note>()
  if @befalls(flat, :torn_off) { notes.push(:torn_off) }
  if flushed > 0 { notes.push(:flushed(flushed)) }
  if swallowed > 0 { notes.push(:frog_takes(swallowed)) }
  if @befalls(flat, :flowered) { notes.push(:flowers) }
  if leaked > 0 { notes.push(:leaks(leaked)) }
  if @befalls(flat, :starved) { notes.push(:starved) }
  if @obstacle(flat) is some(reason) { notes.push(reason) }
  notes
}

// The event has to be one that no order causes, since this season's orders have the same date.
fn Prospect.grains_affected(self, event: Event) -> Size {
  entry = Entry { season: @earlier.ledger.season, event }
  @later.ledger.grains.count(grain => grain.record.has(entry))
}

fn Prospect.befalls(self, flat: Flat, fortune: Fortune) -> Bool {
  @incidents.any(it => it.flat == flat and it.fortune == fortune)
}

// Why a tenant who would remain, and is of a kind that flowers, wouldn't.
fn Prospect.obstacle(self, flat: Flat) -> Note? {
  tenant = try @later.tenant(flat)
  if @befalls(flat, :flowered) { return none }
  match flowering.terms(tenant.species, flat, upper => @tenant_at_flowering(upper)) {
    :never_flowers => none
    :wrong_light => :wrong_light
    :shaded => :shaded
    :costs(grains) => :needs(grains - @later.held(flat))
  }
}

// Flowers come after a storm has torn tenants off, but before any have grown or been starved out.
// So neither the earlier building nor the later one has the right tenants.
fn Prospect.tenant_at_flowering(self, flat: Flat) -> Tenant? {
  if @befalls(flat, :torn_off) { none } else { @earlier.tenant(flat) }
}
