// The list of the grains in a flat, which answers `grain J`.
import ./biography
import ./building { Building }
import ./ledger { Grain, Place }
import ./screen { Lines }
import ./tree { Flat }

fn is_in(place: Place, flat: Flat) -> Bool {
  match place {
    :loose(here) | :tenant(here, _) => here == flat
    :sahara | :frog | :ground => false
  }
}

// Returns the positions in the books of the flat's grains, the most distinguished first.
fn ranked(building: Building, flat: Flat) -> List<Size> {
  grains = building.ledger.grains
  var found = List<Size>()
  for at, grain in grains {
    if is_in(grain.place(), flat) { found.push(at) }
  }

  // The sort is stable, so ties go to the earlier arrival.
  found.sort_with((one, other) => {
    biography.distinction(grains[one]) > biography.distinction(grains[other])
  })

  found
}

fn row(number: Int, grain: Grain) -> Text {
  whereabouts = match grain.place() {
    :loose(_) => "loose"
    :tenant(_, species) => "in the {species.name}"
    :sahara | :frog | :ground => panic("the grain is in a flat")
  }

  "No. {number}, {whereabouts}: {biography.honors(grain)}."
}

pub fn page(building: Building, flat: Flat) -> Lines {
  rows = ranked(building, flat).map(at => row(at + 1, building.ledger.grains[at]))
  if rows.is_empty() { return ["There are no grains in {flat.letter}."] }

  [screen.heading("Grains in flat {flat.letter}", rows.size.with_noun("grain"))] + rows
}
