// The list of the grains in a flat, which answers `grain J`.
import ./biography
import ./building { Building }
import ./ledger { Grain, Place }
import ./screen { Lines }
import ./tree { Flat }

fn is_in(place: Place, flat: Flat) -> Bool {
  match place {
    :loose(here) | :tenant(here, _) => here == flat
    :sahara | :frog | :ground => false
  }
}

// Returns the positions in the books of the flat's grains, the most distinguished first.
fn ranked(building: Building, flat: Flat) -> List<Size> {
  grains = building.ledger.grains
  var found = List<Size>()
  for at, grain in grains {
    if is_in(grain.place(), flat) { found.push(at) }
  }

  // The sort is stable, so ties go to the earlier arrival.
  found.sort_with((one, other) => {
    biography.distinction(grains[one]) > biography.distinction(grains[other])
  })

  found
}

fn row(number: Int, grain: Grain) -> Text {
  whereabouts = match grain.place() {
    :loose(_) => "loose"
    :tenant(_, species) => "in the {species.name}"
    :sahara | :frog | :ground => panic("the grain is in a flat")
  }

  "No. {number}, {whereabouts}: {biography.honors(grain)}."
}

// A page has a heading, and a line that says what to type for more. The last page needs no such
// line, and so has room for one more grain.
const grains_a_page = screen.height - 2

// Pages are numbered from 1.
pub fn page(building: Building, flat: Flat, page_number: Int) -> Lines {
  listed = ranked(building, flat)
  if listed.is_empty() { return ["There are no grains in {flat.letter}."] }

  last_page = max(1, (listed.size - 1).ceil_div(grains_a_page))
  if not (1 <= page_number <= last_page) { return ["That flat's list has no such page."] }

  heading = screen.heading("Grains in flat {flat.letter}", listed.size.with_noun("grain"))
  rest = listed[(page_number - 1) * grains_a_page..]
  rows = rest.map(at => row(at + 1, building.ledger.grains[at]))
  if page_number == last_page { return [heading] + rows }

  [heading] + rows[..grains_a_page] + ["Type grain {flat.letter} {page_number + 1} for more."]
}
