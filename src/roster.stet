// The list of the grains in a flat, which answers `grain J`.
import ./building { Building }
import ./ledger { Grain, Place }
import ./paging
import ./ranking
import ./screen { Lines }
import ./tree { Flat }

fn is_in(place: Place, flat: Flat) -> Bool {
  match place {
    :loose(here) | :tenant(here, _) => here == flat
    :sahara | :frog | :ground => false
  }
}

// Whether the grain is loose in the flat, or in the tenant who really lives there.
spec fn is_found_in(building: Building, flat: Flat, grain: Grain) -> Bool {
  grain.place() == :loose(flat)
    or (building.tenant(flat) is some(tenant) and grain.place() == :tenant(flat, tenant.species))
}

// The order of the final report, in which ties go to the earlier arrival.
spec fn goes_before(grains: [Grain], one: Int, other: Int) -> Bool {
  0 <= one < grains.size
    and 0 <= other < grains.size
    and if one < other {
      not ranking.outranks(grains[other], grains[one])
    } else {
      ranking.outranks(grains[one], grains[other])
    }
}

// Returns the positions in the books of the flat's grains, the most distinguished first.
pub fn ranked(building: Building, flat: Flat) -> List<Size> {
  claim every at in result {
    at < building.ledger.grains.size and is_found_in(building, flat, building.ledger.grains[at])
  }

  claim every at, grain in building.ledger.grains {
    if is_found_in(building, flat, grain) { result.has(at) }
  }

  // No grain goes before itself, so none is listed twice.
  claim every later in 0..result.size {
    every earlier in 0..later {
      goes_before(building.ledger.grains, result[earlier], result[later])
    }
  }

  // These are the two figures that the tree shows.
  claim result.size == building.held(flat) + building.loose(flat)

  grains = building.ledger.grains
  var found = List<Size>()
  for at, grain in grains {
    invariant found.strictly_sorted((one, other) => one < other)
    invariant every earlier in found { earlier < at }

    if is_in(grain.place(), flat) { found.push(at) }
  }

  // The sort is stable, so ties go to the earlier arrival.
  found.sort_with((one, other) => {
    ranking.distinction(grains[one]) > ranking.distinction(grains[other])
  })

  found
}

fn heading(flat: Flat, count: Int) -> Text {
  screen.heading("Grains in flat {flat.letter}", count.with_noun("grain"))
}

fn row(number: Int, grain: Grain) -> Text {
  whereabouts = match grain.place() {
    :loose(_) => "loose"
    :tenant(_, species) => "in the {species.name}"
    :sahara | :frog | :ground => panic("the grain is in a flat")
  }

  "No. {number}, {whereabouts}: {ranking.honors(grain)}."
}

// Each page begins with a heading. The last has no footer, and so has room for one more grain.
const header_height = 1
const grains_a_page = screen.height - header_height - paging.footer_height

// Returns none if the list has no such page. `listed` is what `ranked` gives for the flat.
pub fn page(building: Building, flat: Flat, listed: [Size], page_number: Int) -> Lines? {
  claim if page_number == 1 { (result is none) == listed.is_empty() }
  claim if result is some(shown) { shown.size <= 23 }

  // Every page's heading counts the whole list.
  claim if result is some(shown) { shown.first() == heading(flat, listed.size) }

  last_page = max(1, (listed.size - paging.footer_height).ceil_div(grains_a_page))
  if listed.is_empty() or not (1 <= page_number <= last_page) { return none }

  rest = listed[(page_number - 1) * grains_a_page..]
  on_page = if page_number == last_page { rest } else { rest[..grains_a_page] }
  [heading(flat, listed.size)]
    + on_page.map(at => row(at + 1, building.ledger.grains[at]))
    + paging.footer(flat.letter, page_number, last_page)
}
