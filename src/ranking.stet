// A grain's honors, and which of two grains is the more distinguished.
import ./ledger { Grain }

pub fn flowerings(grain: Grain) -> Size { grain.record.count(it => it.event is :flowered(_, _)) }
pub fn spells_as_frog(grain: Grain) -> Size { grain.record.count(it => it.event is :swallowed(_)) }
fn tenancies(grain: Grain) -> Size { grain.record.count(it => it.event is :absorbed(_, _)) }

pub fn distinction(grain: Grain) -> (Int, Int, Int) {
  (flowerings(grain), spells_as_frog(grain), tenancies(grain))
}

// Flowerings come first. Ties go to more spells as a frog, and then to more tenancies.
pub spec fn outranks(one: Grain, other: Grain) -> Bool {
  if flowerings(one) != flowerings(other) { return flowerings(one) > flowerings(other) }
  if spells_as_frog(one) != spells_as_frog(other) {
    return spells_as_frog(one) > spells_as_frog(other)
  }

  tenancies(one) > tenancies(other)
}

// Returns the position of the most distinguished grain, and of the earliest among equals.
pub fn most_distinguished(grains: [Grain]) -> Size? {
  claim (result is none) == grains.is_empty()
  claim if result is some(best) {
    best < grains.size and every at, grain in grains {
      if at < best { outranks(grains[best], grain) } else { not outranks(grain, grains[best]) }
    }
  }

  grains.find_max_by(grain => distinction(grain))
}

pub fn honors(grain: Grain) -> Text {
  counts = "{flowerings(grain).with_noun("flowering")}, {tenancies(grain).with_noun("tenancy", "tenancies")}"
  match spells_as_frog(grain) {
    0 => counts
    1 => "{counts}, once a frog"
    2 => "{counts}, twice a frog"
    else => "{counts}, {spells_as_frog(grain)} times a frog"
  }
}
