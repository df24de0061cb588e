import ./tree { Floor }

// A case's name is the short name, `title` is the full one, and `alias` is one more word that
// `house` takes. `appetite` is the most grains that a tenant takes up in a season.
pub table Species | title: Str       | alias: Str? | appetite: Size {
  moss            | "cushion moss"   | "cushion"   | 8
  wisp            | "wisp bromeliad" | none        | 2
  tank            | "tank bromeliad" | none        | 6
  diva            | "diva orchid"    | none        | 3
  jewel           | "jewel orchid"   | none        | 2
}

// What a species needs to flower: this many grains, and the light of a floor in this range.
pub data Bloom { cost: Size, highest: Floor, lowest: Floor }

pub fn Species.bloom(self) -> Bloom? {
  match self {
    :moss => none
    :wisp => Bloom { cost: 3, highest: :crown, lowest: :crown }
    :tank => Bloom { cost: 6, highest: :crown, lowest: :trunk }
    :diva => Bloom { cost: 4, highest: :bough, lowest: :fork }
    :jewel => Bloom { cost: 2, highest: :trunk, lowest: :foot }
  }
}

pub fn Bloom.suits(self, floor: Floor) -> Bool { Int(@highest) <= Int(floor) <= Int(@lowest) }

// Bromeliads bring their own water, so they can feed in a drought.
pub fn Species.is_bromeliad(self) -> Bool { self is :wisp | :tank }

test "something can flower on every floor" {
  floor = each(Floor.all)
  expect Species.all.any(species => species.bloom() is some(bloom) and bloom.suits(floor))
}
