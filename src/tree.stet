// The tree's eleven flats, and which one drips into which.
//
//   crown   A   B   C   D
//   bough     E     F   G
//   fork      H       I
//   trunk         J
//   foot          K

// From the top down.
pub type Floor = crown | bough | fork | trunk | foot

// From the top down, so that a flat comes after all those that drip into it.
pub table Flat | letter: Str | floor: Floor {
  a            | "A"         | :crown
  b            | "B"         | :crown
  c            | "C"         | :crown
  d            | "D"         | :crown
  e            | "E"         | :bough
  f            | "F"         | :bough
  g            | "G"         | :bough
  h            | "H"         | :fork
  i            | "I"         | :fork
  j            | "J"         | :trunk
  k            | "K"         | :foot
}

// Returns the flat that this one drips into, or none if it drips on the ground.
pub fn Flat.below(self) -> Flat? {
  claim match result {
    some(lower) => Int(lower.floor) == Int(@floor) + 1 and Int(lower) > Int(self)
    none => @floor == :foot
  }

  match self {
    :a | :b => :e
    :c => :f
    :d => :g
    :e => :h
    :f | :g => :i
    :h | :i => :j
    :j => :k
    :k => none
  }
}

// Returns the flats that drip straight into this one.
pub fn Flat.above(self) -> List<Flat> { Flat.all.filter(upper => upper.below() == self) }

expect Flat.i.above() == [:f, :g]

test "every flat but those in the crown has a neighbor upstairs" {
  flat = each(Flat.all)
  expect flat.above().is_empty() == (flat.floor == :crown)
}
