// A water column that's divided into layers.

// Layer i runs from boundaries[i] down to boundaries[i + 1].
pub type Grid { pub readonly boundaries: List<Int> }
  claim @boundaries.size >= 2 and is_increasing(@boundaries)

// not_increasing has the index of the first boundary that's no deeper than the one before it.
pub type GridError = no_layers | not_increasing(Int)

GridError is Shown {
  fn text(self) -> Text {
    match self {
      :no_layers => "a grid needs at least two boundaries"
      :not_increasing(at) => "boundary {at} isn't deeper than the one before it"
    }
  }
}

pub spec fn is_increasing(depths: [Int]) -> Bool {
  every j in 0..depths.size {
    every i in 0..j { depths[i] < depths[j] }
  }
}

spec fn GridError.is_first_fault(self, boundaries: [Int]) -> Bool {
  match self {
    :no_layers => boundaries.size < 2
    :not_increasing(at) => 0 < at < boundaries.size
      and boundaries[at] <= boundaries[at - 1]
      and is_increasing(boundaries[..at])
  }
}

// Makes a grid from its boundaries, shallowest first. A layer with no thickness is refused, since
// an amount in it would have no concentration.
pub fn Grid.new(boundaries: [Int]) -> Grid fails GridError {
  claim succeeds == (boundaries.size >= 2 and is_increasing(boundaries))
  claim if succeeds { result.boundaries == boundaries }
  claim if fails error { error.is_first_fault(boundaries) }
  claim never panics
  claim terminates

  if boundaries.size < 2 { fail :no_layers }
  for at in 1..boundaries.size {
    if boundaries[at] <= boundaries[at - 1] { fail :not_increasing(at) }
  }

  Grid { boundaries: copy boundaries }
}

pub fn Grid.layer_count(self) -> Int {
  claim result >= 1 and @boundaries.size == result + 1

  @boundaries.size - 1
}

pub fn Grid.top(self) -> Int {
  claim @boundaries.has(result) and every depth in @boundaries { result <= depth }

  @boundaries[0]
}

pub fn Grid.bottom(self) -> Int {
  claim @boundaries.has(result) and every depth in @boundaries { depth <= result }

  @boundaries[@layer_count()]
}

// This is a u64 because the distance between two Ints may not fit in an Int.
pub fn Grid.thickness(self, layer: Int) -> u64 {
  require 0 <= layer < @layer_count()

  u64(i128(@boundaries[layer + 1]) - @boundaries[layer])
}
