import random
import ./regrid { Plan }
import /tests/samples

test "a piece starts with its part of a sloping layer" {
  source = Grid([0, 10, 20, 30])
  expect pieces_between(source, [100, 200, 300], 0, 15)
    == [Piece { layer: 0, thickness: 10, start: 100 }, Piece { layer: 1, thickness: 5, start: 88 }]
  expect pieces_between(source, [100, 200, 300], 15, 30)
    == [Piece { layer: 1, thickness: 5, start: 112 }, Piece { layer: 2, thickness: 10, start: 300 }]
}

test "the pieces start with what a conversion to them gives" (seed: u64) {
  var rng = random.new(seed)
  for _ in 0..20 {
    bits = rng.between(4, 64)
    source = samples.boundaries(edit rng, bits)
    target = samples.boundaries_within(edit rng, source, bits)
    amounts = samples.amounts(edit rng, source.size - 1, rng.between(1, 64))
    var pieces = List<Piece>()
    for at in 1..target.size {
      pieces += pieces_between(Grid(source), amounts, target[at - 1], target[at])
    }

    all_cuts = Grid(Set.of(source + target).keys().sorted())
    expect pieces.map(piece => piece.start) == Plan(Grid(source), all_cuts).convert(amounts).amounts
    expect every at, piece in pieces { piece.thickness == all_cuts.thickness(at) }
  }
}
