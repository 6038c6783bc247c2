// Why raising the level comes to an end, with the whole amount placed and no piece overfilled.

part of sharing

spec fn Level.is_past(self, piece: Space) -> Bool {
  piece.room * @thickness < @amount * piece.thickness
}

// What the pieces that fill up at this level take.
spec fn Level.filled(self, pieces: [Space]) -> Int {
  pieces.sum(piece => if @is_past(piece) { piece.room + 0 } else { 0 })
}

// How thick the others are.
spec fn Level.open(self, pieces: [Space]) -> Int {
  pieces.sum(piece => if @is_past(piece) { 0 } else { piece.thickness + 0 })
}

spec fn Level.follows(self, previous: Level, amount: Int, pieces: [Space]) -> Bool {
  @amount == amount - previous.filled(pieces) and @thickness == previous.open(pieces)
}

spec fn Level.is_within(self, higher: Level) -> Bool {
  @thickness > 0
    and higher.thickness > 0
    and @amount * higher.thickness <= higher.amount * @thickness
}

spec fn is_nearest(whole: Int, dividend: Int, divisor: Int) -> Bool {
  -divisor < 2 * (whole * divisor - dividend) <= divisor
}

proof fn empty_fills_nothing(level: Level, pieces: [Space]) {
  require level.amount == 0
  claim level.filled(pieces) == 0 and level.open(pieces) == pieces.sum(piece => piece.thickness)
  decreases pieces.size

  if pieces.size > 0 { empty_fills_nothing(level, pieces[..pieces.size - 1]) }
}

proof fn parts_are_less(level: Level, pieces: [Space], end: Int) {
  require 0 <= end <= pieces.size
  claim 0 <= level.filled(pieces[..end]) <= level.filled(pieces)
  claim 0 <= level.open(pieces[..end]) <= level.open(pieces) <= pieces.sum(piece => piece.thickness)
}

proof fn level_rises(previous: Level, level: Level, amount: Int, pieces: [Space]) {
  require can_take(pieces, amount)
  require level.follows(previous, amount, pieces), previous.is_within(level)

  rest = amount - level.filled(pieces)
  open = level.open(pieces)
  claim rest >= 0 and 0 < open <= level.thickness
  claim level.amount * open <= rest * level.thickness
  claim if open == level.thickness { rest == level.amount }

  more_fill_up(previous, level, pieces)
}

// The pieces that only the higher level fills take less than it would give them.
proof fn more_fill_up(lower: Level, higher: Level, pieces: [Space]) {
  require lower.is_within(higher)
  decreases pieces.size

  taken = higher.filled(pieces) - lower.filled(pieces)
  closed = lower.open(pieces) - higher.open(pieces)
  claim (closed == 0 and taken == 0)
    or (closed > 0 and taken * higher.thickness < higher.amount * closed)
  claim higher.open(pieces) >= 0
  claim if higher.open(pieces) == 0 { higher.filled(pieces) == pieces.sum(piece => piece.room) }

  if pieces.size > 0 { more_fill_up(lower, higher, pieces[..pieces.size - 1]) }
}

// A room is a whole number, so a share that's within it still is once its totals are rounded.
proof fn rounding_keeps_within(level: Level, piece: Space, passed: Int, before: Int, after: Int) {
  require level.thickness > 0, not level.is_past(piece)
  require is_nearest(before, level.amount * (passed - piece.thickness), level.thickness)
  require is_nearest(after, level.amount * passed, level.thickness)
  claim 0 <= after - before <= piece.room
}
