// Shares an amount among pieces by their thickness, where each has room for only so much.

part proofs/sharing

import u128 { mul_wide }

// How thick a piece is, and how much it can take.
pub data Space { thickness: u64, room: i128 } where thickness > 0 and room >= 0

// The pieces that don't fill up have this much to share, and are this thick together.
type Level { amount: i128, thickness: u64 } where amount >= 0

pub spec fn can_take(pieces: [Space], amount: Int) -> Bool {
  0 < pieces.sum(piece => piece.thickness) <= u64.max_value()
    and 0 <= amount <= pieces.sum(piece => piece.room)
}

// Returns what's left of an amount once all of the pieces are full. Their rooms may not add up to
// an i128.
pub fn excess(amount: i128, pieces: [Space]) -> i128 {
  require amount >= 0
  claim result == max(amount - pieces.sum(piece => piece.room), 0)

  var rest = amount
  for piece in pieces {
    if rest <= piece.room { return 0 }
    rest -= piece.room
  }

  rest
}

// Returns each piece's share.
pub fn share_out(amount: i128, pieces: [Space]) -> List<i128> {
  proved require can_take(pieces, amount)
  claim result.size == pieces.size and result.sum() == amount
  claim every at, share in result { 0 <= share <= pieces[at].room }
  claim never panics
  claim terminates

  level = settled_level(amount, pieces)

  // A full piece adds a whole number to the running total, so only the others' part is rounded.
  var shares = List<i128>(), passed: u64 = 0, placed: i128 = 0
  for at, piece in pieces {
    invariant shares.size == at and shares.sum() == level.filled(pieces[..at]) + placed
    invariant passed == level.open(pieces[..at])
    invariant is_nearest(placed, level.amount * passed, level.thickness)
    invariant every i, share in shares { 0 <= share <= pieces[i].room }

    proof parts_are_less(level, pieces, at + 1)
    if level.overfills(piece) {
      shares.push(piece.room)
    } else {
      passed += piece.thickness
      total = level.amount.mul_div(passed, level.thickness, :half_up) else never
      proof rounding_keeps_within(level, piece, passed, placed, total)
      shares.push(total - placed)
      placed = total
    }
  }

  shares
}

// Raises the level until no more pieces fill up. What one round's pieces spill, times the thickness
// that it was shared over, is a whole number, and at most a quarter of the last round's. So there
// are fewer than 100 rounds, however many pieces there are.
fn settled_level(amount: i128, pieces: [Space]) -> Level {
  proved require can_take(pieces, amount)
  claim result.follows(result, amount, pieces) and result.thickness > 0

  empty = Level { amount: 0, thickness: 1 }
  proof empty_fills_nothing(empty, pieces)
  var level = empty.raised(amount, pieces)
  spec var previous = empty
  loop {
    invariant level.follows(previous, amount, pieces) and previous.is_within(level)
    decreases level.thickness

    proof level_rises(previous, level, amount, pieces)
    next = level.raised(amount, pieces)
    if next == level { return level }
    spec previous = level
    level = next
  }
}

// Fills the pieces that this level would overfill, and leaves the rest of the amount to the others.
fn Level.raised(self, amount: i128, pieces: [Space]) -> Level {
  proved require can_take(pieces, amount) and @filled(pieces) <= amount
  claim result.follows(self, amount, pieces)

  var rest = amount, thickness: u64 = 0
  for at, piece in pieces {
    invariant rest == amount - @filled(pieces[..at]) and thickness == @open(pieces[..at])

    proof parts_are_less(self, pieces, at + 1)
    if @overfills(piece) { rest -= piece.room } else { thickness += piece.thickness }
  }

  Level { amount: rest, thickness }
}

fn Level.overfills(self, piece: Space) -> Bool {
  claim result == @is_past(piece)

  product(piece.room, @thickness) < product(@amount, piece.thickness)
}

// Returns a 192-bit product, with its lowest word last. Every round needs two for each piece, and
// mul_div can take a microsecond on numbers this large.
fn product(amount: i128, thickness: u64) -> (i128, u64) {
  require amount >= 0
  claim result.0 * (1 << 64) + result.1 == amount * thickness

  words = u128.wrap(amount)
  lower = mul_wide(words.low, thickness)
  (i128(words.high) * thickness + lower.high, lower.low)
}
