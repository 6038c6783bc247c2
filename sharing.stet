// Shares an amount among pieces by their thickness, where each has room for only so much.

import u128 { mul_wide }

// How thick a piece is, and how much it can take.
pub data Space { thickness: u64, room: i128 } where thickness > 0 and room >= 0

// The pieces that don't fill up have this much to share, and are this thick together.
type Level { amount: i128, thickness: u64 }

// Returns each piece's share. The pieces have to have room for the amount between them.
pub fn share_out(amount: i128, pieces: [Space]) -> List<i128> {
  level = settled_level(amount, pieces)

  // A full piece adds a whole number to the running total, so only the others' part is rounded.
  var shares = List<i128>(), passed: u64 = 0, placed: i128 = 0
  for piece in pieces {
    if level.overfills(piece) {
      shares.push(piece.room)
    } else {
      passed += piece.thickness
      total = level.amount.mul_div(passed, level.thickness, :half_up) else never
      shares.push(total - placed)
      placed = total
    }
  }

  shares
}

// Raises the level until no more pieces fill up. What one round's pieces spill, times the thickness
// that it was shared over, is a whole number, and at most a quarter of the last round's. So there
// are fewer than 100 rounds, however many pieces there are.
fn settled_level(amount: i128, pieces: [Space]) -> Level {
  var level = Level { amount: 0, thickness: 1 }.raised(amount, pieces)
  loop {
    next = level.raised(amount, pieces)
    if next == level { return level }
    level = next
  }
}

// Fills the pieces that this level would overfill, and leaves the rest of the amount to the others.
fn Level.raised(self, amount: i128, pieces: [Space]) -> Level {
  var rest = amount, thickness: u64 = 0
  for piece in pieces {
    if @overfills(piece) { rest -= piece.room } else { thickness += piece.thickness }
  }

  Level { amount: rest, thickness }
}

fn Level.overfills(self, piece: Space) -> Bool {
  product(piece.room, @thickness) < product(@amount, piece.thickness)
}

// Returns a 192-bit product, with its lowest word last. Every round needs two for each piece, and
// mul_div can take a microsecond on numbers this large.
fn product(amount: i128, thickness: u64) -> (i128, u64) {
  require amount >= 0

  words = u128.wrap(amount)
  lower = mul_wide(words.low, thickness)
  (i128(words.high) * thickness + lower.high, lower.low)
}
