// Places one target layer's change in its pieces, as far as their limits and holding leave room.

part proofs/placing

import ./limits { Limits }
import ./model { is_part_of, size_of }
import ./pieces { Piece }
import ./sharing { Space, excess, share_out }

// Takes one target layer's pieces, which of them are held, and the `goal` that they should end with
// together. Returns their shares, and the rest of the change. A loss is shared as a gain of the
// same size would be, so its halves round away from zero too.
pub fn shares_of_change(
  pieces: [Piece],
  held: [Bool],
  goal: Int,
  limits: Limits,
) -> (List<i128>, i128) {
  proved require can_share(pieces, held, goal, limits)

  spec whole = goal - pieces.sum(piece => piece.start)
  claim result.0.size == pieces.size and result.0.sum() + result.1 == whole
  claim every share in result.0 { size_of(share) <= size_of(whole) }
  claim every at, share in result.0 { not held[at] or share == 0 }
  claim is_part_of(result.1, whole) and (result.1 == 0 or held.has(true))
  claim if limits.lowest.amount >= 0 {
    every at, share in result.0 { pieces[at].start + share >= 0 }
  }

  change = goal - pieces.sum(piece => i128(piece.start))
  spaces = List.filled_by(pieces.size, at => space_in(pieces[at], held[at], limits, change > 0))
  proof if not held.has(true) {
    have_room(pieces, spaces, limits, change > 0)
    room_suffices(pieces, spaces, limits, goal)
  }

  proof sums_match(pieces, spaces)
  rest = excess(change.abs(), spaces)
  var sizes = share_out(change.abs() - rest, spaces)
  prove every size in sizes { 0 <= size <= size_of(change) }
  if change > 0 { return (sizes, rest) }
  for edit size in sizes { size = -size }
  (sizes, -rest)
}

// A held piece has no room, so it's full from the start and the others share the change.
fn space_in(piece: Piece, is_held: Bool, limits: Limits, is_gain: Bool) -> Space {
  proved require starts_within(piece, limits)
  claim result.thickness == piece.thickness
  claim if is_held { result.room == 0 } else { is_space_in(result, piece, limits, is_gain) }

  room = if is_held {
    0
  } else if is_gain {
    limits.ceiling(piece.thickness) - piece.start
  } else {
    piece.start - limits.floor(piece.thickness)
  }

  Space { thickness: piece.thickness, room }
}

// The goal and the pieces are all within the limits.
pub spec fn can_share(pieces: [Piece], held: [Bool], goal: Int, limits: Limits) -> Bool {
  0 < pieces.sum(piece => piece.thickness) <= u64.max_value()
    and limits.admits(goal, pieces.sum(piece => piece.thickness))
    and held.size == pieces.size
    and every piece in pieces { starts_within(piece, limits) }
}

// The piece's start is less than one unit outside the limits, so it's within them once they're
// rounded outward.
pub spec fn starts_within(piece: Piece, limits: Limits) -> Bool {
  piece.thickness > 0
    and (piece.start + 1) * limits.lowest.thickness > limits.lowest.amount * piece.thickness
    and (piece.start - 1) * limits.highest.thickness < limits.highest.amount * piece.thickness
}
