// Why a target layer's pieces have room for all of its change, unless one of them is held.

part of placing

// Filling the space takes the piece at least as far as the limit, but not below a floor of zero.
spec fn is_space_in(space: Space, piece: Piece, limits: Limits, is_gain: Bool) -> Bool {
  space.thickness == piece.thickness
    and reaches_limit(piece.start, space.room, piece.thickness, limits, is_gain)
    and (is_gain or limits.lowest.amount < 0 or space.room <= piece.start)
}

spec fn reaches_limit(
  start: Int,
  room: Int,
  thickness: Int,
  limits: Limits,
  is_gain: Bool,
) -> Bool {
  if is_gain {
    (start + room) * limits.highest.thickness >= limits.highest.amount * thickness
  } else {
    (start - room) * limits.lowest.thickness <= limits.lowest.amount * thickness
  }
}

spec fn reach_limit(pieces: [Piece], spaces: [Space], limits: Limits, is_gain: Bool) -> Bool {
  thickness = pieces.sum(piece => piece.thickness)
  start = pieces.sum(piece => piece.start)
  spaces.sum(space => space.thickness) == thickness
    and reaches_limit(start, spaces.sum(space => space.room), thickness, limits, is_gain)
}

proof fn have_room(pieces: [Piece], spaces: [Space], limits: Limits, is_gain: Bool) {
  require spaces.size == pieces.size
  require every at, piece in pieces { is_space_in(spaces[at], piece, limits, is_gain) }
  decreases pieces.size
  claim reach_limit(pieces, spaces, limits, is_gain)

  last = pieces.size - 1
  if last >= 0 { have_room(pieces[..last], spaces[..last], limits, is_gain) }
}

// The goal is within the limits, so pieces that can reach those can take the change.
proof fn room_suffices(pieces: [Piece], spaces: [Space], limits: Limits, goal: Int) {
  change = goal - pieces.sum(piece => piece.start)

  require reach_limit(pieces, spaces, limits, change > 0)
  require limits.admits(goal, pieces.sum(piece => piece.thickness))

  claim size_of(change) <= spaces.sum(space => space.room)
}

proof fn sums_match(pieces: [Piece], spaces: [Space]) {
  require spaces.size == pieces.size
  require every at, piece in pieces { spaces[at].thickness == piece.thickness }
  claim spaces.sum(space => space.thickness) == pieces.sum(piece => piece.thickness)
}
