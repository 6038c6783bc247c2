// Why holding a layer only matters to those that share a target layer with it.

part of change

// No list in a running program is longer. A proof's lists may be, so a spec function has to rule
// that out before it passes one to the code.
const max_list_size = 1 << 48

// No model says what each piece's share should be, so these proofs ask the code. But code that
// builds a list could run out of memory, and a proof knows nothing of a call that may not return.
// It does know an optional result to be none in that case, so these two wrap the calls in one.
fn known_pieces(source: Grid, original: [Int], top: Int, bottom: Int) -> List<Piece>? {
  require original.size == source.layer_count(), source.top() <= top < bottom <= source.bottom()

  pieces_between(source, original, top, bottom)
}

fn known_shares(pieces: [Piece], held: [Bool], goal: Int, limits: Limits) -> List<i128>? {
  proved require can_share(pieces, held, goal, limits)

  shares_of_change(pieces, held, goal, limits).0
}

// What a layer gets from the target layer whose pieces run from `top` to `bottom`.
spec fn share_between(
  source: Grid,
  original: [Int],
  held: [Bool],
  top: Int,
  bottom: Int,
  goal: Int,
  limits: Limits,
  layer: Int,
) -> Int {
  opaque

  require original.size == source.layer_count(), source.top() <= top < bottom <= source.bottom()
  require held.size == original.size

  if original.size > max_list_size or not fits_in_int(goal) { return 0 }
  pieces = known_pieces(source, original, top, bottom) else return 0
  first = pieces[0].layer
  own = held[first..first + pieces.size]
  if not can_share(pieces, own, goal, limits) { return 0 }
  shares = known_shares(pieces, own, goal, limits) else return 0
  shares.get(layer - first) else 0
}

// What a layer gets from the first `count` of the target's.
spec fn shares_received(
  source: Grid,
  target: Grid,
  original: [Int],
  revised: [Int],
  held: [Bool],
  limits: Limits,
  count: Int,
  layer: Int,
) -> Int {
  require original.size == source.layer_count(), 0 <= count <= revised.size <= target.layer_count()
  require held.size == original.size
  decreases count

  if count == 0 { return 0 }
  (top, bottom) = covered_depths(source, target, count - 1)
  shares_received(source, target, original, revised, held, limits, count - 1, layer)
    + if top < bottom {
      goal = exact_goal(source, target, original, count - 1, revised[count - 1])
      share_between(source, original, held, top, bottom, goal, limits, layer)
    } else {
      0
    }
}

// Each layer has its original amount, plus its shares from the first `count` of the target's.
spec fn Changed.has_shares(
  self,
  source: Grid,
  target: Grid,
  original: [Int],
  revised: [Int],
  held: [Bool],
  limits: Limits,
  count: Int,
) -> Bool {
  require original.size == source.layer_count(), 0 <= count <= revised.size <= target.layer_count()
  require held.size == original.size

  @amounts.size == original.size and every layer, amount in @amounts {
    amount
      == original[layer]
        + shares_received(source, target, original, revised, held, limits, count, layer)
  }
}

pub proof fn others_are_ignored(
  source: Grid,
  target: Grid,
  original: [Int],
  revised: [Int],
  one: [Bool],
  other: [Bool],
  layer: Int,
) {
  require original.size == source.layer_count(), revised.size == target.layer_count()
  require one.size == original.size, other.size == original.size, 0 <= layer < original.size
  require every i in 0..original.size {
    if share_a_layer(source, target, i, layer) { one[i] == other[i] }
  }

  claim apply(source, target, original, revised, one).amounts[layer]
    == apply(source, target, original, revised, other).amounts[layer]

  limits = limits_of(source, target, original, revised)
  prove every count in 0..revised.size + 1 {
    shares_received(source, target, original, revised, one, limits, count, layer)
      == shares_received(source, target, original, revised, other, limits, count, layer)
  } by {
    if count > 0 {
      (top, bottom) = covered_depths(source, target, count - 1)
      if top < bottom {
        goal = exact_goal(source, target, original, count - 1, revised[count - 1])
        same_share(source, original, one, other, top, bottom, goal, limits, layer)
      }
    }
  }
}

proof fn same_share(
  source: Grid,
  original: [Int],
  one: [Bool],
  other: [Bool],
  top: Int,
  bottom: Int,
  goal: Int,
  limits: Limits,
  layer: Int,
) {
  require original.size == source.layer_count(), source.top() <= top < bottom <= source.bottom()
  require one.size == original.size, other.size == original.size, 0 <= layer < original.size
  require every i in 0..original.size {
    if overlaps(source, i, top, bottom) and overlaps(source, layer, top, bottom) {
      one[i] == other[i]
    }
  }

  claim share_between(source, original, one, top, bottom, goal, limits, layer)
    == share_between(source, original, other, top, bottom, goal, limits, layer)

  if original.size <= max_list_size
      and known_pieces(source, original, top, bottom) is some(pieces) {
    first = pieces[0].layer
    end = first + pieces.size
    prove end == pieces[pieces.size - 1].layer + 1

    // The two calls differ in nothing that shares_of_change is given.
    prove if first <= layer < end { one[first..end] == other[first..end] }
  }
}
