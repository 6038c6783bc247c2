// A slow version in exact rational numbers, which calls none of the package's code.

import big { Integer }

// The denominator is positive.
type Ratio { numerator: Integer, denominator: Integer }

fn whole(n: i128) -> Ratio {
  Ratio { numerator: Integer.from_i128(n), denominator: Integer.from_int(1) }
}

fn Ratio.plus(self, other: Ratio) -> Ratio {
  Ratio {
    numerator: @numerator.mul(other.denominator).add(other.numerator.mul(@denominator)),
    denominator: @denominator.mul(other.denominator),
  }
}

fn Ratio.minus(self, other: Ratio) -> Ratio { @plus(other.times(whole(-1))) }

fn Ratio.times(self, other: Ratio) -> Ratio {
  Ratio {
    numerator: @numerator.mul(other.numerator),
    denominator: @denominator.mul(other.denominator),
  }
}

// The divisor is positive.
fn Ratio.over(self, divisor: Ratio) -> Ratio {
  @times(Ratio { numerator: divisor.denominator, denominator: divisor.numerator })
}

fn Ratio.sign(self) -> Int { @numerator.sign() }

fn Ratio.abs(self) -> Ratio { @times(whole(@sign())) }

fn Ratio.floor(self) -> i128 {
  division = @numerator.div_rem_floor(@denominator) else panic("a denominator is positive")
  i128.parse(division.quotient.decimal()) catch _ { panic("a total fits in an i128") }
}

fn lesser(a: Ratio, b: Ratio) -> Ratio {
  if a.minus(b).sign() < 0 { a } else { b }
}

fn midpoint(top: Int, bottom: Int) -> Ratio { whole(i128(top) + bottom).over(whole(2)) }

data Layer { top: Int, bottom: Int, amount: Int }

fn Layer.thickness(self) -> Ratio { whole(i128(@bottom) - @top) }

fn Layer.middle(self) -> Ratio { midpoint(@top, @bottom) }

fn Layer.concentration(self) -> Ratio { whole(@amount).over(@thickness()) }

fn gradient_between(upper: Layer, lower: Layer) -> Ratio {
  lower.concentration().minus(upper.concentration()).over(lower.middle().minus(upper.middle()))
}

// How fast the concentration grows with depth inside one layer.
fn gradient_in(layers: [Layer], at: Int) -> Ratio {
  if at == 0 or at == layers.size - 1 { return whole(0) }
  layer = layers[at]
  above = gradient_between(layers[at - 1], layer)
  below = gradient_between(layer, layers[at + 1])
  if above.sign() != below.sign() { return whole(0) }

  // A gradient is a whole number of steps, and one step for each unit brings an end to zero.
  step = whole(2).over(layer.thickness().times(layer.thickness()))
  steps = lesser(lesser(above.abs(), below.abs()).over(step), whole(layer.amount).abs()).floor()
  step.times(whole(steps * above.sign()))
}

fn total_down_to(layers: [Layer], depth: Int) -> i128 {
  var total = whole(0)
  for at, layer in layers {
    if depth >= layer.bottom {
      total = total.plus(whole(layer.amount))
    } else if depth > layer.top {
      // The mean of a straight line is its value halfway along.
      from_middle = midpoint(layer.top, depth).minus(layer.middle())
      mean = layer.concentration().plus(gradient_in(layers, at).times(from_middle))
      total = total.plus(mean.times(whole(i128(depth) - layer.top)))
    }
  }

  total.plus(whole(1).over(whole(2))).floor()
}

pub data Answer { above: i128, amounts: List<i128>, below: i128 }

pub fn convert(source: [Int], target: [Int], amounts: [Int]) -> Answer {
  layers = List.filled_by(amounts.size, i => Layer {
    top: source[i],
    bottom: source[i + 1],
    amount: amounts[i],
  })

  totals = target.map(depth => total_down_to(layers, depth))
  Answer {
    above: totals[0],
    amounts: List.filled_by(target.size - 1, i => totals[i + 1] - totals[i]),
    below: total_down_to(layers, Int.max_value()) - totals[totals.size - 1],
  }
}

expect convert([0, 4, 8, 12], [2, 5, 6, 7, 10], [64, 128, 192])
  == Answer { above: 32, amounts: [58, 30, 34, 134], below: 96 }

// Brings back a change, by README.md's seven steps and its rule for a partly covered layer. The new
// amounts are the source's.
pub fn bring_back(source: [Int], target: [Int], original: [Int], revised: [Int]) -> Answer {
  bring_back_holding(source, target, original, revised, original.map(_ => false)).0
}

// Also returns what's unplaced in each of the target's layers.
pub fn bring_back_holding(
  source: [Int],
  target: [Int],
  original: [Int],
  revised: [Int],
  held: [Bool],
) -> (Answer, List<i128>) {
  converted = convert(source, target, original).amounts
  cuts = Set.of(source + target).keys().sorted().filter(depth => spans(source, depth, depth))
  starts = convert(source, cuts, original).amounts
  pieces = List.filled_by(starts.size, i => Layer {
    top: cuts[i],
    bottom: cuts[i + 1],
    amount: Int(starts[i]),
  })

  var concentrations = List.filled_by(original.size, i => {
    Layer { top: source[i], bottom: source[i + 1], amount: original[i] }.concentration()
  })

  var answer = Answer { above: 0, amounts: original.map(amount => i128(amount)), below: 0 }
  var stand_ins = revised.map(amount => i128(amount))
  for layer, amount in revised {
    own = pieces_in(pieces, target, layer)
    if own.is_empty() {
      if target[layer] < source[0] { answer.above += amount } else { answer.below += amount }
      continue
    }

    upper = whole(i128(own[0].top) - target[layer])
    lower = whole(i128(target[layer + 1]) - own[own.size - 1].bottom)
    uncovered = upper.plus(lower)
    if uncovered.sign() > 0 {
      share = whole(amount).times(thickness_of(own)).over(thickness_of(own).plus(uncovered))
      stand_ins[layer] =
        [share.nearest(), own.sum(piece => i128(piece.amount)), i128(amount)].sorted()[1]
      rest = amount - stand_ins[layer]
      upper_part = whole(rest).times(upper).over(uncovered).nearest()
      answer.above += upper_part
      answer.below += rest - upper_part
    }

    concentrations.push(whole(stand_ins[layer]).over(thickness_of(own)))
  }

  concentrations.sort_with((a, b) => a.minus(b).sign() < 0)
  var unplaced = List.filled(revised.size, i128(0))
  for layer, amount in stand_ins {
    own = pieces_in(pieces, target, layer)
    if own.is_empty() { continue }
    change = amount - converted[layer]
    limit = if change > 0 { concentrations[concentrations.size - 1] } else { concentrations[0] }
    free = own.filter(piece => not held[home_of(piece, source)])
    var total = whole(0)
    for at, share in exact_shares(free, change, limit) {
      answer.amounts[home_of(free[at], source)] += total.plus(share).nearest() - total.nearest()
      total = total.plus(share)
    }

    unplaced[layer] = change - total.nearest()
  }

  (answer, unplaced)
}

fn home_of(piece: Layer, source: [Int]) -> Int {
  source.find_last_where(depth => depth <= piece.top) else panic("it's in the source")
}

fn spans(boundaries: [Int], top: Int, bottom: Int) -> Bool {
  boundaries[0] <= top and bottom <= boundaries[boundaries.size - 1]
}

fn pieces_in(pieces: [Layer], target: [Int], layer: Int) -> List<Layer> {
  pieces.filter(piece => spans(target[layer..layer + 2], piece.top, piece.bottom))
}

fn thickness_of(pieces: [Layer]) -> Ratio {
  whole(pieces.sum(piece => i128(piece.bottom) - piece.top))
}

fn Ratio.ceiling(self) -> i128 { -@times(whole(-1)).floor() }

// A half rounds away from zero.
fn Ratio.nearest(self) -> i128 { @sign() * @abs().plus(whole(1).over(whole(2))).floor() }

// Stops one piece at a time, and shares the rest again, until none would pass its limit.
fn exact_shares(pieces: [Layer], change: i128, limit: Ratio) -> List<Ratio> {
  shares = pieces.map(piece => whole(change).times(piece.thickness()).over(thickness_of(pieces)))
  for at, piece in pieces {
    at_limit = limit.times(piece.thickness())
    stop = (if change > 0 { at_limit.ceiling() } else { at_limit.floor() }) - piece.amount
    if shares[at].minus(whole(stop)).sign() * change.sign() > 0 {
      var others = exact_shares(pieces[..at] + pieces[at + 1..], change - stop, limit)
      others.insert(at, whole(stop))
      return others
    }
  }

  shares
}

expect bring_back([0, 10, 20, 30], [5, 25, 40, 50], [100, 200, 300], [420, 160, 7])
  == Answer { above: 0, amounts: [107, 213, 300], below: 17 }

expect bring_back([0, 10, 20, 30], [0, 15, 30], [100, 200, 300], [158, 442]).amounts
  == [100, 200, 300]

expect bring_back_holding(
  [0, 10, 20, 30],
  [0, 15, 30],
  [100, 200, 300],
  [218, 442],
  [false, true, false],
) == (Answer { above: 0, amounts: [130, 200, 300], below: 0 }, [0, 30])
