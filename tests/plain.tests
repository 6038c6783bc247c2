// A slow conversion in exact rational numbers, which calls none of the package's code.

import big { Integer }

// The denominator is positive.
type Ratio { numerator: Integer, denominator: Integer }

fn whole(n: i128) -> Ratio {
  Ratio { numerator: Integer.from_i128(n), denominator: Integer.from_int(1) }
}

fn Ratio.plus(self, other: Ratio) -> Ratio {
  Ratio {
    numerator: @numerator.mul(other.denominator).add(other.numerator.mul(@denominator)),
    denominator: @denominator.mul(other.denominator),
  }
}

fn Ratio.minus(self, other: Ratio) -> Ratio { @plus(other.times(whole(-1))) }

fn Ratio.times(self, other: Ratio) -> Ratio {
  Ratio {
    numerator: @numerator.mul(other.numerator),
    denominator: @denominator.mul(other.denominator),
  }
}

// The divisor is positive.
fn Ratio.over(self, divisor: Ratio) -> Ratio {
  @times(Ratio { numerator: divisor.denominator, denominator: divisor.numerator })
}

fn Ratio.sign(self) -> Int { @numerator.sign() }

fn Ratio.abs(self) -> Ratio { @times(whole(@sign())) }

fn Ratio.floor(self) -> i128 {
  division = @numerator.div_rem_floor(@denominator) else panic("a denominator is positive")
  i128.parse(division.quotient.decimal()) catch _ { panic("a total fits in an i128") }
}

fn lesser(a: Ratio, b: Ratio) -> Ratio {
  if a.minus(b).sign() < 0 { a } else { b }
}

fn midpoint(top: Int, bottom: Int) -> Ratio { whole(i128(top) + bottom).over(whole(2)) }

data Layer { top: Int, bottom: Int, amount: Int }

fn Layer.thickness(self) -> Ratio { whole(i128(@bottom) - @top) }

fn Layer.middle(self) -> Ratio { midpoint(@top, @bottom) }

fn Layer.concentration(self) -> Ratio { whole(@amount).over(@thickness()) }

fn gradient_between(upper: Layer, lower: Layer) -> Ratio {
  lower.concentration().minus(upper.concentration()).over(lower.middle().minus(upper.middle()))
}

// How fast the concentration grows with depth inside one layer.
fn gradient_in(layers: [Layer], at: Int) -> Ratio {
  if at == 0 or at == layers.size - 1 { return whole(0) }
  layer = layers[at]
  above = gradient_between(layers[at - 1], layer)
  below = gradient_between(layer, layers[at + 1])
  if above.sign() != below.sign() { return whole(0) }

  // A gradient is a whole number of steps, and one step for each unit brings an end to zero.
  step = whole(2).over(layer.thickness().times(layer.thickness()))
  steps = lesser(lesser(above.abs(), below.abs()).over(step), whole(layer.amount).abs()).floor()
  step.times(whole(steps * above.sign()))
}

fn total_down_to(layers: [Layer], depth: Int) -> i128 {
  var total = whole(0)
  for at, layer in layers {
    if depth >= layer.bottom {
      total = total.plus(whole(layer.amount))
    } else if depth > layer.top {
      // The mean of a straight line is its value halfway along.
      from_middle = midpoint(layer.top, depth).minus(layer.middle())
      mean = layer.concentration().plus(gradient_in(layers, at).times(from_middle))
      total = total.plus(mean.times(whole(i128(depth) - layer.top)))
    }
  }

  total.plus(whole(1).over(whole(2))).floor()
}

pub data Answer { above: i128, amounts: List<i128>, below: i128 }

pub fn convert(source: [Int], target: [Int], amounts: [Int]) -> Answer {
  layers = List.filled_by(amounts.size, i => Layer {
    top: source[i],
    bottom: source[i + 1],
    amount: amounts[i],
  })

  totals = target.map(depth => total_down_to(layers, depth))
  Answer {
    above: totals[0],
    amounts: List.filled_by(target.size - 1, i => totals[i + 1] - totals[i]),
    below: total_down_to(layers, Int.max_value()) - totals[totals.size - 1],
  }
}

expect convert([0, 4, 8, 12], [2, 5, 6, 7, 10], [64, 128, 192])
  == Answer { above: 32, amounts: [58, 30, 34, 134], below: 96 }
