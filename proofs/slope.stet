// Why a neighbor's reciprocal is wide enough to give the model's tilt.

part of slope

proof fn reach_is_exact(neighbor: Neighbor, middle: u64, rise: Int, whole: Int) {
  require neighbor.adjoins(middle), size_of(rise) < 1 << 127
  require 0 <= neighbor.reciprocal.value() * size_of(rise) - whole * (1 << 256) < 1 << 256
  claim whole == reach(rise, middle, neighbor.thickness)

  denominator = neighbor.thickness * (neighbor.thickness + middle)
  whole_is_exact(neighbor.reciprocal.value(), 1 << 256, middle, denominator, size_of(rise), whole)
}

proof fn short_reach_is_exact(neighbor: Neighbor, middle: u64, rise: Int, whole: Int) {
  leading = neighbor.reciprocal.leading_value()

  require neighbor.adjoins(middle), neighbor.thickness + middle < 1 << 32, size_of(rise) <= 1 << 63
  require 0 <= (leading + 1) * size_of(rise) - whole * (1 << 128) < 1 << 128

  claim whole == reach(rise, middle, neighbor.thickness)

  denominator = neighbor.thickness * (neighbor.thickness + middle)
  leading_words_round_up(neighbor.reciprocal.value(), leading, middle, denominator)
  whole_is_exact(leading + 1, 1 << 128, middle, denominator, size_of(rise), whole)
}

proof fn leading_words_round_up(value: Int, leading: Int, numerator: Int, denominator: Int) {
  require 0 <= value - leading * (1 << 128) < 1 << 128
  require 0 <= value * denominator - numerator * (1 << 256) < denominator < 1 << 128
  claim 0 <= (leading + 1) * denominator - numerator * (1 << 128) <= denominator
}

proof fn rise_is_bounded(above: Int, below: Int, upper: u64, lower: u64, most: Int) {
  require size_of(above) <= most, size_of(below) <= most
  claim size_of(below * upper) <= most * upper and size_of(above * lower) <= most * lower
}
