const even = Limiter(10, 10, 10)

test "a straight profile keeps its slope" {
  expect even.fit(100, 200, 300) == Slope { tilt: 50, rises: true }
  expect even.fit(-100, -200, -300) == Slope { tilt: 50, rises: false }

  // The concentration is twice the depth, on boundaries 0, 1, 4 and 10.
  expect Limiter(1, 3, 6).fit(1, 15, 84) == Slope { tilt: 9, rises: true }
}

test "the gentler side sets the slope, which is rounded down" {
  expect even.fit(100, 111, 900).tilt == 5
  expect even.fit(100, 889, 900).tilt == 5
}

test "a peak, a dip and the edge of a plateau are flat" {
  (above, amount, below) = each((1, 90, 50), (90, 10, 50), (50, 50, 90), (90, 50, 50))
  expect even.fit(above, amount, below).tilt == 0
}

test "peaks are judged by concentration, and not by amount" {
  expect Limiter(10, 1, 10).fit(100, 200, 300).tilt == 0
  expect Limiter(1, 10, 1).fit(10, 200, 30).tilt > 0
}

test "a slope stops where the layer would change sign" {
  expect even.fit(-100, 7, 100) == Slope { tilt: 7, rises: true }
  expect even.fit(-100, 0, 100).tilt == 0
}

test "a tilt of more than 64 bits isn't mistaken for its low word" {
  limiter = Limiter(1, u64.max_value() - 2, 1)
  slope = limiter.fit(Int.max_value(), Int.min_value(), Int.min_value())
  expect slope == Slope { tilt: 1 << 63, rises: false }
}

test "the short fit agrees with the full one, on both sides of its bound" {
  thicknesses: List<u64> = [1, 2, 255, (1 << 31) - 1, 1 << 31, (1 << 32) - 2]
  limiter = Limiter(each(thicknesses), each(thicknesses), each(thicknesses))
  bound = Int(limiter.short_bound)
  amounts = [-bound, 1 - bound, -bound / 3, 0, bound / 2, bound - 1, bound]
  for above in amounts {
    for amount in amounts {
      for below in amounts {
        fitted = limiter.fit(above, amount, below)
        full = limiter.fit_full(above, amount, below)
        expect fitted == full or (fitted.tilt == 0 and full.tilt == 0)
      }
    }
  }
}

test "a denominator that may not fit in a word always takes the full fit" {
  expect Limiter(1, 1 << 31, 1 << 31).short_bound == 0
  expect Limiter(1 << 31, 1 << 31, 1).short_bound == 0
}
