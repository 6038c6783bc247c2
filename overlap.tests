import big { Integer }
import ./slope { flat }

test "a flat layer is shared by thickness, and a tie rounds up" {
  expect Overlap(1, 3).share(10, flat) == 3 and Overlap(2, 3).share(10, flat) == 7
  expect Overlap(1, 6).share(9, flat) == 2 and Overlap(1, 6).share(-9, flat) == -1
}

test "a slope moves some of the amount to one end" {
  expect Overlap(5, 10).share(100, Slope { tilt: 40, rises: true }) == 40
  expect Overlap(5, 10).share(100, Slope { tilt: 40, rises: false }) == 60
  expect Overlap(5, 10).share(-100, Slope { tilt: 40, rises: true }) == -60
}

// With x as the offset and w as the thickness, the integral is (amount x w - tilt x (w - x)) / w^2.
fn check_share(offset: u64, thickness: u64, amount: Int, slope: Slope) {
  x = Integer.from_i128(offset)
  w = Integer.from_i128(thickness)
  tilt = Integer.from_i128(slope.tilt).mul_int(if slope.rises { 1 } else { -1 })
  numerator = x.mul(w).mul_int(amount).sub(tilt.mul(x).mul(w.sub(x)))
  square = w.mul(w)
  rounded =
    numerator.mul_int(2).add(square).div_rem_floor(square.mul_int(2)) else panic("w isn't 0")
  expect Integer.from_i128(Overlap(offset, thickness).share(amount, slope)) == rounded.quotient

  // Few inputs reach the full products by themselves.
  full = Overlap(offset, thickness).full_magnitude(amount, slope)
  expect Integer.from_i128(full) == rounded.quotient.abs()
}

test "a share is the exact integral, rounded" (a: u64, b: u64, amount: Int, slope: Slope) {
  if a == b { return }
  tilt = slope.tilt % (magnitude(amount) + 1)
  check_share(min(a, b), max(a, b), amount, Slope { ..slope, tilt })
}

test "every small layer is shared exactly" {
  for thickness in u64(1)..7 {
    for offset in 0..thickness {
      for amount in -9..=9 {
        for tilt in 0..=magnitude(amount) {
          check_share(offset, thickness, amount, Slope { tilt, rises: true })
          check_share(offset, thickness, amount, Slope { tilt, rises: false })
        }
      }
    }
  }
}

// Random input never comes within 2^-128 of a tie, but these do, on both sides. With an odd
// thickness w, a tilt of 2 and an offset of (w + 1) / 2 or (w - 1) / 2, the slope's part of the
// integral is 1/2 - 1 / (2 w^2), and an amount of w makes the rest whole.
test "the nearest misses of a tie round the right way" {
  thickness = each(u64(Int.max_value()), u64(Int.max_value() - 2), 1_000_001)
  amount = Int(thickness) * each(1, -1)
  check_share(thickness / 2 + each(u64(0), 1), thickness, amount, Slope {
    tilt: 2,
    rises: each(true, false),
  })
}

test "the largest layers and amounts are shared exactly" {
  thickness = u64.max_value() - each(u64(0), 1, 3)
  offset = each(1, thickness / 6, thickness / 2, thickness - 1)
  amount = each(Int.min_value(), Int.max_value())
  tilt = each(0, 2, magnitude(amount))
  check_share(offset, thickness, amount, Slope { tilt, rises: each(true, false) })
}

test "the leading words aren't trusted when the others could carry" {
  sixth = Overlap(1, 6)
  expect sixth.quick_magnitude(9, flat) is none and sixth.full_magnitude(9, flat) == 2
  expect sixth.quick_magnitude(10, flat) == 2
}

// These were solved for, so that the integral's magnitude is 1 / (2 w^2) below a tie, and then as
// far above one, in the thickest layer of all. No input comes closer.
test "the thickest layer's nearest misses of a tie round the right way" {
  sign = each(1, -1)
  below = Slope { tilt: 1 << 57, rises: sign < 0 }
  check_share(8, u64.max_value(), sign * 1_008_806_316_530_991_104, below)
  above = Slope { tilt: 1_905_655_379_515_449_547, rises: sign < 0 }
  check_share(11, u64.max_value(), sign * 8_994_693_391_312_921_863, above)
}
