import /overlap { Overlap }
import /slope { Limiter }

test "a fit is that of the wide fractions" (thicknesses: [Thickness; 3], amounts: [Int; 3]) {
  limiter = Limiter(thicknesses[0], thicknesses[1], thicknesses[2])
  expected = limiter.fit(amounts[0], amounts[1], amounts[2])
  fitted = fit(thicknesses, amounts)
  expect fitted == expected or (fitted.tilt == 0 and expected.tilt == 0)
}

fn check_share(offset: u64, thickness: Thickness, amount: Int, slope: Slope) {
  expect share(offset, thickness, amount, slope) == Overlap(offset, thickness).share(amount, slope)
}

test "a share is that of the wide fractions" (
  offset: u64,
  thickness: Thickness,
  amount: Int,
  slope: Slope,
) {
  tilt = slope.tilt % (magnitude(amount) + 1)
  check_share(offset % thickness, thickness, amount, Slope { ..slope, tilt })
}

test "ties round up in every small layer" {
  for thickness in u64(1)..7 {
    for offset in 0..thickness {
      for amount in -9..=9 {
        for tilt in 0..=magnitude(amount) {
          check_share(offset, thickness, amount, Slope { tilt, rises: true })
          check_share(offset, thickness, amount, Slope { tilt, rises: false })
        }
      }
    }
  }
}

test "the largest amounts are shared in the thickest layer" {
  amount = each(Int.min_value(), Int.max_value())
  slope = Slope { tilt: each(0, magnitude(amount)), rises: each(true, false) }
  check_share(each(u64(1), max_thickness / 2, max_thickness - 1), max_thickness, amount, slope)
}

test "a profile is converted, and what's outside is returned" {
  var out = [0, 0, 0]
  outside = convert(Grid([0, 10, 20, 30]), Grid([15, 25, 40, 50]), [100, 200, 300], edit out)
  expect out == [262, 150, 0] and outside == Outside { above: 188, below: 0 }
}
