test "a share is rounded to the nearest unit" {
  expect share(10, nearest_fraction(0.24)) == 2
  expect share(10, nearest_fraction(0.26)) == 3
  expect share(1, whole / 2) == 1
}

test "the largest charge is shared exactly" {
  expect share(max_charge, whole) == max_charge
  expect share(max_charge - 1, whole) == max_charge - 1
  expect share(max_charge, 1) == 1 << 10
}

test "running totals become fractions from nothing to the whole, at any scale" {
  unit = each(5e-324, 1.0, 1e307)
  expect running_fractions([0.0, unit, unit, 4.0 * unit]) == [0, whole / 4, whole / 4, whole]
}
