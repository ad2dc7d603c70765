test "a share is rounded to the nearest unit" {
  expect share(10, nearest_fraction(0.24)) == 2
  expect share(10, nearest_fraction(0.26)) == 3
  expect share(1, whole / 2) == 1
}

test "the largest charge is shared exactly" {
  expect share(max_charge, whole) == max_charge
  expect share(max_charge - 1, whole) == max_charge - 1
  expect share(max_charge, 1) == 1 << 31
}
