test "a share goes up for as many of the dithers as it's over a whole number" {
  shares = List.filled_by(10, tenths => {
    share(
      Supply { total: 10, dither: Dither(whole * (2 * tenths + 1) / 20) },
      nearest_fraction(0.23),
    )
  })

  expect shares == [2, 2, 2, 2, 2, 2, 2, 3, 3, 3]
}

test "the largest charge is shared exactly" {
  dither = each(Dither(0), whole - 1)
  expect share(Supply { total: max_charge, dither }, whole) == max_charge
  expect share(Supply { total: max_charge - 1, dither }, whole) == max_charge - 1
  expect share(Supply { total: max_charge, dither }, 1) == 1 << 10
}

test "running totals become fractions from nothing to the whole, at any scale" {
  unit = each(5e-324, 1.0, 1e307)
  expect running_fractions([0.0, unit, unit, 4.0 * unit]) == [0, whole / 4, whole / 4, whole]
}
