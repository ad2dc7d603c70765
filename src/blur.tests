test "a cone puts its light where the geometry says" {
  // A cone of radius 10 has a volume of 104.7, and is half as bright at a radius of 5.
  cells = stamp.cells_at(parse("0 8\n10 0"), stamp.Position { x: 4, y: 4 })
  for (column, row) in [(5, 0), (-5, 0), (0, 5), (3, -4)] {
    cell = cells.first_where(cell => cell.column == column and cell.row == row) else panic("unlit")
    expect cell.light.is_near(0.5 / 104.72, 0.00002)
  }

  expect cells.all(cell => F64(cell.column).hypot(F64(cell.row)) < 10.6)
}

test "the light is centered on the star, at every step of a pixel" {
  set = parse("0 1\n1 0.5\n3 0")
  for step in 0..8 {
    cells = stamp.cells_at(set, stamp.Position { x: i32(step), y: i32(-step) })
    x = cells.sum(cell => cell.light * (F64(cell.column) + 0.5))
    y = cells.sum(cell => cell.light * (F64(cell.row) + 0.5))
    expect x.is_near(F64(step) / 8.0, 0.005) and y.is_near(F64(-step) / 8.0, 0.005)
  }
}

test "only the ratios of the brightnesses matter" {
  position = stamp.Position { x: 1, y: 2 }
  expect stamp.cells_at(parse("0 1e308\n2 1e308"), position)
    == stamp.cells_at(parse("0 1\n2 1"), position)
}

test "a bad profile is refused, with its line" {
  expect parse("0 1\n1") fails Mistake { line: 2, .. }
  expect parse("1 1\n2 0") fails Mistake { line: 1, .. }
  expect parse("0 1\n2 1\n2 0") fails Mistake { line: 3, .. }
  expect parse("0 1\n1 -1") fails Mistake { line: 2, .. }
  expect parse("0 1\n513 0") fails Mistake { line: 2, .. }
  expect parse(each("", "0 1", "0 0\n1 0", "0 1\n0.01 0")) fails Mistake { line: none, .. }
}

// The disk covers all 16 points of the star's own pixel, and two in each pixel beside it.
test "a pixel is sampled on a grid of four by four points" {
  cells = stamp.cells_at(parse("0 1\n0.7 1"), stamp.Position { x: 4, y: 4 })
  expect cells.map(cell => (cell.column, cell.row, (cell.light * 24.0).to_fixed(6))) == [
    (-1, 0, "2.000000"),
    (0, -1, "2.000000"),
    (0, 0, "16.000000"),
    (0, 1, "2.000000"),
    (1, 0, "2.000000"),
  ]
}

test "a profile is dark at its last radius" {
  // The star is on one of the points, and the nearest four are exactly 0.25 away.
  expect stamp.cells_at(parse("0 1\n0.25 1"), stamp.Position { x: 1, y: 1 })
    == [stamp.Cell { column: 0, row: 0, light: 1.0 }]
}

test "a profile that can miss every point is too narrow" {
  expect parse("0 1\n0.177 0") succeeds
  narrow = each("0 1\n0.176 1", "0 1\n0.01 0\n3 0", "0 0\n0.3 0\n0.31 1\n0.32 0")
  expect parse(narrow) fails Mistake { line: none, message: "the profile is too narrow to sample" }
}
