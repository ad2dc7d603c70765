import ./stamp { all_phases }

const shape = Shape { length: 20.0, width: 1.0, falloff: 4.0 }

// The pixels with any light to speak of, for a star at the center of pixel (0, 0).
fn lit_cells(support_degrees: F64) -> List<stamp.Cell> {
  cells = stamp.cells_at(shape.draw(support_degrees, all_phases()), stamp.Position { x: 4, y: 4 })
  cells.filter(cell => cell.light > 1e-6)
}

test "a spike is at right angles to its support, on both sides of the star" {
  expect lit_cells(each(0.0, 180.0)).map(cell => (cell.column, cell.row))
    == List.filled_by(39, i => (i - 19, 0))
  expect lit_cells(each(90.0, -90.0)).map(cell => (cell.column, cell.row))
    == List.filled_by(39, i => (0, i - 19))
}

test "a support toward the top left makes a spike toward the top right" {
  cells = lit_cells(45.0)
  expect cells.all(cell => (cell.column + cell.row).abs() <= 1)
  expect cells.any(cell => cell.column == 14 and cell.row == -14)
}

test "a spike fades with the square of the distance" {
  cells = lit_cells(0.0)
  expect (cells[19 + 4].light / cells[19].light).is_near(0.96 / 2.0, 1e-6)
  expect (cells[19 + 12].light / cells[19].light).is_near(0.64 / 10.0, 1e-6)
}

test "no part of a spike is left out of its stamp" (degrees: u8, x: u8, y: u8) {
  wide = Shape { length: 6.0, width: 2.5, falloff: 2.0 }
  position = stamp.Position { x: i32(x % 8), y: i32(y % 8) }
  (sine, cosine) = (F64(degrees).to_radians().sin(), F64(degrees).to_radians().cos())
  cells = stamp.cells_at(wide.draw(F64(degrees), all_phases()), position)
  for column in -9..=9 {
    for row in -9..=9 {
      right = F64(column) + 0.5 - F64(position.x) / 8.0
      up = F64(position.y) / 8.0 - F64(row) - 0.5
      if (right * cosine + up * sine).abs() < 5.9 and (up * cosine - right * sine).abs() < 2.4 {
        expect cells.any(cell => cell.column == column and cell.row == row)
      }
    }
  }
}

test "the smallest shape has light at every position" {
  set = Shape { length: 1.0, width: 1.0, falloff: 1.0 }.draw(
    each(0.0, 30.0, 45.0, 90.0),
    all_phases(),
  )
  expect stamp.cells_at(set, stamp.Position { x: 0, y: 0 }).sum(cell => cell.light) == 1.0
}

type Tenths = Int where 10 <= it <= 60

test "each pixel gets the part that the formula in NOTES.md gives it" (
  length: Tenths,
  width: Tenths,
  falloff: Tenths,
  degrees: i16,
  x: u8,
  y: u8,
) {
  drawn = Shape {
    length: F64(length) / 10.0,
    width: F64(width) / 10.0,
    falloff: F64(falloff) / 10.0,
  }

  position = stamp.Position { x: i32(x % 8), y: i32(y % 8) }
  support = F64(degrees % 360)
  var brightnesses = Map<(Int, Int), F64>()
  for column in -10..=10 {
    for row in -10..=10 {
      right = F64(column) + 0.5 - F64(position.x) / 8.0
      up = F64(position.y) / 8.0 - F64(row) - 0.5
      (distance, turn) = (right.hypot(up), up.atan2(right) - support.to_radians())
      (along, across) = ((distance * turn.cos()).abs(), (distance * turn.sin()).abs())
      if along < drawn.length and across < drawn.width {
        fading = (1.0 - (along / drawn.length).powi(2)) / (1.0 + (along / drawn.falloff).powi(2))
        brightnesses[(column, row)] = (1.0 - across / drawn.width) * fading
      }
    }
  }

  cells = stamp.cells_at(drawn.draw(support, all_phases()), position)
  parts = Map.of(cells, cell => ((cell.column, cell.row), cell.light))
  total = brightnesses.values().sum()
  for pixel in parts.keys() + brightnesses.keys() {
    expect (parts.get(pixel) else 0.0).is_near((brightnesses.get(pixel) else 0.0) / total, 1e-14)
  }
}
