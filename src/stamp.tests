// A pixel that a stamp covers, and the part of the star's light that falls in it.
pub data Cell { column: Int, row: Int, light: F64 }

pub fn cells_at(set: StampSet, position: Position) -> List<Cell> {
  stamp = set.stamp_at(position)
  var cells = List<Cell>()
  for index, run in stamp.runs {
    for k in 0..Int(run.size) {
      fractions = stamp.light_before[run.first_cell + k..]
      light = F64(fractions[1] - fractions[0]) / F64(charge.whole)
      column = position.column() + stamp.left + index
      if light > 0.0 {
        cells.push(Cell { column, row: position.row() + run.top + k, light })
      }
    }
  }

  cells
}

// How many of a set's stamps have more than one cell.
pub fn count_drawn(set: StampSet) -> Int { set.stamps.count(stamp => stamp.light_before.size > 2) }

// Shares the light among the four nearest pixels, by how near each is.
pub fn tent() -> StampSet {
  StampSet.draw(
    1.0,
    _ => (-1.0, 1.0),
    (x, y) => max(1.0 - x.abs(), 0.0) * max(1.0 - y.abs(), 0.0),
    all_phases(),
  )
}

test "a star at the center of a pixel stays in it" {
  expect cells_at(tent(), Position { x: 20, y: -4 }) == [Cell { column: 2, row: -1, light: 1.0 }]
}

test "a star between two pixels is shared by them" {
  expect cells_at(tent(), Position { x: 22, y: 4 })
    == [Cell { column: 2, row: 0, light: 0.75 }, Cell { column: 3, row: 0, light: 0.25 }]
}

test "the light is centered on the star, at every step of a pixel" {
  set = tent()
  for x in -9..9 {
    for y in -9..9 {
      cells = cells_at(set, Position { x: i32(x), y: i32(y) })
      expect cells.sum(cell => cell.light) == 1.0
      expect cells.sum(cell => cell.light * (F64(cell.column) + 0.5)) == F64(x) / 8.0
      expect cells.sum(cell => cell.light * (F64(cell.row) + 0.5)) == F64(y) / 8.0
      expect cells.all(cell => (cell.column - x.floor_div(8)).abs() <= set.reach)
    }
  }
}

test "a shape with no light is refused" {
  expect StampSet.draw(1.0, _ => (-1.0, 1.0), (_, _) => 0.0, all_phases()) fails NoLight {}
}
