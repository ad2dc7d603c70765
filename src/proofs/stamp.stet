// Lemmas about the charge that a stamp puts in each column.
part of stamp

proof fn cells_grow(stamp: Stamp, left: Int, right: Int) {
  require left <= right
  decreases right - left
  claim stamp.cells_left_of(left) <= stamp.cells_left_of(right)

  if left < right { cells_grow(stamp, left, right - 1) }
}

pub proof fn charge_grows(stamp: Stamp, total: Int, left: Int, right: Int) {
  require total >= 0, left <= right
  claim 0 <= stamp.charge_left_of(total, left) <= stamp.charge_left_of(total, right) <= total

  cells_grow(stamp, left, right)
}

// Where a star's share doesn't grow across some columns, none of their pixels gets any charge.
pub proof fn none_between(stamp: Stamp, total: Int, left: Int, right: Int, column: Int, row: Int) {
  require total >= 0, left <= column < right
  require stamp.charge_left_of(total, left) >= stamp.charge_left_of(total, right)
  claim stamp.charge_on(total, column, row) == 0

  charge_grows(stamp, total, left, column)
  charge_grows(stamp, total, column + 1, right)
}
