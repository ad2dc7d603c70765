// Lemmas about the charge that crosses from one row to the next.
part of spill

proof fn nothing_goes_down(column: [Int], capacity: Int, to: Int) {
  require 0 <= to <= column.size, every row in 0..to { column[row] <= capacity }
  claim every row in 0..=to { going_down(column, capacity, row) == 0 }
}

proof fn nothing_goes_up(column: [Int], capacity: Int, from: Int) {
  require 0 <= from <= column.size, every row in from..column.size { column[row] <= capacity }
  decreases column.size - from
  claim every row in from..=column.size { going_up(column, capacity, row) == 0 }

  if from < column.size { nothing_goes_up(column, capacity, from + 1) }
}

// The charge above any row changes by just what crosses into that row and out of it.
proof fn flows_balance(before: [Int], after: [Int], capacity: Int) {
  require after.size == before.size
  require every row in 0..after.size { after[row] == settled(before, capacity, row) }
  claim every row in 0..after.size + 1 {
    going_up(before, capacity, 0) + after[..row].sum() + going_down(before, capacity, row)
      == before[..row].sum() + going_up(before, capacity, row)
  }

  claim every row in 0..before.size {
    if is_only_overfull(before, capacity, row) {
      going_down(before, capacity, row) == 0 and going_up(before, capacity, row + 1) == 0
    }
  } by {
    nothing_goes_down(before, capacity, row)
    nothing_goes_up(before, capacity, row + 1)
  }
}

pub spec fn is_nowhere_above(less: [Int], more: [Int]) -> Bool {
  less.size == more.size and every row in 0..less.size { less[row] <= more[row] }
}

// Adding charge to a column never leaves a pixel with less.
pub proof fn more_settles_higher(less: [Int], more: [Int], capacity: Int, row: Int) {
  require is_nowhere_above(less, more), 0 <= row < less.size
  claim settled(less, capacity, row) <= settled(more, capacity, row)

  more_goes_down(less, more, capacity, row)
}

proof fn more_goes_down(less: [Int], more: [Int], capacity: Int, row: Int) {
  require is_nowhere_above(less, more)
  claim going_down(less, capacity, row) <= going_down(more, capacity, row)

  if row > 0 { more_goes_down(less, more, capacity, row - 1) }
}

// An even charge under a column spills just as if each pixel had that much less room.
pub proof fn even_charge_takes_room(
  raised: [Int],
  column: [Int],
  level: Int,
  capacity: Int,
  row: Int,
) {
  require is_raised(raised, column, level), 0 <= row < column.size
  claim settled(raised, capacity, row) == level + settled(column, capacity - level, row)

  same_goes_up(raised, column, level, capacity, row + 1)
}

pub spec fn is_raised(raised: [Int], column: [Int], level: Int) -> Bool {
  raised.size == column.size and every row in 0..column.size { raised[row] == level + column[row] }
}

proof fn same_goes_up(raised: [Int], column: [Int], level: Int, capacity: Int, row: Int) {
  require is_raised(raised, column, level)
  decreases column.size - row
  claim going_up(raised, capacity, row) == going_up(column, capacity - level, row)

  if row < column.size { same_goes_up(raised, column, level, capacity, row + 1) }
}

pub proof fn stays_if_it_fits(column: [Int], capacity: Int) {
  require every row in 0..column.size { column[row] <= capacity }
  claim every row in 0..column.size { settled(column, capacity, row) == column[row] }
}
