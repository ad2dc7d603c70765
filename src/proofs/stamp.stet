// Lemmas about the charge that a stamp puts in each column.
part of stamp

pub proof fn charge_grows(stamp: Stamp, supply: Supply, left: Int, right: Int) {
  require left <= right
  claim 0
    <= stamp.charge_left_of(supply, left)
    <= stamp.charge_left_of(supply, right)
    <= supply.total
}

// Where a star's share doesn't grow across some columns, none of their pixels gets any charge.
pub proof fn none_between(
  stamp: Stamp,
  supply: Supply,
  left: Int,
  right: Int,
  column: Int,
  row: Int,
) {
  require left <= column < right
  require stamp.charge_left_of(supply, left) >= stamp.charge_left_of(supply, right)
  claim stamp.charge_on(supply, column, row) == 0

  charge_grows(stamp, supply, left, column)
  charge_grows(stamp, supply, column + 1, right)
}
