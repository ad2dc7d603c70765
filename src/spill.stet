// Overfull pixels spill along their column.
part proofs/spill

import ./charge { Charge }

// The charge that ran off each end of a column.
pub data RunOff { top: Charge, bottom: Charge }

// The charge that goes down into a row from the one above. Each overfull pixel adds half of its
// excess, rounded up, and each pixel with room keeps all that it can.
spec fn going_down(column: [Int], capacity: Int, row: Int) -> Int {
  claim result >= 0

  if not 0 < row <= column.size { return 0 }
  excess = column[row - 1] - capacity
  added = if excess > 0 { excess - excess / 2 } else { excess }
  max(going_down(column, capacity, row - 1) + added, 0)
}

// The charge that goes up out of a row. Each overfull pixel adds the other half of its excess, and
// each pixel keeps what it still has room for.
spec fn going_up(column: [Int], capacity: Int, row: Int) -> Int {
  decreases column.size - row
  claim result >= 0

  if not 0 <= row < column.size { return 0 }
  excess = column[row] - capacity
  added = if excess > 0 { excess / 2 } else { min(excess + going_down(column, capacity, row), 0) }
  max(going_up(column, capacity, row + 1) + added, 0)
}

// What a pixel holds once its column has spilled.
pub spec fn settled(column: [Int], capacity: Int, row: Int) -> Int {
  require 0 <= row < column.size

  arriving = going_down(column, capacity, row) + going_up(column, capacity, row + 1)
  min(column[row] + arriving, capacity)
}

// Sends half of each pixel's excess down the column and half up it, with an odd unit going down.
// Moving charge fills each pixel that it reaches before it goes on.
pub fn spill(edit column: [Charge], capacity: Charge) -> RunOff {
  claim every row in 0..column.size { column[row] == settled(old column, capacity, row) }
  claim result.top == going_up(old column, capacity, 0)
  claim result.bottom == going_down(old column, capacity, column.size)

  claim column.sum() + result.top + result.bottom == (old column).sum()
  claim every pixel in column { pixel <= capacity }

  // No pixel gives up charge that it had room for, and nothing is lost past an end that has room.
  claim every row in 0..column.size { column[row] >= min((old column)[row], capacity) }
  claim if result.top > 0 { column[0] == capacity }
  claim if result.bottom > 0 { column[column.size - 1] == capacity }
  claim if every pixel in old column { pixel <= capacity } { column == old column }

  // Nothing passes a pixel that ends with room, so neither side of it gains any charge.
  claim every row in 0..column.size {
    if column[row] < capacity {
      result.top + column[..row].sum() <= (old column)[..row].sum()
        and result.bottom + column[row + 1..].sum() <= (old column)[row + 1..].sum()
    }
  }

  // If only one pixel is overfull, half of its excess ends above it, so the rest ends below.
  claim every row in 0..column.size {
    if is_only_overfull(old column, capacity, row) {
      result.top + column[..row].sum()
        == (old column)[..row].sum() + ((old column)[row] - capacity) / 2
    }
  }

  if not has_overfull(column, capacity) {
    proof nothing_goes_down(column, capacity, column.size)
    proof nothing_goes_up(column, capacity, 0)
    return RunOff { top: 0, bottom: 0 }
  }

  bottom = spill_down(edit column, capacity)
  top = spill_up(edit column, capacity, proof_only(old column))
  proof flows_balance(old column, column, capacity)
  RunOff { top, bottom }
}

spec fn is_only_overfull(column: [Int], capacity: Int, row: Int) -> Bool {
  every other in 0..column.size { (column[other] > capacity) == (other == row) }
}

simd fn has_overfull(column: [Charge], capacity: Charge) -> Bool {
  column.any(pixel => pixel > capacity)
}

// The half of its excess that will go up is still in the pixel that it came from.
spec fn after_going_down(column: [Int], capacity: Int, row: Int) -> Int {
  require 0 <= row < column.size

  column[row] + going_down(column, capacity, row) - going_down(column, capacity, row + 1)
}

fn spill_down(edit column: [Charge], capacity: Charge) -> Charge {
  claim every row in 0..column.size { column[row] == after_going_down(old column, capacity, row) }
  claim result == going_down(old column, capacity, column.size)
  claim if result > 0 { column.size > 0 and column[column.size - 1] >= capacity }

  var moving: Charge = 0
  for row in 0..column.size {
    invariant moving == going_down(old column, capacity, row)

    pixel = column[row]
    if pixel > capacity {
      half = (pixel - capacity).ceil_div(2)
      column[row] = pixel - half
      moving += half
    } else if moving > 0 {
      kept = min(moving, capacity - pixel)
      column[row] = pixel + kept
      moving -= kept
    }
  }

  moving
}

fn spill_up(edit column: [Charge], capacity: Charge, original: ProofOnly<List<Charge>>) -> Charge {
  proved require original.size == column.size
  proved require every row in 0..column.size {
    column[row] == after_going_down(original, capacity, row)
  }

  claim every row in 0..column.size { column[row] == settled(original, capacity, row) }
  claim result == going_up(original, capacity, 0)
  claim if result > 0 { column.size > 0 and column[0] == capacity }
  claim every row in 0..column.size {
    if (old column)[row] >= capacity { column[row] == capacity }
  }

  var moving: Charge = 0
  for row in reverse 0..column.size {
    invariant moving == going_up(original, capacity, row)

    arrived = column[row] + moving
    column[row] = min(arrived, capacity)
    moving = arrived - column[row]
  }

  moving
}
