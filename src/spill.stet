// Overfull pixels spill along their column.
import ./charge { Charge }

// Sends half of each pixel's excess down the column and half up it, with an odd unit going down.
// Moving charge fills each pixel that it reaches before it goes on. Returns how much ran off the
// two ends.
pub fn spill(edit column: [Charge], capacity: Charge) -> Charge {
  claim column.sum() + result == (old column).sum()
  claim every pixel in column { pixel <= capacity }

  // No pixel gives up charge that it had room for, and nothing is lost past an end that has room.
  claim every row in 0..column.size { column[row] >= min((old column)[row], capacity) }
  claim if result > 0 { column[0] == capacity or column[column.size - 1] == capacity }
  claim if every pixel in old column { pixel <= capacity } { column == old column }

  if not has_overfull(column, capacity) { return 0 }
  past_bottom = spill_down(edit column, capacity)
  past_bottom + spill_up(edit column, capacity)
}

simd fn has_overfull(column: [Charge], capacity: Charge) -> Bool {
  column.any(pixel => pixel > capacity)
}

// Leaves the half that will go up in the pixel that it came from.
fn spill_down(edit column: [Charge], capacity: Charge) -> Charge {
  claim if result > 0 { column.size > 0 and column[column.size - 1] >= capacity }

  var moving: Charge = 0
  for row in 0..column.size {
    pixel = column[row]
    if pixel > capacity {
      going_down = (pixel - capacity).ceil_div(2)
      column[row] = pixel - going_down
      moving += going_down
    } else if moving > 0 {
      kept = min(moving, capacity - pixel)
      column[row] = pixel + kept
      moving -= kept
    }
  }

  moving
}

fn spill_up(edit column: [Charge], capacity: Charge) -> Charge {
  claim if result > 0 { column.size > 0 and column[0] == capacity }
  claim every row in 0..column.size {
    if (old column)[row] >= capacity { column[row] == capacity }
  }

  var moving: Charge = 0
  for row in reverse 0..column.size {
    arrived = column[row] + moving
    column[row] = min(arrived, capacity)
    moving = arrived - column[row]
  }

  moving
}
