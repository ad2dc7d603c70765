import ./plain

fn spilled(column: [Charge], capacity: Charge) -> (List<Charge>, Charge) {
  var pixels = copy column
  run_off = spill(edit pixels, capacity)
  (pixels, run_off.top + run_off.bottom)
}

test "the excess goes both ways, and an odd unit goes down" {
  expect spilled([0, 0, 35, 0, 0], 10) == ([2, 10, 10, 10, 3], 0)
}

test "charge that runs off one end doesn't turn back" {
  expect spilled([30, 0, 0], 10) == ([10, 10, 0], 10)
  expect spilled([0, 0, 30], 10) == ([0, 10, 10], 10)
}

test "a full pixel keeps its charge" { expect spilled([0, 10, 0], 10) == ([0, 10, 0], 0) }

test "the largest charge spills from a single pixel" {
  expect spilled([charge.max_charge], 1) == ([1], charge.max_charge - 1)
}

test "it matches moving one unit at a time" (column: List<u8>, capacity: u8) {
  (pixels, lost) = spilled(column.map(pixel => Charge(pixel)), capacity)
  expect (pixels.map(pixel => Int(pixel)), Int(lost))
    == plain.spilled(column.map(pixel => Int(pixel)), capacity)
}

test "what runs off is counted at its own end" {
  var column: List<Charge> = [21, 10, 7]
  expect spill(edit column, 10) == RunOff { top: 5, bottom: 3 }
}

test "charge stops at the first pixel with room, and crosses the full ones before it" {
  expect spilled([0, 4, 10, 16, 10, 10, 9, 0, 0], 10) == ([0, 7, 10, 10, 10, 10, 10, 2, 0], 0)
}

test "charge that's going down takes the room first" {
  var column: List<Charge> = [14, 8, 14]
  expect spill(edit column, 10) == RunOff { top: 4, bottom: 2 }
}
