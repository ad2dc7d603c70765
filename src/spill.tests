import ./plain

fn spilled(column: [Charge], capacity: Charge) -> (List<Charge>, Charge) {
  var pixels = copy column
  lost = spill(edit pixels, capacity)
  (pixels, lost)
}

test "the excess goes both ways, and an odd unit goes down" {
  expect spilled([0, 0, 35, 0, 0], 10) == ([2, 10, 10, 10, 3], 0)
}

test "charge that runs off one end doesn't turn back" {
  expect spilled([30, 0, 0], 10) == ([10, 10, 0], 10)
  expect spilled([0, 0, 30], 10) == ([0, 10, 10], 10)
}

test "a full pixel keeps its charge" { expect spilled([0, 10, 0], 10) == ([0, 10, 0], 0) }

test "the largest charge spills from a single pixel" {
  expect spilled([charge.max_charge], 1) == ([1], charge.max_charge - 1)
}

test "it matches moving one unit at a time" (column: List<u8>, capacity: u8) {
  (pixels, lost) = spilled(column.map(pixel => Charge(pixel)), capacity)
  expect (pixels.map(pixel => Int(pixel)), Int(lost))
    == plain.spilled(column.map(pixel => Int(pixel)), capacity)
}
