// Slow and obvious versions of the rules, for the tests to compare with. They call none of the code
// that they check.

// Carries the excess away one unit at a time. Returns the column, and how many units were lost.
pub fn spilled(column: [Int], capacity: Int) -> (List<Int>, Int) {
  var pixels = column.map(pixel => min(pixel, capacity)), lost = 0
  for step in [1, -1] {
    for source, pixel in column {
      excess = max(pixel - capacity, 0)
      for _ in 0..if step == 1 { excess - excess / 2 } else { excess / 2 } {
        var row = source
        while pixels.get(row) == capacity { row += step }
        if 0 <= row < pixels.size { pixels[row] += 1 } else { lost += 1 }
      }
    }
  }

  (pixels, lost)
}
