// A stamp says how a star's charge is divided among the pixels around it. Stamps are worked out
// ahead, for each eighth of a pixel in both directions, so depositing a star takes only integers.
part proofs/stamp

import parallel
import ./charge { Fraction, Supply, exact_share }

pub const steps_per_pixel = 8

// A place on the plane of the sensor, in steps to the right of and below its top left corner.
pub data Position { x: i32, y: i32 }

pub fn Position.column(self) -> Int { Int(@x).floor_div(steps_per_pixel) }
pub fn Position.row(self) -> Int { Int(@y).floor_div(steps_per_pixel) }

// Which of a pixel's steps a place is at, counting across and then down. Each has its own stamp.
pub const phase_count = steps_per_pixel * steps_per_pixel
pub type Phase = Int where 0 <= it < phase_count

pub inline fn Position.phase(self) -> Phase {
  Int(@y).floor_mod(steps_per_pixel) * steps_per_pixel + Int(@x).floor_mod(steps_per_pixel)
}

pub fn all_phases() -> Set<Phase> {
  claim every phase: Phase { result.has(phase) }

  var phases = Set<Phase>()
  for phase in 0..phase_count { phases.add(phase) }
  phases
}

// Converts a number of pixels to a Position's coordinate, if it fits in one.
pub fn nearest_step(pixels: F64) -> i32? {
  i32.of(try (pixels * F64(steps_per_pixel)).round().to_int())
}

// A stamp's cells in one column. The first is `top` rows below the star's pixel, and is cell number
// `first_cell` of the stamp. `light_after` is the light in this run and all earlier ones.
pub data Run { top: i32, first_cell: u32, size: u32, light_after: Fraction }

// The number of the cell after a run's last.
pub spec fn Run.end(self) -> Int { @first_cell + @size }

// Each run's cells follow those of the one before, and together they're all of the cells.
spec fn cover_cells(runs: [Run], cell_count: Int) -> Bool {
  (every run in runs { run.end() <= cell_count })
    and (every i in 1..runs.size { runs[i].first_cell == runs[i - 1].end() })
    and if runs.size == 0 {
      cell_count == 0
    } else {
      runs[0].first_cell == 0 and runs[runs.size - 1].end() == cell_count
    }
}

pub type Stamp {
  pub readonly left: i32,  // The first run is this many columns to the right of the star's pixel.
  pub readonly runs: List<Run>,

  // For each cell, the fraction of the light that's in earlier cells. The whole comes last.
  pub readonly light_before: List<Fraction>,

  brightness: F64,  // of all the cells together, before it was turned into fractions
}
  // The cells have all of the light between them, and none has less than nothing.
  claim @light_before.size > 0 and charge.never_shrinks(@light_before)
  claim @light_before[0] == 0 and @light_before[@light_before.size - 1] == charge.whole
  claim cover_cells(@runs, @light_before.size - 1)
  claim every run in @runs { @light_before.get(run.end()) == run.light_after }

// One shape's stamps, by phase. Only those of `phases` are drawn, and the rest just hold their
// places. None has a cell that's more than `reach` columns from the star's.
pub type StampSet { stamps: List<Stamp>, pub readonly phases: Set<Phase>, pub readonly reach: Int }
  claim @stamps.size == phase_count
  claim every stamp in @stamps {
    -@reach <= stamp.left and stamp.left + stamp.runs.size <= @reach
  }

pub spec fn StampSet.is_complete(self) -> Bool {
  every phase: Phase { @phases.has(phase) }
}

type Brightness = F64 where it >= 0.0

// The shape has no light at some position, so there's nowhere to put a star's charge.
pub data NoLight {}

// `light(x, y)` is the relative light in a pixel whose center is that far from the star. It has to
// be zero if x is beyond `radius`, or if y is outside `rows(x)`.
pub fn StampSet.draw(
  radius: F64,
  rows: pure fn(F64) -> (F64, F64),
  light: pure fn(F64, F64) -> F64,
  phases: Set<Phase>,
) -> StampSet {
  claim if succeeds { result.phases == phases }

  stamps = parallel.filled_by(phase_count, phase => {
    if not phases.has(Phase(phase)) { return Stamp.placeholder() }

    x = F64(phase % steps_per_pixel) / F64(steps_per_pixel)
    y = F64(phase / steps_per_pixel) / F64(steps_per_pixel)
    Stamp.draw(0.5 - x, 0.5 - y, radius, rows, light)
  })

  var reach = 0
  for stamp in stamps {
    reach = max(reach, max(-Int(stamp.left), stamp.left + stamp.runs.size))
  }

  StampSet { stamps, phases, reach }
}

// The shape's relative light in all of its pixels together, for a star at each phase that was
// drawn.
pub fn StampSet.brightnesses(self) -> List<F64> { @phases.map(phase => @stamps[phase].brightness) }

pub inline fn StampSet.stamp_at(self, position: Position) -> read Stamp {
  @stamps[position.phase()]
}

// Returns the fraction of the light that's to the left of a column, counting from the star's.
pub inline fn Stamp.light_left_of(self, column: Int) -> Fraction {
  claim result == @light_before[@cells_left_of(column)]

  if column <= @left { return 0 }
  run = @runs.get(column - @left - 1) else return charge.whole
  run.light_after
}

pub spec fn Stamp.cells_left_of(self, column: Int) -> Int {
  claim 0 <= result < @light_before.size

  index = min(column - @left, @runs.size)
  if index <= 0 { 0 } else { @runs[index - 1].end() }
}

// Counts the cells to the left of a pixel, and those above it in its own column.
pub spec fn Stamp.cells_before(self, column: Int, row: Int) -> Int {
  claim @cells_left_of(column) <= result <= @cells_left_of(column + 1)

  run = @runs.get(column - @left) else return @cells_left_of(column)
  run.first_cell + (row - run.top).clamp(0, run.size)
}

// How much of a star's charge falls to the left of a column.
pub spec fn Stamp.charge_left_of(self, supply: Supply, column: Int) -> Int {
  exact_share(supply, @light_before[@cells_left_of(column)])
}

// How much of it falls on one pixel, which is what its share grows by there.
pub spec fn Stamp.charge_on(self, supply: Supply, column: Int, row: Int) -> Int {
  exact_share(supply, @light_before[@cells_before(column, row + 1)])
    - exact_share(supply, @light_before[@cells_before(column, row)])
}

// Rounding never gives a pixel a whole electron more than its cell's light does, or one less.
pub proof fn pixel_is_close(stamp: Stamp, supply: Supply, column: Int, row: Int) {
  spec before = stamp.light_before[stamp.cells_before(column, row)]
  spec after = stamp.light_before[stamp.cells_before(column, row + 1)]
  claim charge.is_rounded_part(stamp.charge_on(supply, column, row), supply.total, after - before)
}

// Stands where a stamp wasn't drawn. No star gets it, as a claim on `sensor.Scene` proves.
fn Stamp.placeholder() -> Stamp {
  run = Run { top: 0, first_cell: 0, size: 1, light_after: charge.whole }
  Stamp { left: 0, runs: [run], light_before: [0, charge.whole], brightness: 0.0 }
}

// The center of the star's own pixel is at (center_x, center_y) from the star.
fn Stamp.draw(
  center_x: F64,
  center_y: F64,
  radius: F64,
  rows: pure fn(F64) -> (F64, F64),
  light: pure fn(F64, F64) -> F64,
) -> Stamp {
  var runs = List<Run>(), totals: List<F64> = [0.0], total = 0.0
  first_column = whole_pixels(-radius - center_x)
  for column in first_column..=whole_pixels(radius - center_x) {
    invariant totals.size > 0 and cover_cells(runs, totals.size - 1)
    invariant charge.is_rising(totals) and totals[0] == 0.0 and totals[totals.size - 1] == total

    x = center_x + F64(column)
    (low, high) = rows(x)
    var top = whole_pixels(low - center_y), end = whole_pixels(high - center_y) + 1
    while top < end and light(x, center_y + F64(top)) == 0.0 { top += 1 }
    while top < end and light(x, center_y + F64(end - 1)) == 0.0 { end -= 1 }

    first_cell = totals.size - 1
    for row in top..end {
      invariant charge.is_rising(totals) and totals[0] == 0.0 and totals[totals.size - 1] == total
      invariant totals.size > first_cell

      total += Brightness(light(x, center_y + F64(row)))
      totals.push(total)
    }

    size = totals.size - 1 - first_cell
    runs.push(Run { top: i32(top), first_cell: u32(first_cell), size: u32(size), light_after: 0 })
  }

  first_lit = runs.find_where(run => run.size > 0) else fail NoLight {}
  prove every i in 0..first_lit + 1 { runs[i].first_cell == 0 }
  while runs.last()?.size == 0 {
    invariant cover_cells(runs, totals.size - 1)
    invariant first_lit < runs.size and runs[first_lit].size > 0 and runs[first_lit].first_cell == 0

    _ = runs.pop()
  }

  light_before = charge.running_fractions(totals)
  for edit run in runs { run.light_after = light_before[run.first_cell + run.size] }
  Stamp {
    left: i32(first_column + first_lit),
    runs: runs.split_off(first_lit),
    light_before,
    brightness: total,
  }
}

fn whole_pixels(distance: F64) -> Int {
  distance.floor().to_int() else panic("a shape has a finite size")
}
