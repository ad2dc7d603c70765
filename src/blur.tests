import random

test "a cone puts its light where the geometry says" {
  // A cone of radius 10 has a volume of 104.7, and is half as bright at a radius of 5.
  cells = stamp.cells_at(parse("0 8\n10 0"), stamp.Position { x: 4, y: 4 })
  for (column, row) in [(5, 0), (-5, 0), (0, 5), (3, -4)] {
    cell = cells.first_where(cell => cell.column == column and cell.row == row) else panic("unlit")
    expect cell.light.is_near(0.5 / 104.72, 0.00002)
  }

  expect cells.all(cell => F64(cell.column).hypot(F64(cell.row)) < 10.6)
}

test "the light is centered on the star, at every step of a pixel" {
  set = parse("0 1\n1 0.5\n3 0")
  for step in 0..8 {
    cells = stamp.cells_at(set, stamp.Position { x: i32(step), y: i32(-step) })
    x = cells.sum(cell => cell.light * (F64(cell.column) + 0.5))
    y = cells.sum(cell => cell.light * (F64(cell.row) + 0.5))
    expect x.is_near(F64(step) / 8.0, 0.005) and y.is_near(F64(-step) / 8.0, 0.005)
  }
}

test "only the ratios of the brightnesses matter" {
  position = stamp.Position { x: 1, y: 2 }
  expect stamp.cells_at(parse("0 1e308\n2 1e308"), position)
    == stamp.cells_at(parse("0 1\n2 1"), position)
}

test "a bad profile is refused, with its line" {
  expect parse("0 1\n1") fails Mistake { line: 2, .. }
  expect parse("1 1\n2 0") fails Mistake { line: 1, .. }
  expect parse("0 1\n2 1\n2 0") fails Mistake { line: 3, .. }
  expect parse("0 1\n1 -1") fails Mistake { line: 2, .. }
  expect parse("0 1\n513 0") fails Mistake { line: 2, .. }
  expect parse(each("", "0 1", "0 0\n1 0", "0 1\n0.01 0")) fails Mistake { line: none, .. }
}

// The disk covers all 16 points of the star's own pixel, and two in each pixel beside it.
test "a pixel is sampled on a grid of four by four points" {
  cells = stamp.cells_at(parse("0 1\n0.7 1"), stamp.Position { x: 4, y: 4 })
  expect cells.map(cell => (cell.column, cell.row, (cell.light * 24.0).to_fixed(6))) == [
    (-1, 0, "2.000000"),
    (0, -1, "2.000000"),
    (0, 0, "16.000000"),
    (0, 1, "2.000000"),
    (1, 0, "2.000000"),
  ]
}

test "a profile is dark at its last radius" {
  // The star is on one of the points. The disk has 69 of them inside it, and 12 exactly on its
  // edge.
  cells = stamp.cells_at(parse("0 1\n1.25 1"), stamp.Position { x: 1, y: 1 })
  own = cells.first_where(cell => cell.column == 0 and cell.row == 0) else panic("unlit")
  expect own.light.is_near(16.0 / 69.0, 1e-12)
}

test "a profile that can miss every point is too narrow" {
  narrow = each("0 1\n0.176 1", "0 1\n0.01 0\n3 0", "0 0\n0.3 0\n0.31 1\n0.32 0")
  expect parse(narrow) fails Mistake { line: none, message: "the profile is too narrow to sample" }
}

// A star that's on a point lights just that one, and one that's amid four gives each 0.25. One
// that's between two gives each the brightness at 0.125.
test "a profile is too narrow if its samples add up to over 1.25 times as much at some place" {
  expect parse("0 1\n0.125 0.625\n0.15 0.25\n0.2 0.25\n0.24 0") succeeds
  narrow = each("0 1\n0.125 0.626\n0.15 0.25\n0.2 0.25\n0.24 0", "0 1\n0.177 0", "0 1\n0.25 1")
  expect parse(narrow) fails Mistake { line: none, message: "the profile is too narrow to sample" }
}

// A cone or a disk, on an even halo that ends at a radius of 4.
data Cored { radius: F64, is_disk: Bool, halo: F64 }

fn draw_cored(seed: u64) -> Cored {
  var rng = random.new(seed)
  Cored {
    radius: 0.05 + 0.7 * rng.float(),
    is_disk: rng.below(2) == 0,
    halo: F64(10).pow(-1.0 - 6.0 * rng.float()),
  }
}

fn Cored.lines(self) -> Text {
  rim = if @is_disk { "{@radius - 1e-12} 1\n" } else { "" }
  "0 1\n{rim}{@radius} {@halo}\n4 {@halo}"
}

// Adds up every point that's sampled, for a star that's some eighths of a pixel across and down.
fn Cored.plain_sum(self, x: Int, y: Int) -> F64 {
  var sum = 0.0
  for across in -33..=41 by 2 {
    for down in -33..=41 by 2 {
      distance = F64(across - x).hypot(F64(down - y)) / 8.0
      core = if distance >= @radius {
        0.0
      } else if @is_disk {
        1.0
      } else {
        1.0 - distance / @radius
      }

      if distance < 4.0 { sum += core + (1.0 - core) * @halo }
    }
  }

  sum
}

fn is_even(amounts: [F64]) -> Bool {
  amounts.all(one => amounts.all(other => one <= 1.25 * other))
}

// Returns whether it's accepted.
fn check_cored(profile: Cored) -> Bool {
  is_sampled_evenly = is_even(List.filled_by(64, at => profile.plain_sum(at % 8, at / 8)))
  set = parse(profile.lines()) catch _ {
    expect not is_sampled_evenly
    return false
  }

  // This pixel is all in the halo, wherever the star is in its own.
  expect is_even(List.filled_by(64, at => {
    cells = stamp.cells_at(set, stamp.Position { x: i32(at % 8), y: i32(at / 8) })
    cells.first_where(cell => cell.column == 2 and cell.row == 0)?.light else panic("it's lit")
  }))

  expect is_sampled_evenly
  true
}

test "a halo gets about the same light wherever its star is, or else the profile is refused" (
  seed: u64,
) {
  _ = check_cored(draw_cored(seed))
}

test "some of the drawn cores are accepted, and some are refused" {
  expect Set.of(List.filled_by(20, seed => check_cored(draw_cored(u64(seed))))).size == 2
}
