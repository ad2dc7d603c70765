import random
import ./plain

const small = Sensor { width: 70, height: 80, capacity: 1000 }

fn at(x: Int, y: Int, radius: Radius) -> Aperture {
  Aperture { center: Position { x: i32(x), y: i32(y) }, radius }
}

test "the circle may touch each edge, but not cross it" {
  expect at(16, 16, 16).is_on(small) and at(544, 624, 16).is_on(small)
  (x, y) = each((15, 16), (16, 15), (545, 624), (544, 625))
  expect not at(x, y, 16).is_on(small)
}

// The stars give each pixel this much charge.
fn evenly_lit(level: charge.StarCharge, sky: charge.StarCharge = 0) -> Scene {
  sources = List.filled_by(small.width * small.height, i => sensor.Source {
    position: Position { x: i32(i % small.width * 8 + 4), y: i32(i / small.width * 8 + 4) },
    charge: level,
  })

  Scene.new(small, sensor.sharp(), sources, sky)
}

test "a circle with a radius of one pixel has 208 squares, wherever it falls" {
  scene = evenly_lit(64)
  for x in 248..264 {
    for y in 8..16 { expect at(x, y, 8).measure(scene) == 208 }
  }

  expect at(8, 8, 8).measure(scene) == 208 and at(552, 632, 8).measure(scene) == 208
}

// Each is near π × (8 × radius)². The last circle covers three strips.
test "it adds up each square whose center is in the circle" {
  scene = evenly_lit(64)
  for (radius, count) in [(2, 812), (5, 5024), (10, 20108), (34, 232440)] {
    expect at(276, 324, radius * 8).measure(scene) == u64(count)
  }
}

// No pixel is wholly in this circle, so rounding each by itself would give something else.
test "the parts are rounded once, and a half goes up" {
  for (level, reading) in [(1, 3), (2, 7), (3, 10), (10, 33)] {  // 3.25, 6.5, 9.75 and 32.5
    expect at(16, 16, 8).measure(evenly_lit(charge.StarCharge(level))) == u64(reading)
  }
}

// The circle has 3.25 pixels. Under a sky of 1, rounding all of its 6.5 electrons and then the
// sky's 3.25 would leave 4.
test "the sky is taken from each pixel, before anything is rounded" {
  expect at(16, 16, 8).measure(evenly_lit(1, each(charge.StarCharge(0), 1, 2, 999))) == 3
}

test "the sky alone reads 0, even if it overfills the pixels" {
  sky = each(charge.StarCharge(1), 999, 1000, 1001, 1 << 49)
  (circle, scene) = (at(276, 324, 100), evenly_lit(0, sky))
  expect circle.measure(scene) == 0 and circle.is_saturated(scene) == (sky >= 1000)
}

test "a full pixel reads the room that the sky left in it" {
  expect at(16, 16, 8).measure(evenly_lit(100, 936)) == 208
}

// The circle has all of the pixel, or 52 of its squares.
test "the parts of the largest exposure are exact" {
  source = sensor.Source { position: Position { x: 20, y: 20 }, charge: charge.max_charge - 1 }
  scene =
    Scene.new(Sensor { ..small, capacity: charge.max_charge }, sensor.sharp(), [source], sky: 0)
  expect at(20, 20, 8).measure(scene) == charge.max_charge - 1
  expect at(16, 16, 8).measure(scene) == 52 * (charge.max_charge / 64) - 1
}

// The pixel is in column 32, which is in the second strip of the larger circle that touches it.
test "a pixel saturates the circle if it's full and has even one square in it" {
  level = each(charge.StarCharge(999), 1000)
  source = sensor.Source { position: Position { x: 260, y: 324 }, charge: level }
  scene = Scene.new(small, sensor.sharp(), [source], sky: 0)
  (touching, clear) =
    each((at(250, 315, 9), at(250, 315, 8)), (at(129, 324, 129), at(128, 324, 128)))
  expect touching.is_saturated(scene) == (level == 1000) and not clear.is_saturated(scene)
  expect at(250, 315, 9).count_squares(32, 40) == 1
}

// A circle that's anywhere on the sensor.
fn draw_circle(edit rng: random.Rng, radius: Radius) -> Aperture {
  x = radius + rng.below(8 * small.width - 2 * radius + 1)
  y = radius + rng.below(8 * small.height - 2 * radius + 1)
  at(x, y, radius)
}

test "equal charge in each pixel gives an equal reading, wherever the circle falls" (seed: u64) {
  var rng = random.new(seed)
  scene = evenly_lit(charge.StarCharge(1 + rng.below(1000)))
  radius = Radius(8 + rng.below(273))
  (one, other) = (draw_circle(edit rng, radius), draw_circle(edit rng, radius))
  expect one.measure(scene) == other.measure(scene)
}

test "any circle's pixels have the plain count of squares, up to the largest" (seed: u64) {
  var rng = random.new(seed)
  radius = Radius(8 + rng.below(each(40, 262_137)))
  circle = at(radius + rng.below(8), radius + rng.below(8), radius)

  // These pixels are around a point on its edge.
  bearing = F64(rng.below(360)).to_radians()
  x = ((F64(circle.center.x) + F64(radius) * bearing.cos()) / 8.0).to_int_clamped(0, 65_536)
  y = ((F64(circle.center.y) + F64(radius) * bearing.sin()) / 8.0).to_int_clamped(0, 65_536)
  for column in x - 2..=x + 2 {
    for row in y - 2..=y + 2 {
      expect circle.count_squares(column, row)
        == plain.squares_in_circle(column, row, circle.center, radius)
    }
  }
}
