import random

const small = Sensor { width: 70, height: 80, capacity: 1000 }

fn at(x: Int, y: Int, radius: Radius) -> Aperture {
  Aperture { center: Position { x: i32(x), y: i32(y) }, radius }
}

test "the circle may touch each edge, but not cross it" {
  expect at(16, 16, 16).is_on(small) and at(544, 624, 16).is_on(small)
  (x, y) = each((15, 16), (16, 15), (545, 624), (544, 625))
  expect not at(x, y, 16).is_on(small)
}

// Each pixel ends with this much charge.
fn evenly_lit(level: charge.StarCharge) -> Scene {
  sources = List.filled_by(small.width * small.height, i => sensor.Source {
    position: Position { x: i32(i % small.width * 8 + 4), y: i32(i / small.width * 8 + 4) },
    charge: level,
  })

  Scene.new(small, sensor.sharp(), sources)
}

// These are the counts in Gauss's circle problem. The last circle covers three strips.
test "it adds up each pixel whose center is in the circle" {
  scene = evenly_lit(1)
  for (radius, count) in [(1, 5), (2, 13), (5, 81), (10, 317), (34, 3625)] {
    expect at(276, 324, radius * 8).measure(scene) == u64(count)
  }

  expect at(8, 8, 8).measure(scene) == 4
  expect at(552, 632, 8).measure(scene) == 4
}

// A circle that's anywhere on the sensor.
fn draw_circle(edit rng: random.Rng, radius: Radius) -> Aperture {
  x = radius + rng.below(8 * small.width - 2 * radius + 1)
  y = radius + rng.below(8 * small.height - 2 * radius + 1)
  at(x, y, radius)
}

test "equal charge in each pixel gives an equal reading, wherever the circle falls" (seed: u64) {
  var rng = random.new(seed)
  scene = evenly_lit(charge.StarCharge(1 + rng.below(1000)))
  radius = Radius(8 + rng.below(273))
  (one, other) = (draw_circle(edit rng, radius), draw_circle(edit rng, radius))
  expect one.measure(scene) == other.measure(scene)
}
