import random
import ./blur
import ./plain
import ./spike

pub fn sharp() -> List<Layer> {
  [Layer { stamps: Frozen.of(stamp.tent()), from: 0, to: charge.whole }]
}

// The runs of these stamps are from one cell long to more than twenty.
pub fn spiky() -> List<Layer> {
  shape = spike.Shape { length: 11.0, width: 1.0, falloff: 3.0 }
  [
    Layer { stamps: Frozen.of(blur.parse("0 9\n1 3\n2.5 0")), from: 0, to: 1 << 51 },
    Layer {
      stamps: Frozen.of(shape.draw(30.0, stamp.all_phases())),
      from: 1 << 51,
      to: 3_000_000_000_000_001,
    },
    Layer {
      stamps: Frozen.of(shape.draw(88.0, stamp.all_phases())),
      from: 3_000_000_000_000_001,
      to: charge.whole,
    },
  ]
}

// Exposes the whole sensor in strips of the given width. Returns its columns and all that was lost.
fn exposed(scene: Scene, strip_width: Int) -> (List<List<Int>>, Int) {
  var columns = List<List<Int>>(), lost = scene.lost_past_sides()
  for left in 0..scene.sensor.width by strip_width {
    strip = scene.expose(left, min(left + strip_width, scene.sensor.width))
    for column in strip.columns { columns.push(column.map(pixel => Int(pixel))) }
    lost += strip.lost
  }

  (columns, Int(lost))
}

fn one_star(x: i32, y: i32, total: StarCharge, sky: StarCharge = 0) -> (List<List<Int>>, Int) {
  sensor = Sensor { width: 2, height: 3, capacity: 100 }
  exposed(
    Scene.new(sensor, sharp(), [Source { position: Position { x, y }, charge: total }], sky),
    1,
  )
}

test "a star between pixels is divided among them" {
  expect one_star(6, 8, 80) == ([[30, 30, 0], [10, 10, 0]], 0)
}

test "a star on a corner loses three quarters of its charge" {
  expect one_star(0, 0, 80) == ([[20, 0, 0], [0, 0, 0]], 60)
  expect one_star(16, 24, 80) == ([[0, 0, 0], [0, 0, 20]], 60)
}

test "a bright star spills along its own column" {
  expect one_star(4, 12, 150) == ([[25, 100, 25], [0, 0, 0]], 0)
  expect one_star(4, 12, 1000) == ([[100, 100, 100], [0, 0, 0]], 700)
}

test "the sky adds to every pixel, and leaves a star less room" {
  expect one_star(4, 12, 80, 10) == ([[10, 90, 10], [10, 10, 10]], 0)
  expect one_star(4, 12, 80, 30) == ([[35, 100, 35], [30, 30, 30]], 0)
}

test "what a sky gives beyond capacity runs off the columns, and is lost" {
  expect one_star(4, 12, 80, 100) == ([[100, 100, 100], [100, 100, 100]], 80)
  expect one_star(4, 12, 80, 107) == ([[100, 100, 100], [100, 100, 100]], 80 + 6 * 7)
}

test "a star that's far away is lost whole" {
  far = each(i32.min_value(), i32.max_value())
  expect one_star(far, 4, 80).1 == 80 and one_star(4, far, 80).1 == 80
}

type Small = Int where 1 <= it <= 24
data AnyStar { x: u8, y: u8, brightness: u8, shift: u8 }

// The stars are spread from 6 pixels before the sensor to beyond its far edges.
fn sources_of(stars: [AnyStar], max_shift: Int) -> List<Source> {
  stars.first_items(8).map(star => Source {
    position: Position { x: i32(star.x) - 48, y: i32(star.y) - 48 },
    charge: StarCharge(u64(star.brightness) << (star.shift % (max_shift + 1))),
  })
}

test "strips of any width match the plain exposure" (
  width: Small,
  height: Small,
  strip_width: Small,
  capacity: u8,
  stars: List<AnyStar>,
  sky_level: u8,
) {
  sky = each(0, Int(sky_level))
  sensor = Sensor { width, height, capacity }
  (layers, sources) = (spiky(), sources_of(stars, 4))
  (columns, lost) = exposed(Scene.new(sensor, layers, sources, StarCharge(sky)), strip_width)
  expect (columns, lost) == plain.exposed(sensor, layers, sources, sky)
  expect columns.sum(column => column.sum()) + lost
    == sources.sum(source => Int(source.charge)) + sky * width * height
}

test "huge charges match the plain deposit" (width: Small, height: Small, stars: List<AnyStar>) {
  sensor = Sensor { width, height, capacity: charge.max_charge }
  (layers, sources) = (spiky(), sources_of(stars, 51))
  expect exposed(Scene.new(sensor, layers, sources, sky: 0), 7)
    == plain.deposited(sensor, layers, sources)
}

// The brightnesses are at radii 0, 1, 2 and so on.
fn blur_of(profile: [F64]) -> Frozen<StampSet> {
  var text = ""
  for radius, brightness in profile { text.add("{radius} {brightness}\n") }
  Frozen.of(blur.parse("{text}{profile.size} 0"))
}

// The brightest stars have 2^48 electrons, and the faintest wings are 10^-15 of the peak.
test "each pixel is within about an electron of its part of a star, however bright" (seed: u64) {
  var rng = random.new(seed)
  profile = [1.0, F64(10).pow(-5.0 * rng.float()), F64(10).pow(-15.0 * rng.float())]
  star = Source {
    position: Position { x: i32(rng.between(24, 39)), y: i32(rng.between(24, 39)) },
    charge: StarCharge(rng.below(1 << rng.between(0, 48))),
  }

  layers = [Layer { stamps: blur_of(profile), from: 0, to: charge.whole }]
  sensor = Sensor { width: 8, height: 8, capacity: charge.max_charge }
  (columns, _) = exposed(Scene.new(sensor, layers, [star], sky: 0), 8)
  for (column, row), part in plain.blur_parts(profile, star.position) {
    expect F64(columns[column][row]).is_near(part * F64(star.charge), 1.5)
  }
}

// Each star's part of a pixel is rounded up or down. If that's fair, the errors of many stars
// mostly cancel, and what's left is no more than the noise of counting that many electrons.
test "a crowd of faint stars puts its charge where its light falls" (seed: u64) {
  var rng = random.new(seed)
  core = [1.0, F64(10).pow(-3.0 * rng.float()), F64(10).pow(-8.0 * rng.float())]
  ring = [0.0, 0.0, 1.0]
  ring_light = 0.1 * rng.float()
  split = charge.nearest_fraction(ring_light)
  layers = [
    Layer { stamps: blur_of(ring), from: 0, to: split },
    Layer { stamps: blur_of(core), from: split, to: charge.whole },
  ]

  // At each of some places, there's a star of every charge up to `most`.
  (places, most) = (rng.sample(List.filled_by(256, i => i), 64), rng.between(1, 30))
  var stars = List<Source>(), expected = Map<(Int, Int), F64>()
  for place in places {
    position = Position { x: i32(24 + place % 16), y: i32(24 + place / 16) }
    for amount in 1..=most { stars.push(Source { position, charge: StarCharge(amount) }) }
    for (profile, light) in [(ring, ring_light), (core, 1.0 - ring_light)] {
      for pixel, part in plain.blur_parts(profile, position) {
        expected.get_or_insert(pixel, 0.0) += part * light * F64(most * (most + 1) / 2)
      }
    }
  }

  sensor = Sensor { width: 8, height: 8, capacity: charge.max_charge }
  (columns, _) = exposed(Scene.new(sensor, layers, stars, sky: 0), 8)
  for (column, row), amount in expected {
    expect F64(columns[column][row]).is_near(amount, 6.0 + 6.0 * amount.sqrt())
  }
}

// Each star has one electron, and three quarters of its light is in the first column.
test "stars that are alike but for their row don't all round the same way" {
  stars = List.filled_by(2000, row => Source {
    position: Position { x: 6, y: i32(8 * row + 4) },
    charge: 1,
  })

  sensor = Sensor { width: 2, height: 2000, capacity: 1 }
  (columns, _) = exposed(Scene.new(sensor, sharp(), stars, sky: 0), 2)
  expect 1400 < columns[0].sum() < 1600

  quarter = Layer { stamps: Frozen.of(stamp.tent()), from: 0, to: charge.whole / 4 }
  expect 400 < stars.sum(star => Int(quarter.supply_of(star).total)) < 600
}
