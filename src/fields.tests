// Star fields for the tests of several modules: small ones that are written by hand, and drawn ones
// that can also be worked out by the slow versions in plain.tests.
import random
import ./angle { Angle, degrees }
import ./aperture { Radius }
import ./blur
import ./camera { Camera }
import ./charge { Charge, StarCharge }
import ./plain
import ./rehearsal { Observation, Reading, Rehearsal, Trial }
import ./sensor { Layer, Source }
import ./stamp { Position }
import ./star_list { Direction, Star }

// A pixel is 3.6 arcseconds, or a thousandth of a degree. A star of magnitude 20 gives 100
// electrons.
pub const small_camera = "width 101\nheight 61\ncapacity 1000\nscale 3.6\nzero_point 25\n"
pub const no_spikes = "supports none"

pub const one_spike =
  "supports 0\nspike_light 0.5\nspike_length 90\nspike_width 1\nspike_falloff 50"

pub fn star(east: Int, north: Int, magnitude: F64) -> Star {
  direction = Direction { ra: 10.0 + F64(east) / 1000.0, dec: F64(north) / 1000.0 }
  Star { name: "at {east} {north}", direction, magnitude }
}

// The first star is the target.
pub fn rehearse(
  spikes: Str,
  stars: [Star],
  profile: Str = "0 1\n0.5 0",
  sky: F64? = none,
) -> Rehearsal {
  observation = Observation {
    target: 0,
    axis: Direction { ra: 10.0, dec: 0.0 },
    seconds: 1.0,
    radius: 16,
    sky_magnitude: sky,
  }

  Rehearsal(camera.parse(small_camera + spikes), blur.parse(profile), stars, observation)
}

// The magnitude of a sky that gives each pixel this many electrons.
pub fn sky_giving(electrons: Int) -> F64 { 25.0 - 2.5 * (F64(electrons) / 12.96).log10() }

const field_blur = "0 9\n1 3\n2 0"

// All that a user gives the program, but for the blur, which is always `field_blur`.
pub data Field { camera: Camera, stars: List<Star>, observation: Observation, angle: Angle }

fn between(edit rng: random.Rng, low: F64, high: F64) -> F64 { low + (high - low) * rng.float() }

// A star within some pixels of a direction, with from 1 to 4,000 electrons.
pub fn draw_star(edit rng: random.Rng, near: Direction, pixels: F64) -> Star {
  east = between(edit rng, -pixels, pixels) / 1000.0 / near.dec.to_radians().cos()
  north = between(edit rng, -pixels, pixels) / 1000.0
  direction = Direction { ra: (near.ra + east + 360.0) % 360.0, dec: near.dec + north }
  Star { name: "", direction, magnitude: between(edit rng, 16.0, 25.0) }
}

// A crowded field on a small sensor of up to three strips. The target is anywhere in the list, and
// the sky is black.
pub fn draw_field(seed: u64) -> Field {
  var rng = random.new(seed)
  supports = ["none", "0", "20 110", "0 120 240"][rng.below(4)]
  settings = """
    width {10 + rng.below(70)}
    height {10 + rng.below(20)}
    capacity {[5, 40, 5000][rng.below(3)]}
    scale 3.6
    zero_point 25
    supports {supports}
    supports_turn_with {["camera", "sky"][rng.below(2)]}
    spike_light 0.4
    spike_length 12
    spike_width 1
    spike_falloff 6
    """
  axis = Direction { ra: [0.0, 123.0][rng.below(2)], dec: between(edit rng, -80.0, 80.0) }
  target = draw_star(edit rng, axis, 8.0)
  var stars = List<Star>()
  for _ in 0..rng.below(7) { stars.push(draw_star(edit rng, target.direction, 12.0)) }
  at = rng.below(stars.size + 1)
  stars.insert(at, target)
  for index, edit listed in stars { listed.name = "star {index}" }
  Field {
    camera: camera.parse(settings),
    stars,
    observation: Observation {
      target: at,
      axis,
      seconds: 1.0,
      radius: Radius(8 + rng.below(30)),
      sky_magnitude: none,
    },
    angle: Angle { hundredths: rng.below(36_000) },
  }
}

// The same, under a sky that gives a pixel from one electron to a little over its capacity.
pub fn draw_moonlit_field(seed: u64) -> Field {
  var rng = random.new(~seed), field = draw_field(seed)
  field.observation.sky_magnitude = sky_giving(1 + rng.below(Int(field.camera.sensor.capacity) + 2))
  field
}

// A test that calls this is run with both.
pub fn each_field(seed: u64) -> Field { each(draw_field(seed), draw_moonlit_field(seed)) }

pub fn Field.rehearsal(self) -> Rehearsal {
  Rehearsal(@camera, blur.parse(field_blur), @stars, @observation)
}

// The camera's layers at the field's angle, with every stamp drawn.
pub fn Field.plain_layers(self) -> List<Layer> {
  turn = if @camera.spikes is some(spikes) and spikes.frame == :sky { @angle } else { degrees(0) }
  @camera.layers(Frozen.of(blur.parse(field_blur)), turn, stamp.all_phases())
}

pub fn Field.plain_sky(self) -> Int {
  magnitude = @observation.sky_magnitude else return 0
  (12.96 * F64(100).pow((25.0 - magnitude) / 5.0)).round().to_int() else panic("it's faint")
}

pub fn Field.plain_source(self, star: Star) -> Source {
  (right, down) = plain.landing(star.direction, @observation.axis, @angle.degrees(), @camera.scale)
  x = ((F64(@camera.sensor.width) / 2.0 + right) * 8.0).round().to_int() else panic("it's near")
  y = ((F64(@camera.sensor.height) / 2.0 + down) * 8.0).round().to_int() else panic("it's near")
  electrons = F64(100).pow((25.0 - star.magnitude) / 5.0).round().to_int() else panic("it's faint")
  Source { position: Position { x: i32(x), y: i32(y) }, charge: StarCharge(electrons) }
}

// Exposes the whole sensor three times: with all the stars, the target alone, and the others.
pub fn Field.plain_trial(self) -> Trial {
  layers = @plain_layers()
  (chip, radius, sky) = (@camera.sensor, @observation.radius, @plain_sky())
  var others = @stars.map(star => @plain_source(star))
  (columns, lost) = plain.exposed(chip, layers, others, sky)
  target = others.remove(@observation.target)
  (x, y) = (Int(target.position.x), Int(target.position.y))
  var reading: Reading? = none
  if min(min(x, 8 * chip.width - x), min(y, 8 * chip.height - y)) >= radius {
    signal =
      plain.in_circle(plain.exposed(chip, layers, [target], sky).0, target.position, radius, sky)
    unwanted =
      plain.in_circle(plain.exposed(chip, layers, others, sky).0, target.position, radius, sky)
    is_saturated = plain.is_saturated(columns, Int(chip.capacity), target.position, radius)
    reading = Reading { signal: Charge(signal), unwanted: Charge(unwanted), is_saturated }
  }

  pixels = columns.flat_map(column => column).map(pixel => Charge(pixel))
  peak = pixels.max() else panic("a sensor has a pixel")
  Trial { angle: @angle, reading, on_sensor: pixels.sum(), lost: Charge(lost), peak }
}

// Exposes the whole sensor once for each neighbor. Returns the name of the first that reads most,
// and what it reads.
pub fn Field.plain_suspect(self) -> (Text, Int)? {
  layers = @plain_layers()
  center = @plain_source(@stars[@observation.target]).position
  var suspect: (Text, Int)? = none
  for at, neighbor in @stars {
    if at == @observation.target { continue }
    (columns, _) = plain.exposed(@camera.sensor, layers, [@plain_source(neighbor)], @plain_sky())
    amount = plain.in_circle(columns, center, @observation.radius, @plain_sky())
    if amount > (suspect?.1 else 0) { suspect = (copy neighbor.name, amount) }
  }

  suspect
}
