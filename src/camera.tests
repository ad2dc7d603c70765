import random
import ./angle { degrees }
import ./plain

const without_spikes = """
  width 100
  height 60
  capacity 5000
  scale 0.5
  zero_point 25
  supports none
  """

pub fn with_spikes(extra_lines: Str) -> Camera {
  spikes = "0 90\nspike_light 0.25\nspike_length 9\nspike_width 1\nspike_falloff 3\n"
  parse(without_spikes.replace("none", spikes) + extra_lines)
}

test "a camera file is read" {
  sensor = Sensor { width: 100, height: 60, capacity: 5000 }
  expect parse(without_spikes) == Camera { sensor, scale: 0.5, zero_point: 25.0, spikes: none }

  shape = spike.Shape { length: 9.0, width: 1.0, falloff: 3.0 }
  expect with_spikes("").spikes
    == Spikes { supports: [0.0, 90.0], frame: :camera, light: 0.25, shape }
}

test "a bad setting is refused, with its line" {
  expect parse(without_spikes.replace("100", each("0", "65537", "1.5", ""))) fails Mistake {
    line: 1,
    ..,
  }

  expect parse(without_spikes.replace("0.5", "0")) fails Mistake { line: 4, .. }
  expect parse(without_spikes + "\nwidth 3") fails Mistake {
    line: 7,
    message: "width is set twice",
  }

  expect parse("gain 2") fails Mistake { line: 1, message: "there's no setting named gain" }
  expect with_spikes("supports_turn_with mirror") fails Mistake { line: 11, .. }
}

test "supports need their spikes described" {
  expect parse(without_spikes.replace("none", "45")) fails Mistake {
    line: none,
    message: "spike_light is missing",
  }
}

test "five magnitudes are a factor of a hundred" {
  camera = parse(without_spikes)
  expect camera.charge_of(25.0, 30.0) == 30 and camera.charge_of(20.0, 30.0) == 3000
  expect camera.charge_of(1e300, 30.0) == 0
  expect camera.charge_of(each(-22.0, -1e300), 1.0) is none
}

// A pixel is a quarter of a square arcsecond.
test "the sky's charge goes by a pixel's area, and is rounded once" {
  camera = parse(without_spikes)
  expect camera.sky_charge_of(20.0, 30.0) == 750
  expect [1.9, 2.0, 5.9, 6.0].map(seconds => camera.sky_charge_of(25.0, seconds)) == [0, 1, 1, 2]
  expect camera.sky_charge_of(F64.max_value(), 30.0) == 0
  expect camera.sky_charge_of(each(-24.0, -F64.max_value()), 1.0) is none
}

test "a sky's charge is found even if a pixel's area doesn't fit in a float" {
  (huge, tiny) =
    (parse(without_spikes.replace("0.5", "1e200")), parse(without_spikes.replace("0.5", "1e-200")))
  expect huge.sky_charge_of(1020.0, 30.0) == 3000 and huge.sky_charge_of(1e300, 30.0) == 0
  expect tiny.sky_charge_of(-980.0, 30.0) == 3000 and tiny.sky_charge_of(-1e300, 30.0) is none
}

test "east is at the left at 0 degrees, and at the top at 90" {
  camera = parse(without_spikes)
  offset = Offset { east: 10.125, north: 5.0 }
  expect camera.position_of(offset, degrees(0)) == Position { x: 238, y: 160 }
  expect camera.position_of(offset, degrees(90)) == Position { x: 480, y: 78 }
  expect camera.position_of(Offset { east: 1e12, north: 0.0 }, degrees(0)) is none
}

// Across a narrow field, the sky is too flat to tell one projection from another.
test "a star lands within a sixteenth of a pixel of its place, even in a wide field" (
  seed: u64,
  angle: Angle,
) {
  var rng = random.new(seed)
  camera = parse(without_spikes.replace("0.5", "{0.5 + 20.0 * rng.float()}"))
  axis = star_list.Direction { ra: 360.0 * rng.float(), dec: 180.0 * rng.float() - 90.0 }
  star = star_list.Direction {
    ra: (axis.ra + 320.0 + 80.0 * rng.float()) % 360.0,
    dec: (axis.dec + 60.0 * rng.float() - 30.0).clamp(-90.0, 90.0),
  }

  offset = star.offset_from(axis) else panic("it's in front of the telescope")
  position = camera.position_of(offset, angle) else panic("it's within 2^28 pixels")
  (right, down) = plain.landing(star, axis, angle.degrees(), camera.scale)
  expect (F64(position.x) / 8.0).is_near(50.0 + right, 1.0 / 16.0 + 1e-6)
  expect (F64(position.y) / 8.0).is_near(30.0 + down, 1.0 / 16.0 + 1e-6)
}

test "the spikes share their light equally, and the blur has the rest" {
  layers = with_spikes("").layers(Frozen.of(stamp.tent()), degrees(0), stamp.all_phases())
  expect layers.map(layer => F64(layer.to - layer.from) / F64(charge.whole)) == [0.125, 0.125, 0.75]
}
