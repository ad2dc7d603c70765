import math
import ./blur
import ./fields { Field, draw_moonlit_field, each_field, no_spikes, rehearse, sky_giving, star }
import ./plain

// At 20 pixels, a step of 11.46° moves a star by just over the circle's diameter of 4.
test "a step is too coarse if it moves a neighbor by more than the circle's diameter" {
  rehearsal = rehearse(no_spikes, [star(0, 0, 20.0), star(0, 20, 12.5), star(180_000, 0, 0.0)])
  expect rehearsal.skipped_spill(1145) is none
  expect rehearsal.skipped_spill(each(1146, 36_000, Int.max_value()))
    == SkippedSpill { name: "at 0 20", step: 1145 }
}

fn skipped_name(neighbors: [Star], sky: F64? = none) -> Text? {
  rehearse(no_spikes, [star(0, 0, 20.0)] + neighbors, sky: sky).skipped_spill(9000)?.name
}

test "the farthest neighbor within the sensor's height is named, or the first of any that tie" {
  (near, north, south) = (star(0, 20, 5.0), star(0, 60, 12.5), star(0, -60, 10.0))
  expect skipped_name([near, north, south, star(62, 0, 5.0)]) == "at 0 60"
  expect skipped_name([south, north, near]) == "at 0 -60"
}

// The neighbor has 10,000 electrons, which is 500 for each pixel on the way to the target.
test "a neighbor's spill only counts if it could fill the room that the sky leaves" {
  expect skipped_name([star(0, 20, 15.0)], each(none, sky_giving(499))) is none
  expect skipped_name([star(0, 20, 15.0)], sky_giving(each(501, 1000, 5000))) == "at 0 20"
  expect skipped_name([star(0, 20, 40.0)], sky_giving(5000)) is none
}

// At 30,000 pixels, a hundredth of a degree is 5.2 pixels.
test "the finest step is advised if even that is too coarse" {
  tall = camera.parse("width 9\nheight 65536\ncapacity 10\nscale 3.6\nzero_point 25\n{no_spikes}")
  stars = [star(0, 0, 20.0), star(0, 27_640, 5.0)]
  observation = Observation {
    target: 0,
    axis: stars[0].direction,
    seconds: 1.0,
    radius: 16,
    sky_magnitude: none,
  }

  expect Rehearsal(tall, blur.parse("0 1\n2 0"), stars, observation).skipped_spill(each(1, 25))
    == SkippedSpill { name: "at 0 27640", step: 1 }
}

// The distance of each neighbor that the step is too coarse for, by README.md's rule.
fn Field.plain_too_coarse(self, step: Int) -> List<(Text, F64)> {
  (x, y) =
    plain.landing(@stars[@observation.target].direction, @observation.axis, 0.0, @camera.scale)
  room = max(Int(@camera.sensor.capacity) - @plain_sky(), 0)
  @stars.filter_map(listed => {
    (right, down) = plain.landing(listed.direction, @observation.axis, 0.0, @camera.scale)
    d = ((right - x).powi(2) + (down - y).powi(2)).sqrt()
    is_too_coarse = d <= F64(@camera.sensor.height)
      and F64(@plain_source(listed).charge) > d * F64(room)
      and d * F64(step) * math.pi / 18_000.0 > F64(@observation.radius) / 4.0
    if is_too_coarse { some((copy listed.name, d)) } else { none }
  })
}

// Returns whether the step is too coarse.
fn check_step(field: Field, step: Int) -> Bool {
  rehearsal = field.rehearsal()
  found = rehearsal.skipped_spill(step)
  expect found?.name == field.plain_too_coarse(step).min_by(((_, d)) => -d)?.0
  advised = found?.step else return false
  expect field.plain_too_coarse(advised).is_empty()
  expect not field.plain_too_coarse(advised + 1).is_empty()
  true
}

test "any field's advised step is the largest that's too coarse for no neighbor" (
  seed: u64,
  whole_degrees: u8,
) {
  _ = check_step(each_field(seed), 100 * Int(whole_degrees) + 1)
}

test "a step of 45° is too coarse for some of the drawn fields, and not for others" {
  expect Set.of(List.filled_by(20, seed => check_step(draw_moonlit_field(u64(seed)), 4500))).size
    == 2
}
