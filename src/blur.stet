// The blur profile: how bright a star is at each distance from its center.
import ./input { Mistake }
import ./stamp { StampSet }

// The stamps for this radius take about 400 MB.
const max_radius = 512.0

// The profile is sampled on a grid of this many points across each pixel.
const samples_per_side = 4

// The samples may add up to at most this many times as much for one star as for another.
const max_unevenness = 1.25

data Point { radius: F64, brightness: F64 }

// Reads lines of a radius in pixels and a relative brightness, and returns the profile's stamps.
pub fn parse(text: Str) -> StampSet {
  claim if succeeds { result.is_complete() }

  var points = read_points(text)
  peak = points.map(point => point.brightness).max() else 0.0
  if points.size < 2 or peak == 0.0 {
    fail Mistake { line: none, message: "a profile needs at least two radii, and some light" }
  }

  // With a peak of 1, no sum of brightnesses can overflow.
  for edit point in points { point.brightness /= peak }

  radius = points[points.size - 1].radius + 1.0
  stamps = StampSet.draw(
    radius,
    _ => (-radius, radius),
    (x, y) => pixel_light(points, x, y),
    stamp.all_phases(),
  ) catch _ {
    fail too_narrow()
  }

  // Each stamp is scaled to hold all of a star. So where the samples miss some of a narrow core,
  // its light would go to the wings.
  sums = stamps.brightnesses()
  least = sums.min() else panic("every phase was drawn")
  if sums.any(sum => sum > max_unevenness * least) { fail too_narrow() }
  stamps
}

fn too_narrow() -> Mistake {
  Mistake { line: none, message: "the profile is too narrow to sample" }
}

fn read_points(text: Str) -> List<Point> {
  var points = List<Point>()
  for line in input.lines(text) {
    [first, second] =
      line.text.words().list() else fail line.mistake("expected a radius and a brightness")
    radius = line.number_between("the radius", first, 0.0, max_radius)
    brightness = line.finite_number("the brightness", second)
    if brightness < 0.0 { fail line.mistake("the brightness can't be negative") }

    is_in_order = if points.last() is some(last) { last.radius < radius } else { radius == 0.0 }
    if not is_in_order {
      fail line.mistake("the radii have to start at 0 and increase")
    }

    points.push(Point { radius, brightness })
  }

  points
}

fn pixel_light(points: [Point], center_x: F64, center_y: F64) -> F64 {
  var light = 0.0
  for i in 0..samples_per_side {
    for j in 0..samples_per_side {
      x = center_x + sample_offset(i)
      y = center_y + sample_offset(j)
      light += brightness_at(points, (x * x + y * y).sqrt())
    }
  }

  light
}

fn sample_offset(index: Int) -> F64 { (F64(index) + 0.5) / F64(samples_per_side) - 0.5 }

// Follows a straight line from each point to the next. It's dark past the last.
fn brightness_at(points: [Point], radius: F64) -> F64 {
  next = points.partition_point(point => point.radius <= radius)
  outer = points.get(next) else return 0.0
  inner = points[next - 1]
  along = (radius - inner.radius) / (outer.radius - inner.radius)
  inner.brightness * (1.0 - along) + outer.brightness * along
}
