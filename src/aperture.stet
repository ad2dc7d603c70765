// The circle around the target in which charge is measured.
//
// A pixel is divided into squares that are a step on a side, and counts for each square whose
// center is in the circle. The circle only moves by whole steps, so it always has the same number
// of them.
part proofs/aperture

import ./charge { Charge }
import ./sensor { Scene, Sensor, Strip, above_sky, strip_edge }
import ./stamp { Position, steps_per_pixel }

const squares_per_pixel = steps_per_pixel * steps_per_pixel

// Charge in sixty-fourths of an electron. The largest exposure has 2^68 of them.
type Parts = i128

// In steps. The least is one pixel, and a circle that's larger than the most fits on no sensor.
pub type Radius = Int where steps_per_pixel <= it <= steps_per_pixel * sensor.max_side / 2

pub fn radius_of(pixels: F64) -> Radius? { Radius.of(try stamp.nearest_step(pixels)) }

pub data Aperture { center: Position, radius: Radius }

// How many of a pixel's squares have their centers in the circle.
inline fn Aperture.count_squares(self, column: Int, row: Int) -> Int {
  claim result == @squares_in(column, row)

  (left, top) = (column * steps_per_pixel, row * steps_per_pixel)
  (right, bottom) = (left + steps_per_pixel, top + steps_per_pixel)

  // Only a pixel on the circle's edge needs each of its squares looked at.
  (near_x, far_x) = nearest_and_farthest(left, right, @center.x)
  (near_y, far_y) = nearest_and_farthest(top, bottom, @center.y)
  proof all_or_none(self, left, top, (near_x, near_y), (far_x, far_y))
  if @covers(far_x, far_y) { return squares_per_pixel }
  if not @covers(near_x, near_y) { return 0 }

  var count = 0
  for x in left..right {
    invariant count == @squares_within(left, x, top, bottom)

    for y in top..bottom {
      invariant count == @squares_within(left, x, top, bottom) + @squares_down(x, top, y)

      if @covers(x, y) { count += 1 }
    }
  }

  count
}

// Of the squares from `start` up to `end` along one axis, the nearest to the center and the
// farthest.
fn nearest_and_farthest(start: Int, end: Int, center: Int) -> (Int, Int) {
  (center.clamp(start, end - 1), if center - start > end - center { start } else { end - 1 })
}

// A square is named by its top left corner, and its center is half a step further each way.
inline fn Aperture.covers(self, x: Int, y: Int) -> Bool {
  claim result == @has_square(x, y)

  (across, down) = (x - @center.x, y - @center.y)

  // Adding the halves adds half to this sum of whole numbers, so the center is never on the edge.
  across * (across + 1) + down * (down + 1) < @radius * @radius
}

// Whether a point of the plane, in steps, is in the circle or on its edge.
spec fn Aperture.has_point(self, x: Int, y: Int) -> Bool {
  (x - @center.x) * (x - @center.x) + (y - @center.y) * (y - @center.y) <= @radius * @radius
}

// How far a square's center is from the circle's along one axis, in half steps.
spec fn half_steps(square: Int, center: Int) -> Int { (2 * (square - center) + 1).abs() }

// Whether the circle has the center of the square whose top left corner is that point.
spec fn Aperture.has_square(self, x: Int, y: Int) -> Bool {
  opaque
  (across, down) = (half_steps(x, @center.x), half_steps(y, @center.y))
  across * across + down * down <= 4 * @radius * @radius
}

// How many squares the circle has in a line of them, in a rectangle, and in a pixel.
spec fn Aperture.squares_down(self, x: Int, top: Int, bottom: Int) -> Int {
  range_list(top, bottom).count(y => @has_square(x, y))
}

spec fn Aperture.squares_within(self, left: Int, right: Int, top: Int, bottom: Int) -> Int {
  range_list(left, right).sum(x => @squares_down(x, top, bottom))
}

spec fn Aperture.squares_in(self, column: Int, row: Int) -> Int {
  @squares_within(8 * column, 8 * column + 8, 8 * row, 8 * row + 8)
}

spec fn is_over(sensor: Sensor, x: Int, y: Int) -> Bool {
  0 <= x <= sensor.width * steps_per_pixel and 0 <= y <= sensor.height * steps_per_pixel
}

pub fn Aperture.is_on(self, sensor: Sensor) -> Bool {
  // A circle is on the sensor if every point of it is, and only then.
  claim result == every x: Int {
    every y: Int {
      if @has_point(x, y) { is_over(sensor, x, y) }
    }
  }

  prove @has_point(@center.x - @radius, @center.y) and @has_point(@center.x + @radius, @center.y)
  prove @has_point(@center.x, @center.y - @radius) and @has_point(@center.x, @center.y + @radius)
  @radius <= @center.x <= sensor.width * steps_per_pixel - @radius
    and @radius <= @center.y <= sensor.height * steps_per_pixel - @radius
}

// An angle can't look clean because some of the target's pixels are past the edge.
pub proof fn no_pixel_is_cut_off(aperture: Aperture, sensor: Sensor, column: i32, row: i32) {
  require aperture.is_on(sensor), aperture.squares_in(column, row) > 0
  claim 0 <= column < sensor.width and 0 <= row < sensor.height

  within_span(aperture, column, row)
}

// Each pixel of one column gives a part for each of its electrons above the sky and each square in
// the circle.
spec fn Aperture.parts_in_column(self, column: Int, pixels: [Int], sky: Int) -> Int {
  range_list(0, pixels.size).sum(row => @squares_in(column, row) * above_sky(pixels[row], sky))
}

spec fn Aperture.parts_between(self, scene: Scene, left: Int, right: Int) -> Int {
  range_list(left, right)
    .sum(column => @parts_in_column(column, scene.exposed_column(column), scene.sky))
}

// The charge above the sky in the circle, if the whole sensor is exposed and every pixel is looked
// at. It's rounded to the nearest electron, and a half goes up.
pub spec fn Aperture.charge_in(self, scene: Scene) -> Int {
  (@parts_between(scene, 0, scene.sensor.width) + 32) / 64
}

// The squares in a circle of this radius. It doesn't depend on where the circle is.
spec fn area_of(radius: Radius) -> Int {
  circle = Aperture { center: Position { x: 0, y: 0 }, radius }
  circle.squares_within(-radius, radius, -radius, radius)
}

// Each pixel that counts toward the circle ends with this much charge.
spec fn Aperture.is_evenly_lit(self, scene: Scene, level: Int) -> Bool {
  every column in 0..scene.sensor.width {
    every row, pixel in scene.exposed_column(column) {
      if @squares_in(column, row) != 0 { pixel == level }
    }
  }
}

// An angle can't look clean by measuring less: the reading of even charge depends only on the
// radius.
pub proof fn even_charge_reads_alike(circle: Aperture, scene: Scene, level: Int) {
  require circle.is_on(scene.sensor), circle.is_evenly_lit(scene, level)
  claim circle.charge_in(scene) == (above_sky(level, scene.sky) * area_of(circle.radius) + 32) / 64

  even_columns(circle, scene, level, scene.sensor.width)
  whole_area(circle, 8 * scene.sensor.width, 8 * scene.sensor.height)
}

// No star reads more alone than a group that it's in, even with their spill.
pub proof fn group_reads_more(circle: Aperture, alone: Scene, group: Scene) {
  require alone.is_one_star_of(group)
  claim circle.charge_in(alone) <= circle.charge_in(group)

  prove every column in 0..group.sensor.width {
    circle.parts_in_column(column, alone.exposed_column(column), group.sky)
      <= circle.parts_in_column(column, group.exposed_column(column), group.sky)
  } by {
    sensor.group_fills_more(alone, group, column)
    more_parts(
      circle,
      column,
      alone.exposed_column(column),
      group.exposed_column(column),
      group.sky,
    )
  }
}

// The sky's own light is never read. With no stars, the circle reads 0 under any sky.
pub proof fn empty_sky_reads_nothing(circle: Aperture, scene: Scene) {
  require scene.sources.is_empty()
  claim circle.charge_in(scene) == 0

  prove every column in 0..scene.sensor.width {
    circle.parts_in_column(column, scene.exposed_column(column), scene.sky) == 0
  } by {
    sensor.none_above_empty_sky(scene, column)
  }
}

// With stars, it reads what they would under a black sky, if each pixel held that much less.
pub proof fn sky_only_takes_room(circle: Aperture, scene: Scene, dark: Scene) {
  require scene.has_stars_of(dark),
    dark.sensor.capacity == max(scene.sensor.capacity - scene.sky, 0)
  claim circle.charge_in(scene) == circle.charge_in(dark)

  prove every column in 0..scene.sensor.width {
    circle.parts_in_column(column, scene.exposed_column(column), scene.sky)
      == circle.parts_in_column(column, dark.exposed_column(column), 0)
  } by {
    sensor.sky_takes_room(scene, dark, column)
  }
}

// If no pixel is overfull, the sky doesn't change the reading at all.
pub proof fn sky_that_fits_reads_alike(circle: Aperture, scene: Scene, dark: Scene) {
  require scene.has_stars_of(dark), dark.sensor == scene.sensor
  require every column in 0..scene.sensor.width { scene.has_room_in(column) }
  claim circle.charge_in(scene) == circle.charge_in(dark)

  prove every column in 0..scene.sensor.width {
    circle.parts_in_column(column, scene.exposed_column(column), scene.sky)
      == circle.parts_in_column(column, dark.exposed_column(column), 0)
  } by {
    sensor.sky_adds_evenly(scene, dark, column)
  }
}

// Exposes just the columns that the circle touches, and adds up the parts of their pixels in it.
pub fn Aperture.measure(self, scene: Scene) -> Charge {
  require @is_on(scene.sensor)
  claim result == @charge_in(scene)

  (left, right) = @span(@center.x)
  totals = scene.map_strips(left, right, strip => @measure_strip(strip, scene.sky))
  prove every at, total in totals {
    total == @parts_between(scene, strip_edge(left, right, at), strip_edge(left, right, at + 1))
  }

  prove every at in 0..totals.size + 1 {
    totals[..at].sum() == @parts_between(scene, left, strip_edge(left, right, at))
  }

  proof empty_beside(self, scene, 0, left)
  proof empty_beside(self, scene, right, scene.sensor.width)
  Charge((totals.sum() + squares_per_pixel / 2) / squares_per_pixel)
}

fn Aperture.measure_strip(self, strip: Strip, sky: Charge) -> Parts {
  claim every scene: Scene {
    if scene.sky == sky and scene.has_strip(strip, strip.left, strip.left + strip.columns.size) {
      result == @parts_between(scene, strip.left, strip.left + strip.columns.size)
    }
  }

  var total: Parts = 0
  for at, pixels in strip.columns {
    invariant every scene: Scene {
      if scene.sky == sky and scene.has_strip(strip, strip.left, strip.left + strip.columns.size) {
        total == @parts_between(scene, strip.left, strip.left + at)
      }
    }

    total += @measure_column(strip.left + at, pixels, sky)
  }

  total
}

fn Aperture.measure_column(self, column: Int, pixels: [Charge], sky: Charge) -> Parts {
  require @radius <= @center.y <= pixels.size * steps_per_pixel - @radius
  claim result == @parts_in_column(column, pixels, sky)

  (top, bottom) = @span(@center.y)
  prove every row in 0..pixels.size {
    if @squares_in(column, row) != 0 { top <= row < bottom }
  } by {
    within_span(self, column, row)
  }

  var total: Parts = 0
  for row in top..bottom {
    invariant total == @parts_in_column(column, pixels[..row], sky)

    // Most of a large circle usually has nothing above the sky.
    if pixels[row] > sky {
      total += Parts(@count_squares(column, row)) * (pixels[row] - sky)
    }
  }

  prove every row in bottom..pixels.size + 1 {
    @parts_in_column(column, pixels[..row], sky) == total
  }

  total
}

// Whether one column has a pixel that's at capacity and counts toward the circle, even in part.
spec fn Aperture.is_full_in_column(self, column: Int, pixels: [Int], capacity: Int) -> Bool {
  any row, pixel in pixels { pixel == capacity and @squares_in(column, row) > 0 }
}

spec fn Aperture.is_full_between(self, scene: Scene, left: Int, right: Int) -> Bool {
  any column in left..right {
    @is_full_in_column(column, scene.exposed_column(column), scene.sensor.capacity)
  }
}

// Whether the circle has such a pixel, if the whole sensor is exposed and every pixel is looked at.
pub spec fn Aperture.has_full_pixel(self, scene: Scene) -> Bool {
  @is_full_between(scene, 0, scene.sensor.width)
}

// Exposes just the columns that the circle touches, and looks for a full pixel in it.
pub fn Aperture.is_saturated(self, scene: Scene) -> Bool {
  require @is_on(scene.sensor)
  claim result == @has_full_pixel(scene)

  (left, right) = @span(@center.x)
  found = scene.map_strips(left, right, strip => @saturates_strip(strip, scene.sensor.capacity))
  prove every at, is_full in found {
    is_full == @is_full_between(scene, strip_edge(left, right, at), strip_edge(left, right, at + 1))
  }

  prove every at in 0..found.size + 1 {
    found[..at].has(true) == @is_full_between(scene, left, strip_edge(left, right, at))
  }

  proof none_full_beside(self, scene, 0, left)  // No column to the left of the circle counts,
  proof none_full_beside(self, scene, right, scene.sensor.width)  // and nor does one to its right.
  found.has(true)
}

fn Aperture.saturates_strip(self, strip: Strip, capacity: Charge) -> Bool {
  claim result
    == any at, pixels in strip.columns { @is_full_in_column(strip.left + at, pixels, capacity) }

  for at, pixels in strip.columns {
    if @saturates_column(strip.left + at, pixels, capacity) { return true }
  }

  false
}

fn Aperture.saturates_column(self, column: Int, pixels: [Charge], capacity: Charge) -> Bool {
  require @radius <= @center.y <= pixels.size * steps_per_pixel - @radius
  claim result == @is_full_in_column(column, pixels, capacity)

  (top, bottom) = @span(@center.y)
  prove every row in 0..pixels.size {
    if @squares_in(column, row) != 0 { top <= row < bottom }
  } by {
    within_span(self, column, row)
  }

  for row in top..bottom {
    if pixels[row] == capacity and @count_squares(column, row) > 0 { return true }
  }

  false
}

// The first pixel that the circle touches along one axis, and the one after the last.
fn Aperture.span(self, center: Int) -> (Int, Int) {
  ((center - @radius).floor_div(steps_per_pixel), (center + @radius).ceil_div(steps_per_pixel))
}
