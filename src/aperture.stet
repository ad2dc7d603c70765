// The circle around the target in which charge is measured.
part proofs/aperture

import ./charge { Charge }
import ./sensor { Scene, Sensor, Strip, strip_edge }
import ./stamp { Position, steps_per_pixel }

// In steps. A circle with a radius of one pixel always has a pixel's center in it, and one that's
// larger than this fits on no sensor.
pub type Radius = Int where steps_per_pixel <= it <= steps_per_pixel * sensor.max_side / 2

pub fn radius_of(pixels: F64) -> Radius? { Radius.of(try stamp.nearest_step(pixels)) }

pub data Aperture { center: Position, radius: Radius }

// A pixel counts in full if its center is in the circle.
pub fn Aperture.covers(self, column: Int, row: Int) -> Bool {
  claim result == @has_point(middle_of(column), middle_of(row))

  x = column * steps_per_pixel + steps_per_pixel / 2 - @center.x
  y = row * steps_per_pixel + steps_per_pixel / 2 - @center.y
  x.abs() <= @radius and y.abs() <= @radius and x * x + y * y <= @radius * @radius
}

// Whether a point of the plane, in steps, is in the circle or on its edge.
spec fn Aperture.has_point(self, x: Int, y: Int) -> Bool {
  (x - @center.x) * (x - @center.x) + (y - @center.y) * (y - @center.y) <= @radius * @radius
}

spec fn middle_of(pixel: Int) -> Int { pixel * steps_per_pixel + steps_per_pixel / 2 }

spec fn is_over(sensor: Sensor, x: Int, y: Int) -> Bool {
  0 <= x <= sensor.width * steps_per_pixel and 0 <= y <= sensor.height * steps_per_pixel
}

pub fn Aperture.is_on(self, sensor: Sensor) -> Bool {
  // A circle is on the sensor if every point of it is, and only then.
  claim result == every x: Int {
    every y: Int {
      if @has_point(x, y) { is_over(sensor, x, y) }
    }
  }

  prove @has_point(@center.x - @radius, @center.y) and @has_point(@center.x + @radius, @center.y)
  prove @has_point(@center.x, @center.y - @radius) and @has_point(@center.x, @center.y + @radius)
  @radius <= @center.x <= sensor.width * steps_per_pixel - @radius
    and @radius <= @center.y <= sensor.height * steps_per_pixel - @radius
}

// An angle can't look clean because some of the target's pixels are past the edge.
pub proof fn no_pixel_is_cut_off(aperture: Aperture, sensor: Sensor, column: i32, row: i32) {
  require aperture.is_on(sensor), aperture.covers(column, row)
  claim 0 <= column < sensor.width and 0 <= row < sensor.height
}

// The charge in the pixels of one column whose centers are in the circle.
spec fn Aperture.charge_in_column(self, column: Int, pixels: [Int]) -> Int {
  range_list(0, pixels.size).sum(row => {
    if @has_point(middle_of(column), middle_of(row)) { pixels[row] } else { 0 }
  })
}

spec fn Aperture.charge_between(self, scene: Scene, left: Int, right: Int) -> Int {
  range_list(left, right).sum(column => @charge_in_column(column, scene.exposed_column(column)))
}

// The charge in the circle, if the whole sensor is exposed and every pixel is looked at.
pub spec fn Aperture.charge_in(self, scene: Scene) -> Int {
  @charge_between(scene, 0, scene.sensor.width)
}

// Exposes just the columns that the circle touches, and adds up the pixels in it.
pub fn Aperture.measure(self, scene: Scene) -> Charge {
  require @is_on(scene.sensor)
  claim result == @charge_in(scene)

  (left, right) = @span(@center.x)
  totals = scene.map_strips(left, right, strip => @measure_strip(strip))
  prove every at, total in totals {
    total == @charge_between(scene, strip_edge(left, right, at), strip_edge(left, right, at + 1))
  }

  prove every at in 0..totals.size + 1 {
    totals[..at].sum() == @charge_between(scene, left, strip_edge(left, right, at))
  }

  proof empty_beside(self, scene, 0, left)
  proof empty_beside(self, scene, right, scene.sensor.width)
  totals.sum()
}

fn Aperture.measure_strip(self, strip: Strip) -> Charge {
  claim every scene: Scene {
    if scene.has_strip(strip, strip.left, strip.left + strip.columns.size) {
      result == @charge_between(scene, strip.left, strip.left + strip.columns.size)
    }
  }

  var total: Charge = 0
  for at, pixels in strip.columns {
    invariant every scene: Scene {
      if scene.has_strip(strip, strip.left, strip.left + strip.columns.size) {
        total == @charge_between(scene, strip.left, strip.left + at)
      }
    }

    total += @measure_column(strip.left + at, pixels)
  }

  total
}

fn Aperture.measure_column(self, column: Int, pixels: [Charge]) -> Charge {
  require @radius <= @center.y <= pixels.size * steps_per_pixel - @radius
  claim result == @charge_in_column(column, pixels)

  (top, bottom) = @span(@center.y)
  prove every row in 0..pixels.size {
    if @has_point(middle_of(column), middle_of(row)) { top <= row < bottom }
  } by {
    within_square(self, middle_of(column), middle_of(row))
  }

  var total: Charge = 0
  for row in top..bottom {
    invariant total == @charge_in_column(column, pixels[..row])

    if @covers(column, row) { total += pixels[row] }
  }

  prove every row in bottom..pixels.size + 1 { @charge_in_column(column, pixels[..row]) == total }

  total
}

// The first pixel that the circle touches along one axis, and the one after the last.
fn Aperture.span(self, center: Int) -> (Int, Int) {
  ((center - @radius).floor_div(steps_per_pixel), (center + @radius).ceil_div(steps_per_pixel))
}
