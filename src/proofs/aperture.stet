// Lemmas about which squares and pixels the circle has.
part of aperture

// Whether a column or a row of pixels comes within the radius of the center, along one axis.
spec fn is_near(pixel: Int, center: Int, radius: Int) -> Bool {
  center - radius < (pixel + 1) * steps_per_pixel and pixel * steps_per_pixel < center + radius
}

proof fn nearer_is_inside(circle: Aperture, x: Int, y: Int, far_x: Int, far_y: Int) {
  require half_steps(x, circle.center.x) <= half_steps(far_x, circle.center.x)
  require half_steps(y, circle.center.y) <= half_steps(far_y, circle.center.y)
  claim if circle.has_square(far_x, far_y) { circle.has_square(x, y) }
}

spec fn bound_squares(start: Int, center: Int, near: Int, far: Int) -> Bool {
  every square in start..start + 8 {
    half_steps(near, center) <= half_steps(square, center) <= half_steps(far, center)
  }
}

// A pixel is all in the circle if its farthest square is, and all out of it if its nearest is.
proof fn all_or_none(circle: Aperture, left: Int, top: Int, near: (Int, Int), far: (Int, Int)) {
  require bound_squares(left, circle.center.x, near.0, far.0)
  require bound_squares(top, circle.center.y, near.1, far.1)
  claim if circle.has_square(far.0, far.1) {
    circle.squares_within(left, left + 8, top, top + 8) == 64
  }

  claim if not circle.has_square(near.0, near.1) {
    circle.squares_within(left, left + 8, top, top + 8) == 0
  }

  prove every x in left..left + 8 {
    (if circle.has_square(far.0, far.1) { circle.squares_down(x, top, top + 8) == 8 })
      and (if not circle.has_square(near.0, near.1) { circle.squares_down(x, top, top + 8) == 0 })
  } by {
    prove every y in top..top + 8 {
      (if circle.has_square(far.0, far.1) { circle.has_square(x, y) })
        and (if circle.has_square(x, y) { circle.has_square(near.0, near.1) })
    } by {
      nearer_is_inside(circle, x, y, far.0, far.1)    // The farthest brings in all of them,
      nearer_is_inside(circle, near.0, near.1, x, y)  // and any of them brings in the nearest.
    }
  }
}

proof fn within_radius(circle: Aperture, x: Int, y: Int) {
  claim if circle.has_square(x, y) {
    -circle.radius <= x - circle.center.x < circle.radius
      and -circle.radius <= y - circle.center.y < circle.radius
  }
}

proof fn none_outside(circle: Aperture, left: Int, right: Int, top: Int, bottom: Int) {
  require right <= circle.center.x - circle.radius
    or left >= circle.center.x + circle.radius
    or bottom <= circle.center.y - circle.radius
    or top >= circle.center.y + circle.radius
  claim circle.squares_within(left, right, top, bottom) == 0

  prove every x in left..right { circle.squares_down(x, top, bottom) == 0 } by {
    prove every y in top..bottom { not circle.has_square(x, y) } by { within_radius(circle, x, y) }
  }
}

proof fn within_span(circle: Aperture, column: Int, row: Int) {
  claim if circle.squares_in(column, row) != 0 {
    is_near(column, circle.center.x, circle.radius) and is_near(row, circle.center.y, circle.radius)
  }

  if not (is_near(column, circle.center.x, circle.radius)
      and is_near(row, circle.center.y, circle.radius)) {
    none_outside(circle, 8 * column, 8 * column + 8, 8 * row, 8 * row + 8)
  }
}

proof fn empty_beside(circle: Aperture, scene: Scene, left: Int, right: Int) {
  require every column in left..right { not is_near(column, circle.center.x, circle.radius) }
  claim circle.parts_between(scene, left, right) == 0

  prove every column in left..right {
    circle.parts_in_column(column, scene.exposed_column(column), scene.sky) == 0
  } by {
    prove every row in 0..scene.exposed_column(column).size {
      circle.squares_in(column, row) == 0
    } by {
      within_span(circle, column, row)
    }
  }
}

proof fn none_full_beside(circle: Aperture, scene: Scene, left: Int, right: Int) {
  require every column in left..right { not is_near(column, circle.center.x, circle.radius) }
  claim not circle.is_full_between(scene, left, right)

  prove every column in left..right {
    every row in 0..scene.exposed_column(column).size { circle.squares_in(column, row) == 0 }
  } by {
    within_span(circle, column, row)
  }
}

// The rest show that even charge reads alike. The pixels' squares add up to the sensor's, which are
// those of the box around the circle, and that box has the same ones wherever it is.

proof fn stacked(circle: Aperture, left: Int, right: Int, top: Int, middle: Int, bottom: Int) {
  require left <= right, top <= middle <= bottom
  decreases right - left
  claim circle.squares_within(left, right, top, bottom)
    == circle.squares_within(left, right, top, middle)
      + circle.squares_within(left, right, middle, bottom)

  if left < right {
    stacked(circle, left, right - 1, top, middle, bottom)
    prove circle.squares_down(right - 1, top, bottom)
      == circle.squares_down(right - 1, top, middle)
        + circle.squares_down(right - 1, middle, bottom)
  }
}

proof fn even_rows(circle: Aperture, column: Int, pixels: [Int], level: Int, sky: Int) {
  require every row, pixel in pixels {
    if circle.squares_in(column, row) != 0 { pixel == level }
  }

  decreases pixels.size
  claim circle.parts_in_column(column, pixels, sky)
    == above_sky(level, sky) * circle.squares_within(8 * column, 8 * column + 8, 0, 8 * pixels.size)

  if pixels.size > 0 {
    last = pixels.size - 1
    even_rows(circle, column, pixels[..last], level, sky)
    stacked(circle, 8 * column, 8 * column + 8, 0, 8 * last, 8 * last + 8)
    prove circle.parts_in_column(column, pixels, sky)
      == circle.parts_in_column(column, pixels[..last], sky)
        + circle.squares_in(column, last) * above_sky(level, sky)
  } else {
    stacked(circle, 8 * column, 8 * column + 8, 0, 0, 0)
  }
}

proof fn even_columns(circle: Aperture, scene: Scene, level: Int, end: Int) {
  require circle.is_evenly_lit(scene, level), 0 <= end <= scene.sensor.width
  decreases end
  claim circle.parts_between(scene, 0, end)
    == above_sky(level, scene.sky) * circle.squares_within(0, 8 * end, 0, 8 * scene.sensor.height)

  if end > 0 {
    even_columns(circle, scene, level, end - 1)
    even_rows(circle, end - 1, scene.exposed_column(end - 1), level, scene.sky)
  }
}

// Two circles of one radius have the same squares at the same offsets from their centers.
proof fn moved_line(one: Aperture, other: Aperture, across: Int, end: Int) {
  require one.radius == other.radius, end >= -one.radius
  decreases end + one.radius
  claim one.squares_down(one.center.x + across, one.center.y - one.radius, one.center.y + end)
    == other.squares_down(
      other.center.x + across,
      other.center.y - one.radius,
      other.center.y + end,
    )

  if end > -one.radius {
    moved_line(one, other, across, end - 1)
    prove one.has_square(one.center.x + across, one.center.y + end - 1)
      == other.has_square(other.center.x + across, other.center.y + end - 1)
  }
}

// The circle's squares that are less than `end` steps to the right of its center.
spec fn Aperture.squares_up_to(self, end: Int) -> Int {
  @squares_within(@center.x - @radius, @center.x + end, @center.y - @radius, @center.y + @radius)
}

proof fn moved(one: Aperture, other: Aperture, end: Int) {
  require one.radius == other.radius, end >= -one.radius
  decreases end + one.radius
  claim one.squares_up_to(end) == other.squares_up_to(end)

  if end > -one.radius {
    moved(one, other, end - 1)
    moved_line(one, other, end - 1, one.radius)
  }
}

proof fn whole_area(circle: Aperture, width: Int, height: Int) {
  require circle.radius <= circle.center.x <= width - circle.radius
  require circle.radius <= circle.center.y <= height - circle.radius
  claim circle.squares_within(0, width, 0, height) == area_of(circle.radius)

  (left, right) = (circle.center.x - circle.radius, circle.center.x + circle.radius)
  (top, bottom) = (circle.center.y - circle.radius, circle.center.y + circle.radius)
  none_outside(circle, 0, left, 0, height)
  none_outside(circle, right, width, 0, height)
  stacked(circle, left, right, 0, top, height)
  stacked(circle, left, right, top, bottom, height)
  none_outside(circle, left, right, 0, top)
  none_outside(circle, left, right, bottom, height)
  moved(circle, Aperture { center: Position { x: 0, y: 0 }, radius: circle.radius }, circle.radius)
}

proof fn more_parts(circle: Aperture, column: Int, less: [Int], more: [Int], sky: Int) {
  require less.size == more.size, every row in 0..less.size { less[row] <= more[row] }
  claim circle.parts_in_column(column, less, sky) <= circle.parts_in_column(column, more, sky)

  prove every row in 0..less.size {
    circle.squares_in(column, row) * above_sky(less[row], sky)
      <= circle.squares_in(column, row) * above_sky(more[row], sky)
  }
}
