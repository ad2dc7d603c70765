// Lemmas about which squares and pixels the circle has.
part of aperture

// Whether a column or a row of pixels comes within the radius of the center, along one axis.
spec fn is_near(pixel: Int, center: Int, radius: Int) -> Bool {
  center - radius < (pixel + 1) * steps_per_pixel and pixel * steps_per_pixel < center + radius
}

proof fn nearer_is_inside(circle: Aperture, x: Int, y: Int, far_x: Int, far_y: Int) {
  require half_steps(x, circle.center.x) <= half_steps(far_x, circle.center.x)
  require half_steps(y, circle.center.y) <= half_steps(far_y, circle.center.y)
  claim if circle.has_square(far_x, far_y) { circle.has_square(x, y) } by {
    unfold circle.has_square(x, y)
    unfold circle.has_square(far_x, far_y)
  }
}

spec fn bound_squares(start: Int, center: Int, near: Int, far: Int) -> Bool {
  every square in start..start + 8 {
    half_steps(near, center) <= half_steps(square, center) <= half_steps(far, center)
  }
}

proof fn all_or_none(circle: Aperture, left: Int, top: Int, near: (Int, Int), far: (Int, Int)) {
  require bound_squares(left, circle.center.x, near.0, far.0)
  require bound_squares(top, circle.center.y, near.1, far.1)
  claim if circle.has_square(far.0, far.1) {
    circle.squares_within(left, left + 8, top, top + 8) == 64
  }

  claim if not circle.has_square(near.0, near.1) {
    circle.squares_within(left, left + 8, top, top + 8) == 0
  }

  prove every x in left..left + 8 {
    (if circle.has_square(far.0, far.1) { circle.squares_down(x, top, top + 8) == 8 })
      and (if not circle.has_square(near.0, near.1) { circle.squares_down(x, top, top + 8) == 0 })
  } by {
    prove every y in top..top + 8 {
      (if circle.has_square(far.0, far.1) { circle.has_square(x, y) })
        and (if circle.has_square(x, y) { circle.has_square(near.0, near.1) })
    } by {
      nearer_is_inside(circle, x, y, far.0, far.1)
      nearer_is_inside(circle, near.0, near.1, x, y)
    }
  }
}

proof fn within_radius(circle: Aperture, x: Int, y: Int) {
  claim if circle.has_square(x, y) {
    -circle.radius <= x - circle.center.x < circle.radius
      and -circle.radius <= y - circle.center.y < circle.radius
  } by {
    unfold circle.has_square(x, y)
  }
}

proof fn none_outside(circle: Aperture, left: Int, right: Int, top: Int, bottom: Int) {
  require right <= circle.center.x - circle.radius
    or left >= circle.center.x + circle.radius
    or bottom <= circle.center.y - circle.radius
    or top >= circle.center.y + circle.radius
  claim circle.squares_within(left, right, top, bottom) == 0

  prove every x in left..right { circle.squares_down(x, top, bottom) == 0 } by {
    prove every y in top..bottom { not circle.has_square(x, y) } by { within_radius(circle, x, y) }
  }
}

proof fn within_span(circle: Aperture, column: Int, row: Int) {
  claim if circle.squares_in(column, row) != 0 {
    is_near(column, circle.center.x, circle.radius) and is_near(row, circle.center.y, circle.radius)
  }

  if not (is_near(column, circle.center.x, circle.radius)
      and is_near(row, circle.center.y, circle.radius)) {
    none_outside(circle, 8 * column, 8 * column + 8, 8 * row, 8 * row + 8)
  }
}

proof fn empty_beside(circle: Aperture, scene: Scene, left: Int, right: Int) {
  require every column in left..right { not is_near(column, circle.center.x, circle.radius) }
  claim circle.parts_between(scene, left, right) == 0

  prove every column in left..right {
    circle.parts_in_column(column, scene.exposed_column(column)) == 0
  } by {
    prove every row in 0..scene.exposed_column(column).size {
      circle.squares_in(column, row) == 0
    } by {
      within_span(circle, column, row)
    }
  }
}
