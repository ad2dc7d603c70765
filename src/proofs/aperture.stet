// Lemmas about the pixels that the circle doesn't touch.
part of aperture

proof fn within_square(circle: Aperture, x: Int, y: Int) {
  claim if circle.has_point(x, y) {
    (x - circle.center.x).abs() <= circle.radius and (y - circle.center.y).abs() <= circle.radius
  }
}

proof fn empty_beside(circle: Aperture, scene: Scene, left: Int, right: Int) {
  require every column in left..right {
    (middle_of(column) - circle.center.x).abs() > circle.radius
  }

  claim circle.charge_between(scene, left, right) == 0

  prove every column in left..right {
    circle.charge_in_column(column, scene.exposed_column(column)) == 0
  } by {
    prove every row in 0..scene.exposed_column(column).size {
      not circle.has_point(middle_of(column), middle_of(row))
    }
  }
}
