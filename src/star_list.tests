test "a star list may have a header, comments and names with spaces" {
  expect parse_stars("Name, RA, Dec, Magnitude\n# a comment\nHD 1 , 10.5,-20, -1.5\n")
    == [Star { name: "HD 1", direction: Direction { ra: 10.5, dec: -20.0 }, magnitude: -1.5 }]
}

test "a bad star is refused, with its line" {
  bad = each("b,1,2", "b,1,2,3,4", "b,361,2,3", "b,1,-91,3", "b,1,2,", "name,ra,dec,magnitude")
  expect parse_stars("a,1,2,3\n{bad}") fails Mistake { line: 2, .. }
}

test "a name has to pick out one star" {
  stars = parse_stars("a,0,0,0\nb,0,0,0\na,1,1,1")
  expect find_star(stars, "b") == 1
  expect find_star(stars, each("a", "c")) fails Mistake { .. }
}

fn is_at(star: (F64, F64), axis: (F64, F64), east: F64, north: F64) -> Bool {
  offset = Direction { ra: star.0, dec: star.1 }.offset_from(Direction { ra: axis.0, dec: axis.1 })
  offset is some(found) and found.east.is_near(east, 0.01) and found.north.is_near(north, 0.01)
}

test "a degree of right ascension is shorter away from the equator" {
  expect is_at((10.01, 0.01), (10.0, 0.0), 36.0, 36.0)
  expect is_at((10.01, -60.0), (10.0, -60.0), 18.0, 0.0)
}

test "a field may cross zero hours, or a pole" {
  expect is_at((359.995, 0.0), (0.005, 0.0), -36.0, 0.0)
  expect is_at((180.0, 89.99), (0.0, 89.99), 0.0, 72.0)
}

test "a star that's opposite the axis isn't mirrored onto the sensor" {
  expect Direction { ra: 190.0, dec: -20.0 }.offset_from(Direction { ra: 10.0, dec: 20.0 }) is none
}
