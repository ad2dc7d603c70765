// The star list, and where its stars are in relation to the telescope's axis.
import ./input { Line, Mistake }

const arcseconds_per_degree = 3600.0

// Right ascension and declination, in degrees.
pub data Direction { ra: F64, dec: F64 }

pub data Star { name: Text, direction: Direction, magnitude: F64 }

// A place on the plane that touches the sky at the telescope's axis, in arcseconds from the axis.
pub data Offset { east: F64, north: F64 }

// Reads lines of `name, ra, dec, magnitude`. The first line may be those very words.
pub fn parse_stars(text: Str) -> List<Star> {
  var stars = List<Star>()
  for index, line in input.lines(text) {
    if index == 0 and is_header(line) { continue }
    stars.push(parse_star(line))
  }

  stars
}

// The numbers of the lines that would be stars without their leading `#` signs.
pub fn commented_stars(text: Str) -> List<Int> {
  input.commented_out(text).filter_map(line => {
    _ = parse_star(line) catch _ { return none }
    line.number
  })
}

fn parse_star(line: Line) -> Star {
  [name, ra, dec, magnitude] =
    line.text.split(',').list() else fail line.mistake("expected name, ra, dec, magnitude")
  direction = read_direction(ra, dec)
    else fail line.mistake("ra has to be from 0 to 360, and dec from -90 to 90")

  Star { name: name.trim(), direction, magnitude: line.finite_number("the magnitude", magnitude) }
}

fn is_header(line: Line) -> Bool {
  line.text.replace(" ", "").lower_ascii() == "name,ra,dec,magnitude"
}

// Reads `RA,DEC`.
pub fn parse_direction(text: Str) -> Direction? {
  (ra, dec) = text.cut(',')
  read_direction(ra, try dec)
}

fn read_direction(ra_text: Str, dec_text: Str) -> Direction? {
  (ra, dec) = (try ra_text.trim().to_float(), try dec_text.trim().to_float())
  if 0.0 <= ra <= 360.0 and -90.0 <= dec <= 90.0 { Direction { ra, dec } } else { none }
}

// Returns the position in the list of the only star that has this name.
pub fn find_star(stars: [Star], name: Str) -> Int {
  claim if succeeds {
    every i in 0..stars.size { (stars[i].name == name) == (i == result) }
  }

  index = stars.find_where(star => star.name == name)
    else fail Mistake { line: none, message: "no star is named {name}" }
  if stars[index + 1..].any(star => star.name == name) {
    fail Mistake { line: none, message: "more than one star is named {name}" }
  }

  index
}

// The gnomonic projection. Returns none for the half of the sky that's behind the telescope.
pub fn Direction.offset_from(self, axis: Direction) -> Offset? {
  (ra, dec, axis_dec) = ((@ra - axis.ra).to_radians(), @dec.to_radians(), axis.dec.to_radians())
  ahead = axis_dec.sin() * dec.sin() + axis_dec.cos() * dec.cos() * ra.cos()
  if ahead <= 0.0 { return none }

  east = dec.cos() * ra.sin()
  north = axis_dec.cos() * dec.sin() - axis_dec.sin() * dec.cos() * ra.cos()
  Offset {
    east: (east / ahead).to_degrees() * arcseconds_per_degree,
    north: (north / ahead).to_degrees() * arcseconds_per_degree,
  }
}
