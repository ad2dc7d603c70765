// Slow and obvious versions of the rules, for the tests to compare with. They call none of the code
// that they check. `deposited` takes the stamps and the dithers as given, and `blur_parts` doesn't.
import ./sensor { Layer, Sensor, Source }
import ./stamp { Position }
import ./star_list { Direction }

// Carries the excess away one unit at a time. Returns the column, and how many units were lost.
pub fn spilled(column: [Int], capacity: Int) -> (List<Int>, Int) {
  var pixels = column.map(pixel => min(pixel, capacity)), lost = 0
  for step in [1, -1] {
    for source, pixel in column {
      excess = max(pixel - capacity, 0)
      for _ in 0..if step == 1 { excess - excess / 2 } else { excess / 2 } {
        var row = source
        while pixels.get(row) == capacity { row += step }
        if 0 <= row < pixels.size { pixels[row] += 1 } else { lost += 1 }
      }
    }
  }

  (pixels, lost)
}

// Deposits each star on the whole sensor, a cell at a time, and doesn't spill. Returns the columns,
// and the charge that missed them.
pub fn deposited(sensor: Sensor, layers: [Layer], sources: [Source]) -> (List<List<Int>>, Int) {
  var columns = List.filled(sensor.width, List.filled(sensor.height, 0)), lost = 0
  for source in sources {
    for layer in layers {
      (all_layers, dither) = (Int(source.charge), source.dither(:among_layers))
      total = part_of(all_layers, layer.to, dither) - part_of(all_layers, layer.from, dither)
      var light = 0, given = 0
      for cell in stamp.cells_at(layer.stamps, source.position) {
        light += cell.light.ldexp(52).to_int() else panic("a fraction is finite")
        amount = part_of(total, light, source.dither(:among_pixels)) - given
        given += amount
        if 0 <= cell.column < sensor.width and 0 <= cell.row < sensor.height {
          columns[cell.column][cell.row] += amount
        } else {
          lost += amount
        }
      }
    }
  }

  (columns, lost)
}

// The same, and then adds the sky to each pixel and spills each column.
pub fn exposed(
  sensor: Sensor,
  layers: [Layer],
  sources: [Source],
  sky: Int = 0,
) -> (List<List<Int>>, Int) {
  (columns, missed) = deposited(sensor, layers, sources)
  results = columns.map(column => spilled(column.map(pixel => pixel + sky), Int(sensor.capacity)))
  (results.map(result => result.0), missed + results.sum(result => result.1))
}

// The part of a star's light that NOTES.md's rule for a blur gives each pixel, with no stamps and
// no rounding. The profile is a brightness at each whole radius, and is dark from the one after
// those.
pub fn blur_parts(profile: [F64], star: Position) -> Map<(Int, Int), F64> {
  var parts = Map<(Int, Int), F64>(), total = 0.0
  (middle_column, middle_row) = (Int(star.x).floor_div(8), Int(star.y).floor_div(8))
  for column in middle_column - profile.size..=middle_column + profile.size {
    for row in middle_row - profile.size..=middle_row + profile.size {
      var light = 0.0
      for point in 0..16 {
        (x, y) = (8 * column + 1 + 2 * (point % 4), 8 * row + 1 + 2 * (point / 4))
        radius = F64(x - star.x).hypot(F64(y - star.y)) / 8.0
        for at, brightness in profile {
          light += brightness * max(1.0 - (radius - F64(at)).abs(), 0.0)
        }
      }

      parts[(column, row)] = light
      total += light
    }
  }

  for _, edit part in parts { part /= total }
  parts
}

// How many of a pixel's 8 by 8 squares have their centers in the circle. The radius is in eighths
// of a pixel.
pub fn squares_in_circle(column: Int, row: Int, center: Position, radius: Int) -> Int {
  var count = 0
  for square in 0..64 {
    across = F64(8 * column + square % 8 - center.x) + 0.5
    down = F64(8 * row + square / 8 - center.y) + 0.5
    if across * across + down * down <= F64(radius * radius) { count += 1 }
  }

  count
}

// Looks at every square of every pixel of the sensor, for the charge that's above the sky.
pub fn in_circle(columns: [List<Int>], center: Position, radius: Int, sky: Int) -> Int {
  var sixty_fourths: i128 = 0
  for x, column in columns {
    for y, pixel in column {
      sixty_fourths += i128(pixel - min(pixel, sky)) * squares_in_circle(x, y, center, radius)
    }
  }

  Int(sixty_fourths / 64) + if sixty_fourths % 64 >= 32 { 1 } else { 0 }
}

// Whether a pixel that's at capacity has any of its squares in the circle.
pub fn is_saturated(columns: [List<Int>], capacity: Int, center: Position, radius: Int) -> Bool {
  for x, column in columns {
    for y, pixel in column {
      if pixel == capacity and squares_in_circle(x, y, center, radius) > 0 { return true }
    }
  }

  false
}

// Where a star lands, in pixels from the sensor's middle, to the right and down. This goes by its
// distance and bearing from the axis, where the program goes by its offsets east and north.
pub fn landing(star: Direction, axis: Direction, degrees: F64, scale: F64) -> (F64, F64) {
  (dec, axis_dec, ra) =
    (star.dec.to_radians(), axis.dec.to_radians(), (star.ra - axis.ra).to_radians())
  haversine =
    ((dec - axis_dec) / 2.0).sin().powi(2) + dec.cos() * axis_dec.cos() * (ra / 2.0).sin().powi(2)
  pixels = (2.0 * haversine.sqrt().asin()).tan().to_degrees() * 3600.0 / scale
  northward = (dec - axis_dec).sin() + 2.0 * axis_dec.sin() * dec.cos() * (ra / 2.0).sin().powi(2)
  from_top = (dec.cos() * ra.sin()).atan2(northward) - degrees.to_radians()
  (-pixels * from_top.sin(), -pixels * from_top.cos())
}

fn part_of(charge: Int, fraction: i128, dither: u64) -> Int {
  Int((i128(charge) * fraction + dither) >> 52)
}

// A swept angle. `turned` is in hundredths of a degree, and goes on growing past a whole turn.
pub data Swept { turned: Int, order: Int, state: Text, unwanted: Int }

// Groups the angles by their states, and then moves the first group to the end of the last if
// they're one.
pub fn stretches(swept: [Swept], goes_round: Bool) -> List<List<Swept>> {
  var groups = swept.chunks_by(one => one.state).map(group => copy group)
  if goes_round and groups.size > 1 and swept[0].state == swept[swept.size - 1].state {
    moved = groups.remove(0).map(one => Swept { ..one, turned: one.turned + 36_000 })
    groups[groups.size - 1].append(moved)
  }

  groups
}

pub fn worst_of(stretch: [Swept]) -> Swept {
  most = stretch.map(one => one.unwanted).max()
  stretch.first_where(one => one.unwanted == most) else panic("a stretch has an angle")
}

// Ranks all the clear angles. Returns the first and its room, both in hundredths of a degree.
pub fn safest(swept: [Swept], goes_round: Bool) -> (Int, Int)? {
  is_clear_circle = goes_round and swept.all(one => one.state == "clear")
  var ranked = List<(Int, Swept)>()
  for stretch in stretches(swept, goes_round) {
    (from, to) = (stretch[0].turned, stretch[stretch.size - 1].turned)
    for one in stretch.filter(each_one => each_one.state == "clear") {
      ranked.push(
        (if is_clear_circle { 18_000 } else { min(one.turned - from, to - one.turned) }, one)
      )
    }
  }

  ranked.sort_by(((room, one)) => (-room, one.unwanted, one.order))
  ranked.first().map(((room, one)) => (one.turned.floor_mod(36_000), room))
}
