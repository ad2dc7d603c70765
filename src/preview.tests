import ./angle { degrees }
import ./fields { no_spikes, rehearse, sky_giving, star }

fn Picture.at(self, x: Int, y: Int) -> u8 { @pixels[y * @width + x] }

// The sensor is 101 by 61, so its picture starts at (0, 225), and the close-up at (109, 0).
fn drawn(target_east: Int, angle: Int) -> Picture {
  stars = [star(target_east, 0, 20.0), star(10, 20, 12.5)]
  draw(rehearse(no_spikes, stars).try_angle(degrees(angle)))
}

test "the overview shows the target in a ring, and full pixels in their own color" {
  picture = drawn(0, 0)
  expect picture.width == 101 + 8 + 512 and picture.height == 512
  expect picture.at(0, 224) == off_sensor and picture.at(0, 225) == 0
  expect picture.at(50, 255) == 169  // 252 × ln 101 / ln 1001
  expect picture.at(61, 255) == marker
  expect picture.at(40, 225) == full and picture.at(41, 225) == 0
}

test "the close-up has the target at its center, four times the size" {
  picture = drawn(0, 0)
  expect [255, 256, 259, 260].map(x => picture.at(109 + x, 256)) == [0, 169, 169, 0]
  expect [255, 256, 259, 260].map(y => picture.at(109 + 256, y)) == [0, 169, 169, 0]
  expect picture.at(109 + 266, 258) == marker
  expect picture.at(109 + 216, 200) == full
  expect picture.at(109 + 55, 256) == off_sensor and picture.at(109 + 56, 256) == 0
}

test "a target that's off the sensor has an empty close-up" {
  picture = drawn(each(500, -500, 180_000), each(0, 90))
  expect picture.at(109 + 256, 256) == off_sensor
}

test "the least charge is lighter than none, and only a full pixel looks full" {
  capacity = each(Charge(3), 1000, charge.max_charge)
  sky = each(0, capacity - 3)
  [shades] =
    shade_columns([[sky, sky + 1, capacity - 1, capacity]], capacity, sky) else panic("one column")
  expect shades[0] == 0 and 0 < shades[1] < shades[2] < full and shades[3] == full
}

// The target's pixel has 100 electrons, and its neighbor's has 631.
fn drawn_under(sky: F64?) -> Picture {
  stars = [star(0, 0, 20.0), star(20, 20, 18.0)]
  draw(rehearse(no_spikes, stars, sky: sky).try_angle(degrees(0)))
}

test "a sky that fills no pixel leaves the picture as it was" {
  expect drawn_under(sky_giving(each(1, 368))) == drawn_under(none)
}

test "a pixel that the sky helps to fill looks full, in both views" {
  picture = drawn_under(sky_giving(369))
  expect picture.at(30, 235) == full and picture.at(109 + 176, 176) == full
  expect picture.at(50, 255) == 169 and picture.at(109 + 256, 256) == 169
  expect picture.at(0, 225) == 0 and picture.at(109 + 56, 256) == 0

  flooded = drawn_under(sky_giving(each(1000, 1001)))
  expect flooded.at(0, 225) == full and flooded.at(109 + 56, 256) == full
}
