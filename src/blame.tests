import ./angle { degrees }
import ./fields { each_field, no_spikes, rehearse, star }

fn blamed(stars: [Star]) -> Text? { rehearse(no_spikes, stars).blame([degrees(0)])[0]?.name }

test "the neighbor that reads most is blamed, and not the brightest or the nearest" {
  (target, near, bright) = (star(0, 0, 20.0), star(0, 1, 20.0), star(20, 0, 10.0))
  expect blamed([target, near, bright]) == "at 0 1"
  expect blamed([target, near, bright, star(0, 20, 12.5)]) == "at 0 20"
}

test "of neighbors that tie, the first in the list is blamed" {
  (target, north, south) = (star(0, 0, 20.0), star(0, 1, 20.0), star(0, -1, 20.0))
  expect blamed([target, north, south]) == "at 0 1"
  expect blamed([target, south, star(180_000, 0, 20.0), north]) == "at 0 -1"
}

// Alone, each spills one pixel up and down its column.
test "nobody is blamed if the neighbors only reach the circle together" {
  stars = [star(0, 0, 20.0), star(0, 4, 16.5), star(0, 5, 16.5), star(0, 6, 16.5)]
  expect rehearse(no_spikes, stars).read_angles([degrees(0)])[0]?.unwanted != 0
  expect blamed(stars) is none and blamed(stars[..1]) is none
}

test "any field's blame matches the plain one" (seed: u64, twin: u8) {
  var field = each_field(seed)
  field.stars.push(Star { ..field.stars[Int(twin) % field.stars.size], name: "twin" })
  rehearsal = field.rehearsal()
  if rehearsal.read_angles([field.angle])[0] is not none {
    expect rehearsal.blame([field.angle]) == [field.plain_blame()]
  }
}
