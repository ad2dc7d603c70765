import ./angle { degrees }
import ./fields { each_field, no_spikes, rehearse, sky_giving, star }

// The name of the neighbor that reads most alone, and what it reads.
fn Rehearsal.named_suspect(self, angle: Angle) -> (Text, Int)? {
  @prime_suspect(angle).map(suspect => (copy @neighbor_names[suspect.index], Int(suspect.amount)))
}

// Any neighbor that reads something gives a tenth of 0, so this is the one that reads most.
fn blamed(stars: [Star]) -> Text? { rehearse(no_spikes, stars).blame(degrees(0), unwanted: 0) }

test "the neighbor that reads most is blamed, and not the brightest or the nearest" {
  (target, near, bright) = (star(0, 0, 20.0), star(0, 1, 20.0), star(20, 0, 10.0))
  expect blamed([target, near, bright]) == "at 0 1"
  expect blamed([target, near, bright, star(0, 20, 12.5)]) == "at 0 20"
}

test "of neighbors that tie, the first in the list is blamed" {
  (target, north, south) = (star(0, 0, 20.0), star(0, 1, 20.0), star(0, -1, 20.0))
  expect blamed([target, north, south]) == "at 0 1"
  expect blamed([target, south, star(180_000, 0, 20.0), north]) == "at 0 -1"
}

// Alone, each spills one pixel up and down its column.
test "nobody is blamed if the neighbors only reach the circle together" {
  stars = [star(0, 0, 20.0), star(0, 4, 16.5), star(0, 5, 16.5), star(0, 6, 16.5)]
  expect rehearse(no_spikes, stars).read_angles([degrees(0)])[0]?.unwanted != 0
  expect blamed(stars) is none and blamed(stars[..1]) is none
}

test "a tenth of the unwanted charge is compared exactly, however large" {
  expect Suspect { index: 0, amount: 7 }.gives_a_tenth_of(each(7, 70))
  expect not Suspect { index: 0, amount: 7 }.gives_a_tenth_of(71)
  expect not Suspect { index: 0, amount: 1 << 58 }.gives_a_tenth_of((10 << 58) + 1)
  expect Suspect { index: 0, amount: 1 << 62 }.gives_a_tenth_of(1 << 62)
}

// The neighbor reads 1,875 under this sky, as trial.tests works out.
test "a spill that the sky lengthens is blamed, if it's a tenth of the unwanted charge" {
  moonlit = rehearse(no_spikes, [star(0, 0, 20.0), star(0, 8, 15.0)], sky: sky_giving(500))
  expect moonlit.named_suspect(degrees(0)) == ("at 0 8", 1875)
  expect moonlit.blame(degrees(0), each(1875, 18_750)) == "at 0 8"
  expect moonlit.blame(degrees(0), 18_751) is none
}

test "any field's blame matches the plain one" (seed: u64, twin: u8) {
  var field = each_field(seed)
  field.stars.push(Star { ..field.stars[Int(twin) % field.stars.size], name: "twin" })
  rehearsal = field.rehearsal()
  if rehearsal.read_angles([field.angle])[0] is not none {
    expect rehearsal.named_suspect(field.angle) == field.plain_suspect()
  }
}
