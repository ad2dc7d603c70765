import ./blur

// A pixel is 3.6 arcseconds, or a thousandth of a degree. A star of magnitude 20 gives 100
// electrons.
const plain_camera = "width 101\nheight 61\ncapacity 1000\nscale 3.6\nzero_point 25\n"
pub const no_spikes = "supports none"
const one_spike = "supports 0\nspike_light 0.5\nspike_length 90\nspike_width 1\nspike_falloff 50"

pub fn star(east: Int, north: Int, magnitude: F64) -> Star {
  direction = Direction { ra: 10.0 + F64(east) / 1000.0, dec: F64(north) / 1000.0 }
  Star { name: "at {east} {north}", direction, magnitude }
}

// The first star is the target.
pub fn rehearse(spikes: Str, stars: [Star]) -> Rehearsal {
  request = Request { target: 0, axis: Direction { ra: 10.0, dec: 0.0 }, seconds: 1.0, radius: 16 }
  Rehearsal(camera.parse(plain_camera + spikes), blur.parse("0 1\n0.5 0"), stars, request)
}

pub fn degrees(n: Int) -> Angle { Angle { hundredths: 100 * n } }

test "a target's own charge isn't unwanted, even when it spills" {
  expect rehearse(no_spikes, [star(0, 0, 20.0)]).try_angle(degrees(0)).trial.reading
    == Reading { signal: 100, unwanted: 0 }
  expect rehearse(no_spikes, [star(0, 0, 15.0)]).try_angle(degrees(0)).trial.reading
    == Reading { signal: 5000, unwanted: 0 }
}

test "a saturated target doesn't hide a neighbor" {
  expect rehearse(no_spikes, [star(0, 0, 15.0), star(0, 1, 20.0)])
      .try_angle(degrees(0)).trial.reading
    == Reading { signal: 5000, unwanted: 100 }
}

test "a neighbor's spill covers the target until the camera turns" {
  rehearsal = rehearse(no_spikes, [star(0, 0, 20.0), star(0, 20, 12.5)])
  expect rehearsal.try_angle(degrees(0)).trial == Trial {
    angle: degrees(0),
    reading: Reading { signal: 100, unwanted: 5000 },
    on_sensor: 60_600,
    lost: 39_500,
    peak: 1000,
  }

  expect rehearsal.try_angle(degrees(90)).trial.reading == Reading { signal: 100, unwanted: 0 }
}

test "a spike counts even if its star is off the sensor" {
  rehearsal = rehearse(one_spike, [star(0, 0, 20.0), star(70, 0, 15.0)])

  // Five pixels, each with 5,000 × (1 - (70/90)²) / (1 + (70/50)²) of 83.6 parts.
  expect rehearsal.try_angle(degrees(0)).trial.reading?.unwanted == 40
  expect rehearsal.try_angle(degrees(20)).trial.reading?.unwanted == 0
}

test "a target has no reading at an angle that takes it off the sensor" {
  rehearsal = rehearse(no_spikes, [star(40, 0, 20.0)])
  expect rehearsal.try_angle(degrees(0)).trial.reading is not none
  expect rehearsal.try_angle(degrees(90)).trial.reading is none
}

test "stars behind the telescope, or nearly, are lost" {
  far = [star(180_000, 0, 20.0), star(90_000, 0, 20.0), star(0, -90_000, 20.0)]
  expect rehearse(no_spikes, far).try_angle(degrees(0)).trial
    == Trial { angle: degrees(0), reading: none, on_sensor: 0, lost: 300, peak: 0 }
}

test "an exposure with too much charge is refused" {
  expect rehearse(no_spikes, [star(0, 0, -30.0)]) fails TooBright { name: "at 0 0" }
  expect rehearse(no_spikes, [star(0, 0, -21.5), star(1, 0, -21.5)]) fails TooBright {
    name: "at 1 0",
  }
}

test "any field's charge is accounted for" (stars: List<(i8, i8, u8)>, angle: Angle) {
  field = stars.first_items(6).map(((east, north, tenths)) => star(east, north, F64(tenths) / 10.0))
  rehearsal = rehearse(one_spike, field + [star(0, 0, 20.0)])
  trial = rehearsal.try_angle(angle).trial
  expect trial.on_sensor + trial.lost == rehearsal.total_charge and trial.peak <= 1000
}

// The angle of each trial is its position in the list.
fn recommended(unwanted: [Charge?]) -> F64? {
  trials = List.filled_by(unwanted.size, i => Trial {
    angle: degrees(i),
    reading: unwanted[i].map(amount => Reading { signal: 1, unwanted: amount }),
    on_sensor: 0,
    lost: 0,
    peak: 0,
  })

  recommend(trials).map(best => best.angle.degrees())
}

test "the first of the cleanest angles is recommended" {
  expect recommended([none, 9, 3, none, 3, 4]) == 2.0
  expect recommended([none, none]) is none and recommended([]) is none
}
