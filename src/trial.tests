import ./angle { degrees }
import ./fields {
  Field, draw_field, draw_moonlit_field, each_field, no_spikes, one_spike, rehearse, sky_giving,
  star,
}

test "a target's own charge isn't unwanted, even when it spills" {
  expect rehearse(no_spikes, [star(0, 0, 20.0)]).try_angle(degrees(0)).trial.reading
    == Reading { signal: 100, unwanted: 0, is_saturated: false }
  expect rehearse(no_spikes, [star(0, 0, 15.0)]).try_angle(degrees(0)).trial.reading
    == Reading { signal: 4000, unwanted: 0, is_saturated: true }
}

test "a saturated target doesn't hide a neighbor" {
  expect rehearse(no_spikes, [star(0, 0, 15.0), star(0, 1, 20.0)])
      .try_angle(degrees(0)).trial.reading
    == Reading { signal: 4000, unwanted: 100, is_saturated: true }
}

test "a neighbor's spill covers the target until the camera turns" {
  rehearsal = rehearse(no_spikes, [star(0, 0, 20.0), star(0, 20, 12.5)])
  expect rehearsal.try_angle(degrees(0)).trial == Trial {
    angle: degrees(0),
    reading: Reading { signal: 100, unwanted: 4000, is_saturated: true },
    on_sensor: 60_600,
    lost: 39_500,
    peak: 1000,
  }

  expect rehearsal.try_angle(degrees(90)).trial.reading
    == Reading { signal: 100, unwanted: 0, is_saturated: false }
}

test "a spike counts even if its star is off the sensor" {
  rehearsal = rehearse(one_spike, [star(0, 0, 20.0), star(70, 0, 15.0)])

  // Three pixels and two halves, each with about 5,000 × (1 - (70/90)²) / (1 + (70/50)²) of 83.6
  // parts. That's 31.96 in all, which this star's dither rounds down.
  expect rehearsal.try_angle(degrees(0)).trial.reading?.unwanted == 31
  expect rehearsal.try_angle(degrees(20)).trial.reading?.unwanted == 0
}

// The neighbor has 10^12 electrons. Its core lights the 16 points of its own pixel, and each point
// of its halo gets 10^-11 of what one of those does. So each pixel gets 10, and the circle has 812
// squares, or 12.69 pixels.
test "a very bright neighbor's faint halo counts" {
  profile = "0 1\n0.55 1\n0.6 1e-11\n12 1e-11"
  rehearsal = rehearse(no_spikes, [star(0, 0, 20.0), star(8, 0, -5.0)], profile)
  expect rehearsal.try_angle(degrees(each(0, 180))).trial.reading?.unwanted == 127
}

// Each neighbor is on the line between two columns, and has an odd number of electrons. Between
// them, their halos put less than a thousandth of one in the circle.
test "faint neighbors leave no ghost at the edge of their blur" {
  neighbors = List.filled_by(20, i => Star {
    name: "faint",
    direction: Direction { ra: 10.0005, dec: 0.007 },
    magnitude: 25.0 - 2.5 * F64(2 * i + 1).log10(),
  })

  rehearsal = rehearse(no_spikes, [star(0, 0, 20.0)] + neighbors, "0 1\n1 1e-8\n8 1e-8")
  expect rehearsal.try_angle(degrees(0)).trial.reading?.unwanted == 0
}

test "a target has no reading at an angle that takes it off the sensor" {
  rehearsal = rehearse(no_spikes, [star(40, 0, 20.0)])
  expect rehearsal.try_angle(degrees(0)).trial.reading is not none
  expect rehearsal.try_angle(degrees(90)).trial.reading is none
}

test "stars behind the telescope, or nearly, are lost" {
  far = [star(180_000, 0, 20.0), star(90_000, 0, 20.0), star(0, -90_000, 20.0)]
  expect rehearse(no_spikes, far).try_angle(degrees(0)).trial
    == Trial { angle: degrees(0), reading: none, on_sensor: 0, lost: 300, peak: 0 }
}

// The neighbor has 10,000 electrons, and is 8 pixels from the target. With room for 500 in a pixel,
// its spill fills 9 each way and leaves 250 in the next. The circle has 3.5 of those, and half of
// that.
test "the sky makes a neighbor's spill reach further, and that's unwanted" {
  stars = [star(0, 0, 20.0), star(0, 8, 15.0)]
  expect rehearse(no_spikes, stars).try_angle(degrees(0)).trial.reading?.unwanted == 0

  moonlit = rehearse(no_spikes, stars, sky: sky_giving(500))
  expect moonlit.try_angle(degrees(0)).trial == Trial {
    angle: degrees(0),
    reading: Reading { signal: 100, unwanted: 1875, is_saturated: true },
    on_sensor: 10_100 + 500 * 101 * 61,
    lost: 0,
    peak: 1000,
  }
}

test "any field's charge is accounted for" (stars: List<(i8, i8, u8)>, angle: Angle) {
  field = stars.first_items(6).map(((east, north, tenths)) => star(east, north, F64(tenths) / 10.0))
  rehearsal = rehearse(one_spike, field + [star(0, 0, 20.0)])
  trial = rehearsal.try_angle(angle).trial
  expect trial.on_sensor + trial.lost == rehearsal.total_charge and trial.peak <= 1000
}

// Returns the program's trial, and the plain one.
fn Field.trials(self) -> (Trial, Trial) { (@rehearsal().try_angle(@angle).trial, @plain_trial()) }

test "any field's trial matches the plain one, with both of its readings" (seed: u64) {
  (trial, plain_trial) = each_field(seed).trials()
  expect trial == plain_trial
}

test "a target's brightness doesn't change its unwanted charge" (seed: u64) {
  var field = each_field(seed)
  before = field.trials().0.reading?.unwanted
  field.stars[field.observation.target].magnitude = each(15.0, 40.0)
  expect field.trials().0.reading?.unwanted == before
}

// Fields with no reading, or with nothing in the circle, would agree whatever the program did.
test "the drawn fields have each kind of reading" {
  var kinds = Set<Text>()
  for seed in 0..30 {
    field = draw_field(u64(seed))
    (trial, plain_trial) = field.trials()
    expect trial == plain_trial
    _ = kinds.add(match trial.reading {
      none => "off the sensor"
      some(reading) if reading.unwanted == 0 => "clean"
      some(_) if trial.peak == field.camera.sensor.capacity => "contaminated, with spill"
      some(_) => "contaminated"
    })
  }

  expect kinds.size == 4
}

// Returns which of three things the sky does to the field's trial, and checks that it does no more.
fn check_sky(seed: u64) -> Text {
  field = draw_moonlit_field(seed)
  (chip, sky) = (field.camera.sensor, Charge(field.plain_sky()))
  (dark, lit) = (draw_field(seed).trials().0, field.trials().0)
  added = sky * Charge(chip.width * chip.height)
  expect lit.on_sensor + lit.lost == dark.on_sensor + dark.lost + added
  expect lit.peak == min(dark.peak + sky, chip.capacity)
  if dark.peak + sky < chip.capacity {
    expect lit == Trial { ..dark, on_sensor: dark.on_sensor + added, peak: dark.peak + sky }
    return "it fits"
  }

  if sky < chip.capacity { return "it fills some pixels" }
  expect lit.reading
    == dark.reading.map(_ => Reading { signal: 0, unwanted: 0, is_saturated: true })
  "it fills them all"
}

test "a sky that fits adds to the peak and the sensor's charge, and changes nothing else" (
  seed: u64,
) {
  _ = check_sky(seed)
}

test "the drawn skies fit, fill some pixels and fill them all" {
  expect Set.of(List.filled_by(30, seed => check_sky(u64(seed)))).size == 3
}

test "any field's angles read the same as when they're tried" (seed: u64) {
  field = each_field(seed)
  rehearsal = field.rehearsal()
  angles = [field.angle, degrees(0), degrees(100)]
  expect rehearsal.read_angles(angles)
    == angles.map(angle => rehearsal.try_angle(angle).trial.reading)
}
