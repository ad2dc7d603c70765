import ./angle { degrees }
import ./fields { no_spikes, rehearse, sky_giving, star }

test "an exposure with too much charge is refused" {
  expect rehearse(no_spikes, [star(0, 0, -30.0)]) fails TooBright { name: "at 0 0" }
  expect rehearse(no_spikes, [star(0, 0, -21.5), star(1, 0, -21.5)]) fails TooBright {
    name: "at 1 0",
  }
}

// The star has 4 × 10^18 electrons, which leaves room for 9.9 × 10^13 in each of 6,161 pixels.
test "a sky is refused if it's too much in one pixel, on the sensor, or with the stars" {
  (faint, bright) = ([star(0, 0, 20.0)], [star(0, 0, 25.0 - 2.5 * F64(4e18).log10())])
  expect rehearse(
    no_spikes,
    faint,
    sky: each(-30.0, sky_giving(1 << 61), sky_giving(1 << 50)),
  ) fails SkyTooBright {}
  expect rehearse(no_spikes, bright, sky: sky_giving(100_000_000_000_000)) fails SkyTooBright {}
  trial =
    rehearse(no_spikes, bright, sky: sky_giving(99_000_000_000_000)).try_angle(degrees(0)).trial
  expect trial.on_sensor == 6_161_000 and trial.lost > 4_609_000_000_000_000_000
}
