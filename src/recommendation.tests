import ./angle { degrees }
import ./charge { Charge }

// The angle of each trial is its position in the list.
fn recommended(unwanted: [Charge?]) -> F64? {
  trials = List.filled_by(unwanted.size, i => Trial {
    angle: degrees(i),
    reading: unwanted[i].map(amount => Reading {
      signal: 1,
      unwanted: amount,
      is_saturated: false,
    }),
    on_sensor: 0,
    lost: 0,
    peak: 0,
  })

  recommend(trials).map(best => best.angle.degrees())
}

test "the first of the cleanest angles is recommended" {
  expect recommended([none, 9, 3, none, 3, 4]) == 2.0
  expect recommended([none, none]) is none and recommended([]) is none
}
