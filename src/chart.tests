import random
import ./plain { Swept }

// Each angle has a mark. A digit is that much unwanted charge, with a limit of 5, `s` is saturated
// and `-` is off.
fn chart(range: Str, marks: Str) -> Chart {
  readings = marks.bytes.map(mark => {
    if mark == '-' { return none }
    some(Reading {
      signal: 9,
      unwanted: Charge(mark.to_digit(10) else 0),
      is_saturated: mark == 's',
    })
  })

  Chart { sweep: sweep.parse(range) else panic("it's a range"), limit: :electrons(5), readings }
}

fn listed(range: Str, marks: Str) -> Text {
  found = chart(range, marks)
  found.stretches()
    .map(stretch => {
      (from, to) = (found.sweep.angle_at(stretch.start), found.sweep.angle_at(stretch.end - 1))
      "{from}-{to} {stretch.state.name}"
    })
    .join(", ")
}

test "a stretch is a longest run of one state" {
  expect listed("0:60:10", "05679s-") == "0-10 clear, 20-40 blocked, 50-50 saturated, 60-60 off"
}

test "the last and first stretches are one only if the sweep goes round" {
  expect listed("0:300:60", "009-00") == "120-120 blocked, 180-180 off, 240-60 clear"
  expect listed("0:295:59", "009-00") == "0-59 clear, 118-118 blocked, 177-177 off, 236-295 clear"
  expect listed("0:300:60", "009-09")
    == "0-60 clear, 120-120 blocked, 180-180 off, 240-240 clear, 300-300 blocked"
}

test "a sweep with one state is one stretch, from its first angle to its last" {
  expect listed("100:999:90", "6789") == "100-10 blocked"
  expect listed("7:7:400", "-") == "7-7 off"
}

test "the worst angle is the first that reads most, counting from the stretch's start" {
  found = chart("0:300:60", "98-798")
  expect found.stretches().map(stretch => found.worst_place(stretch)) == [none, 4]
}

fn safest(range: Str, marks: Str) -> Text? {
  chart(range, marks).safest().map(best => "{best.angle} within {best.room}")
}

test "the safest angle has the most room, then the least unwanted charge, then was swept first" {
  expect safest("0:90:10", "000955555-") == "60 within 20"
  expect safest("0:60:10", "020s010") == "50 within 10"
  expect safest("0:60:10", "010s010") == "10 within 10"
  expect safest("0:300:60", "00-900") == "0 within 60"
}

test "a lone clear angle has no room, and with none there's no safest" {
  expect safest("0:1:0.5", "93s") == "0.5 within 0"
  expect safest("0:1:0.5", "9-s") is none
}

test "room is in degrees, even across a short last step" {
  expect safest("0:360:70", "009-90") == "0 within 10"
}

test "every angle of a clear circle has 180 degrees of room" {
  expect safest("0:270:90", "1101") == "180 within 180"
  expect safest("0:267:89", "1101") == "178 within 89"
}

// A chart of a few angles, and the same for the plain versions. Half go round, mostly with a short
// last step, and they have few kinds of mark, so that there are long stretches and ties.
fn draw_chart(seed: u64) -> (Chart, List<Swept>, Bool) {
  var rng = random.new(seed)
  (first, step) = (rng.below(1440) - 720, [7, 30, 45, 50, 100, 360][rng.below(6)])
  full_size = 360.ceil_div(step)
  size = if rng.below(2) == 0 { full_size } else { 1 + rng.below(full_size) }
  kinds = ["0", "012", "00019", "0001-", "3s", "0000000000s", "6799-", "0169s-"][rng.below(8)]
  var marks = "", swept = List<Swept>()
  for order in 0..size {
    mark = kinds[rng.below(kinds.size)]
    state = match mark {
      '-' => "off"
      's' => "saturated"
      '6'..='9' => "blocked"
      else => "clear"
    }

    marks.push(mark)
    unwanted = Int(mark.to_digit(10) else 0)
    swept.push(Swept { turned: 100 * (first + step * order), order, state, unwanted })
  }

  (chart("{first}:{first + step * (size - 1)}:{step}", marks), swept, size == full_size)
}

test "any chart has the plain version's stretches, and their worst angles" (seed: u64) {
  (found, swept, goes_round) = draw_chart(seed)
  (stretches, expected) = (found.stretches(), plain.stretches(swept, goes_round))
  expect stretches.size == expected.size
  for at, stretch in stretches {
    group = expected[at]
    expect stretch.state.name == group[0].state
    expect List.filled_by(stretch.end - stretch.start, i => {
      Int(found.sweep.angle_at(stretch.start + i).hundredths)
    }) == group.map(one => one.turned.floor_mod(36_000))

    expect found.worst_place(stretch).map(place => found.sweep.order_at(place))
      == if group[0].state == "off" { none } else { plain.worst_of(group).order }
  }
}

test "any chart has the plain version's safest angle" (seed: u64) {
  (found, swept, goes_round) = draw_chart(seed)
  expect found.safest().map(best => (Int(best.angle.hundredths), Int(best.room.hundredths)))
    == plain.safest(swept, goes_round)
}
