// Sweeps the camera through a range of angles, and gathers what the report says of them.
part proofs/sweep

import ./angle { Angle, Sweep }
import ./charge { Charge }
import ./chart { Chart, Safest, Stretch }
import ./limit { Limit, State }
import ./rehearsal { Exposure, Rehearsal }

pub data Request { sweep: Sweep, limit: Limit }

// One stretch. `worst` is none if it's off, and only one that's blocked can have a neighbor to
// blame.
pub data Row { from: Angle, to: Angle, state: State, worst: Charge?, blame: Text? }

pub data Findings { rows: List<Row>, safest: Safest? }

// What a reader would take a row to cover, going by its `from` and `to` alone.
spec fn Row.has(self, angle: Angle) -> Bool { @from.turn_to(angle) <= @from.turn_to(@to) }

spec fn Row.room(self, angle: Angle, is_circle: Bool) -> Int {
  if is_circle { 18_000 } else { min(@from.turn_to(angle), angle.turn_to(@to)) }
}

spec fn Findings.room(self, range: Sweep, row: Row, angle: Angle) -> Int {
  row.room(angle, range.goes_round() and @rows.size == 1)
}

// If any swept angle is clear there's a safest one, and no clear angle has more room.
spec fn Findings.has_most_room(self, range: Sweep) -> Bool {
  every place in 0..range.size {
    every row in @rows {
      if row.state == :clear and row.has(range.angle_of(place)) {
        @safest is some(best) and @room(range, row, range.angle_of(place)) <= best.room.hundredths
      }
    }
  }
}

// It's a swept angle in a clear row, and has the room that's reported.
spec fn Findings.is_clear_with_room(self, range: Sweep, best: Safest) -> Bool {
  (any place in 0..range.size { range.angle_of(place) == best.angle }) and any row in @rows {
    row.state == :clear
      and row.has(best.angle)
      and @room(range, row, best.angle) == best.room.hundredths
  }
}

// The exposure reads the row's `worst`, and the star that's blamed gives a tenth of that by itself.
spec fn Row.is_fair(self, prepared: Rehearsal, exposure: Exposure) -> Bool {
  @blame is some(name)
    and @worst is some(worst)
    and exposure.trial.reading?.unwanted == worst
    and any amount: Int {
      prepared.reads_alone(exposure, name, amount) and 10 * amount >= worst
    }
}

pub fn run(prepared: Rehearsal, request: Request) -> Findings {
  spec range = request.sweep
  claim result.has_most_room(range)
  claim if result.safest is some(best) { result.is_clear_with_room(range, best) }

  // Every swept angle is in exactly one row, whose state is what trying that angle would show.
  claim every place in 0..range.size {
    result.rows.count(row => row.has(range.angle_of(place))) == 1
  }

  claim every place in 0..range.size {
    if prepared.try_angle(range.angle_of(place)) returns exposure {
      every row in result.rows {
        if row.has(range.angle_of(place)) {
          row.state == request.limit.state_of(exposure.trial.reading)
        }
      }
    }
  }

  // Nobody is blamed unfairly.
  claim every row in result.rows {
    if row.blame is not none {
      any angle: Angle {
        row.has(angle)
          and if prepared.try_angle(angle) returns exposure { row.is_fair(prepared, exposure) }
      }
    }
  }

  readings = prepared.read_angles(request.sweep.angles())
  swept = Chart { sweep: request.sweep, limit: request.limit, readings }
  stretches = swept.stretches()
  findings = Findings { rows: rows_of(prepared, swept, stretches), safest: swept.safest() }
  proof has_most_room(swept, stretches, findings)
  proof has_its_room(swept, stretches, findings)
  prove every order in 0..range.size {
    findings.rows.count(row => row.has(range.angle_of(order))) == 1 and every row in findings.rows {
      if row.has(range.angle_of(order)) { row.state == swept.limit.state_of(swept.readings[order]) }
    }
  } by {
    in_one_row(swept, stretches, findings.rows, order)
  }

  findings
}

fn rows_of(prepared: Rehearsal, swept: Chart, stretches: [Stretch]) -> List<Row> {
  proved require every stretch in stretches { swept.is_run(stretch) }
  claim result.size == stretches.size
    and every at, row in result { row.shows(swept.sweep, stretches[at]) }

  names = blame_by_start(prepared, swept, stretches.filter(stretch => stretch.state == :blocked))
  stretches.map(stretch => Row {
    from: swept.sweep.angle_at(stretch.start),
    to: swept.sweep.angle_at(stretch.end - 1),
    state: stretch.state,
    worst: swept.worst_place(stretch).map(place => swept.unwanted_at(place)),
    blame: names.get(stretch.start),
  })
}

// Returns the name for each stretch that has one, by the place where the stretch starts.
fn blame_by_start(prepared: Rehearsal, swept: Chart, blocked: [Stretch]) -> Map<Int, Text> {
  proved require every stretch in blocked { swept.is_run(stretch) }

  worst_angles = blocked.map(
    stretch => swept.sweep.angle_at(
      swept.worst_place(stretch) else panic("a blocked stretch has readings")
    )
  )
  var names = Map<Int, Text>()
  for at, culprit in prepared.blame(worst_angles) {
    if culprit is some(name) { names[blocked[at].start] = name }
  }

  names
}

// The safest angle goes ahead of those that were asked for, and isn't tried twice.
pub fn angles_to_try(findings: Findings?, asked: [Angle]) -> List<Angle> {
  claim if findings?.safest is some(best) {
    result.first() == best.angle and result[1..] == asked.filter(other => other != best.angle)
  } else {
    result == asked
  }

  safest = findings?.safest else return copy asked
  var angles: List<Angle> = [safest.angle]
  angles.append(asked.filter(other => other != safest.angle))
  angles
}
