// Sweeps the camera through a range of angles, and gathers what the report says of them.
part proofs/findings

import ./angle { Angle }
import ./charge { Charge }
import ./chart { Chart, Safest, Stretch }
import ./limit { Limit, State }
import ./rehearsal { Culprit, Exposure, Rehearsal }
import ./sweep { Sweep }

pub data SweepRequest { sweep: Sweep, limit: Limit }

// One stretch. `worst` is none if it's off, and only one that's blocked can have a neighbor to
// blame.
pub data Row { from: Angle, to: Angle, state: State, worst: Charge?, blame: Text? }

pub data Findings { rows: List<Row>, safest: Safest? }

// What a reader would take a row to cover, going by its `from` and `to` alone.
spec fn Row.has(self, angle: Angle) -> Bool { @from.turn_to(angle) <= @from.turn_to(@to) }

spec fn Row.room(self, angle: Angle, is_circle: Bool) -> Int {
  if is_circle { 18_000 } else { min(@from.turn_to(angle), angle.turn_to(@to)) }
}

spec fn Findings.room(self, range: Sweep, row: Row, angle: Angle) -> Int {
  row.room(angle, range.goes_round() and @rows.size == 1)
}

// If any swept angle is clear there's a safest one, and no clear angle has more room.
spec fn Findings.has_most_room(self, range: Sweep) -> Bool {
  every order in 0..range.size {
    every row in @rows {
      if row.state == :clear and row.has(range.angle_of(order)) {
        @safest is some(best) and @room(range, row, range.angle_of(order)) <= best.room.hundredths
      }
    }
  }
}

// It's a swept angle in a clear row, and has the room that's reported.
spec fn Findings.is_clear_with_room(self, range: Sweep, best: Safest) -> Bool {
  (any order in 0..range.size { range.angle_of(order) == best.angle }) and any row in @rows {
    row.state == :clear
      and row.has(best.angle)
      and @room(range, row, best.angle) == best.room.hundredths
  }
}

// The exposure reads the row's `worst`, and the star that's blamed gives a tenth of that by itself.
spec fn Row.is_fair(self, prepared: Rehearsal, exposure: Exposure) -> Bool {
  @worst is some(worst) and exposure.trial.reading?.unwanted == worst and any culprit: Culprit {
    prepared.reads_alone(exposure, culprit)
      and @blame == culprit.name
      and 10 * culprit.amount >= worst
  }
}

pub fn gather(prepared: Rehearsal, request: SweepRequest) -> Findings {
  spec range = request.sweep
  claim result.has_most_room(range)
  claim if result.safest is some(best) { result.is_clear_with_room(range, best) }

  // Every swept angle is in exactly one row, whose state is what trying that angle would show.
  claim every order in 0..range.size {
    result.rows.count(row => row.has(range.angle_of(order))) == 1
  }

  claim every order in 0..range.size {
    if prepared.try_angle(range.angle_of(order)) returns exposure {
      every row in result.rows {
        if row.has(range.angle_of(order)) {
          row.state == request.limit.state_of(exposure.trial.reading)
        }
      }
    }
  }

  // A star that's blamed gives at least a tenth of its row's `worst` by itself.
  claim every row in result.rows {
    if row.blame is not none {
      any order in 0..range.size {
        row.has(range.angle_of(order))
          and if prepared.try_angle(range.angle_of(order)) returns exposure {
            row.is_fair(prepared, exposure)
          }
      }
    }
  }

  readings = prepared.read_angles(request.sweep.angles())
  swept = Chart { sweep: request.sweep, limit: request.limit, readings }
  stretches = swept.stretches()
  findings = Findings { rows: rows_of(prepared, swept, stretches), safest: swept.safest() }
  proof has_most_room(swept, stretches, findings)
  proof has_its_room(swept, stretches, findings)
  prove every order in 0..range.size {
    findings.rows.count(row => row.has(range.angle_of(order))) == 1 and every row in findings.rows {
      if row.has(range.angle_of(order)) { row.state == swept.limit.state_of(swept.readings[order]) }
    }
  } by {
    in_one_row(swept, stretches, findings.rows, order)
  }

  findings
}

fn rows_of(prepared: Rehearsal, swept: Chart, stretches: [Stretch]) -> List<Row> {
  spec range = swept.sweep
  proved require every stretch in stretches { swept.is_run(stretch) }
  proved require every order in 0..range.size {
    if prepared.try_angle(range.angle_of(order)) returns exposure {
      swept.readings[order] == exposure.trial.reading
    }
  }

  claim result.size == stretches.size
    and every at, row in result { row.shows(range, stretches[at]) }
  claim every row in result {
    if row.blame is not none {
      any order in 0..range.size {
        row.has(range.angle_of(order))
          and if prepared.try_angle(range.angle_of(order)) returns exposure {
            row.is_fair(prepared, exposure)
          }
      }
    }
  }

  culprits =
    culprits_by_angle(prepared, swept, stretches.filter(stretch => stretch.state == :blocked))
  stretches.map(stretch => row_of(swept, stretch, culprits))
}

fn row_of(swept: Chart, stretch: Stretch, culprits: Map<Angle, Culprit>) -> Row {
  proved require swept.is_run(stretch)
  claim result.shows(swept.sweep, stretch)
  claim if result.blame is not none {
    any order in 0..swept.sweep.size { result.blames_at(swept, culprits, order) }
  }

  var row = Row {
    from: swept.sweep.angle_at(stretch.start),
    to: swept.sweep.angle_at(stretch.end - 1),
    state: stretch.state,
    worst: none,
    blame: none,
  }

  place = swept.worst_place(stretch) else return row
  worst = swept.unwanted_at(place)
  row.worst = worst
  if culprits.get(swept.sweep.angle_at(place)) is some(culprit) {
    row.blame = name_to_blame(culprit, worst)
  }

  proof row_matches(swept, stretch, row, swept.sweep.order_of(place))
  row
}

// A spill can take several stars to reach the circle, and then the one that reads most alone may
// have next to no part in it.
fn name_to_blame(culprit: Culprit, worst: Charge) -> Text? {
  if 10 * i128(culprit.amount) >= worst { culprit.name } else { none }
}

// Returns the neighbor that reads most alone at each stretch's worst angle, where there is one.
fn culprits_by_angle(prepared: Rehearsal, swept: Chart, blocked: [Stretch]) -> Map<Angle, Culprit> {
  proved require every stretch in blocked { swept.is_run(stretch) }
  claim every angle: Angle {
    if result.get(angle) is some(culprit) {
      if prepared.try_angle(angle) returns exposure { prepared.reads_alone(exposure, culprit) }
    }
  }

  worst_angles = blocked.map(
    stretch => swept.sweep.angle_at(
      swept.worst_place(stretch) else panic("a blocked stretch has readings")
    )
  )
  var culprits = Map<Angle, Culprit>()
  for at, found in prepared.blame(worst_angles) {
    if found is some(culprit) { culprits[worst_angles[at]] = culprit }
  }

  culprits
}

// The safest angle goes ahead of those that were asked for, and isn't tried twice.
pub fn angles_to_try(findings: Findings?, asked: [Angle]) -> List<Angle> {
  claim if findings?.safest is some(best) {
    result.first() == best.angle and result[1..] == asked.filter(other => other != best.angle)
  } else {
    result == asked
  }

  safest = findings?.safest else return copy asked
  var angles: List<Angle> = [safest.angle]
  angles.append(asked.filter(other => other != safest.angle))
  angles
}
