// Sweeps the camera through a range of angles, and gathers what the report says of them.
part proofs/findings

import ./angle { Angle }
import ./charge { Charge }
import ./chart { Chart, Safest, Stretch }
import ./limit { Limit, State }
import ./rehearsal { Exposure, Rehearsal }
import ./sweep { Sweep }

pub data SweepRequest { sweep: Sweep, limit: Limit }

// A stretch's greatest unwanted charge, and its first angle that reads that.
pub data Worst { angle: Angle, unwanted: Charge }

// One stretch. `worst` is none if it's off, and only one that's blocked can have a neighbor to
// blame.
pub data Row { from: Angle, to: Angle, state: State, worst: Worst?, blame: Text? }

pub data Findings { rows: List<Row>, safest: Safest? }

// What a reader would take a row to cover, going by its `from` and `to` alone.
spec fn Row.has(self, angle: Angle) -> Bool { @from.turn_to(angle) <= @from.turn_to(@to) }

spec fn Row.room(self, angle: Angle, is_circle: Bool) -> Int {
  if is_circle { 18_000 } else { min(@from.turn_to(angle), angle.turn_to(@to)) }
}

spec fn Findings.room(self, range: Sweep, row: Row, angle: Angle) -> Int {
  row.room(angle, range.goes_round() and @rows.size == 1)
}

// If any swept angle is clear there's a safest one, and no clear angle has more room.
spec fn Findings.has_most_room(self, range: Sweep) -> Bool {
  every order in 0..range.size {
    every row in @rows {
      if row.state == :clear and row.has(range.angle_of(order)) {
        @safest is some(best) and @room(range, row, range.angle_of(order)) <= best.room.hundredths
      }
    }
  }
}

// It's a swept angle in a clear row, and has the room that's reported.
spec fn Findings.is_clear_with_room(self, range: Sweep, best: Safest) -> Bool {
  (any order in 0..range.size { range.angle_of(order) == best.angle }) and any row in @rows {
    row.state == :clear
      and row.has(best.angle)
      and @room(range, row, best.angle) == best.room.hundredths
  }
}

// The exposure reads the row's `worst`, and the star that's blamed gives a tenth of that by itself.
spec fn Row.is_fair(self, prepared: Rehearsal, exposure: Exposure) -> Bool {
  @worst is some(worst)
    and exposure.trial.reading?.unwanted == worst.unwanted
    and @blame is some(name)
    and prepared.can_blame(exposure, name, worst.unwanted)
}

pub fn gather(prepared: Rehearsal, request: SweepRequest) -> Findings {
  spec range = request.sweep
  claim result.has_most_room(range)
  claim if result.safest is some(best) { result.is_clear_with_room(range, best) }

  // Every swept angle is in exactly one row, whose state is what trying that angle would show.
  claim every order in 0..range.size {
    result.rows.count(row => row.has(range.angle_of(order))) == 1
  }

  claim every order in 0..range.size {
    if prepared.try_angle(range.angle_of(order)) returns exposure {
      every row in result.rows {
        if row.has(range.angle_of(order)) {
          row.state == request.limit.state_of(exposure.trial.reading)
        }
      }
    }
  }

  // A star that's blamed gives at least a tenth of its row's `worst` by itself.
  claim every row in result.rows {
    if row.blame is not none {
      any order in 0..range.size {
        row.has(range.angle_of(order))
          and if prepared.try_angle(range.angle_of(order)) returns exposure {
            row.is_fair(prepared, exposure)
          }
      }
    }
  }

  readings = prepared.read_angles(request.sweep.angles())
  swept = Chart { sweep: request.sweep, limit: request.limit, readings }
  stretches = swept.stretches()
  findings = Findings { rows: rows_of(prepared, swept, stretches), safest: swept.safest() }
  proof has_most_room(swept, stretches, findings)
  proof has_its_room(swept, stretches, findings)
  prove every order in 0..range.size {
    findings.rows.count(row => row.has(range.angle_of(order))) == 1 and every row in findings.rows {
      if row.has(range.angle_of(order)) { row.state == swept.limit.state_of(swept.readings[order]) }
    }
  } by {
    in_one_row(swept, stretches, findings.rows, order)
  }

  findings
}

fn rows_of(prepared: Rehearsal, swept: Chart, stretches: [Stretch]) -> List<Row> {
  spec range = swept.sweep
  proved require every stretch in stretches { swept.is_run(stretch) }
  proved require every order in 0..range.size {
    if prepared.try_angle(range.angle_of(order)) returns exposure {
      swept.readings[order] == exposure.trial.reading
    }
  }

  claim result.size == stretches.size
    and every at, row in result { row.shows(range, stretches[at]) }
  claim every row in result {
    if row.blame is not none {
      any order in 0..range.size {
        row.has(range.angle_of(order))
          and if prepared.try_angle(range.angle_of(order)) returns exposure {
            row.is_fair(prepared, exposure)
          }
      }
    }
  }

  rows = stretches.map(stretch => row_of(swept, stretch))
  prepared.map_on_cores(rows, row => Row { ..row, blame: row.find_blame(prepared) })
}

// The row has nobody to blame yet.
fn row_of(swept: Chart, stretch: Stretch) -> Row {
  proved require swept.is_run(stretch)
  claim result.shows(swept.sweep, stretch)
  claim if result.worst is not none {
    any order in 0..swept.sweep.size { result.is_worst_at(swept, order) }
  }

  var row = Row {
    from: swept.sweep.angle_at(stretch.start),
    to: swept.sweep.angle_at(stretch.end - 1),
    state: stretch.state,
    worst: none,
    blame: none,
  }

  place = swept.worst_place(stretch) else return row
  row.worst = Worst { angle: swept.sweep.angle_at(place), unwanted: swept.unwanted_at(place) }
  proof row_matches(swept, stretch, row, swept.sweep.order_of(place))
  row
}

fn Row.find_blame(self, prepared: Rehearsal) -> Text? {
  if @state != :blocked { return none }
  worst = @worst else panic("a blocked stretch has readings")
  prepared.blame(worst.angle, worst.unwanted)
}

// The safest angle goes ahead of those that were asked for, and isn't tried twice.
pub fn angles_to_try(findings: Findings?, asked: [Angle]) -> List<Angle> {
  claim if findings?.safest is some(best) {
    result.first() == best.angle and result[1..] == asked.filter(other => other != best.angle)
  } else {
    result == asked
  }

  safest = findings?.safest else return copy asked
  var angles: List<Angle> = [safest.angle]
  angles.append(asked.filter(other => other != safest.angle))
  angles
}
