// Lemmas that carry what's known of a chart's places over to the angles in the report's rows.
part of findings

spec fn Row.shows(self, range: Sweep, stretch: Stretch) -> Bool {
  @from == range.angle_of(stretch.start)
    and @to == range.angle_of(stretch.end - 1)
    and @state == stretch.state
}

// The row has this swept angle, and its `worst` is that angle's reading.
spec fn Row.is_worst_at(self, swept: Chart, order: Int) -> Bool {
  here = swept.sweep.angle_of(order)
  @has(here)
    and swept.readings.get(order) is some(some(reading))
    and @worst == Worst { angle: here, unwanted: reading.unwanted }
}

// The place of the angle with this order, in the turn that begins at the place `start`.
spec fn place_from(start: Int, range: Sweep, order: Int) -> Int {
  if order >= start { order } else { order + range.size }
}

proof fn row_matches(swept: Chart, stretch: Stretch, row: Row, order: Int) {
  spec range = swept.sweep
  spec place = place_from(stretch.start, range, order)
  spec here = range.angle_of(order)

  require swept.is_run(stretch), row.shows(range, stretch), 0 <= order < range.size

  claim here == range.angle_of(place) and row.has(here) == stretch.has(place)
  claim if stretch.has(place) {
    row.room(here, range.goes_round() and stretch.end - stretch.start == range.size)
      == swept.room_of(stretch, place)
  }

  last = stretch.end - 1
  sweep.places_follow_the_circle(range, stretch.start, place)
  sweep.places_follow_the_circle(range, stretch.start, last)
}

// There's a row for each of the stretches, which divide the whole sweep.
spec fn are_listed(swept: Chart, stretches: [Stretch], rows: [Row]) -> Bool {
  stretches.size > 0
    and swept.divides(stretches, stretches[0].start, stretches[0].start + swept.sweep.size)
    and rows.size == stretches.size
    and every at, row in rows { row.shows(swept.sweep, stretches[at]) }
}

proof fn counts_match(rows: [Row], here: Angle, stretches: [Stretch], place: Int) {
  require rows.size == stretches.size
  require every at, row in rows { row.has(here) == stretches[at].has(place) }
  claim rows.count(row => row.has(here)) == stretches.count(stretch => stretch.has(place))

  if rows.size > 0 {
    counts_match(rows[..rows.size - 1], here, stretches[..rows.size - 1], place)
  }
}

proof fn in_one_row(swept: Chart, stretches: [Stretch], rows: [Row], order: Int) {
  spec here = swept.sweep.angle_of(order)

  require are_listed(swept, stretches, rows), 0 <= order < swept.sweep.size

  claim rows.count(row => row.has(here)) == 1
  claim every row in rows {
    if row.has(here) { row.state == swept.limit.state_of(swept.readings[order]) }
  }

  place = place_from(stretches[0].start, swept.sweep, order)
  prove every at, row in rows { row.has(here) == stretches[at].has(place) } by {
    row_matches(swept, stretches[at], row, order)
  }

  counts_match(rows, here, stretches, place)
  prove swept.state_at(place) == swept.limit.state_of(swept.readings[order])
}

proof fn rooms_match(swept: Chart, stretches: [Stretch], rows: [Row], at: Int, order: Int) {
  require are_listed(swept, stretches, rows), 0 <= at < rows.size, 0 <= order < swept.sweep.size

  spec place = place_from(stretches[at].start, swept.sweep, order)
  spec here = swept.sweep.angle_of(order)
  claim here == swept.sweep.angle_of(place) and rows[at].has(here) == stretches[at].has(place)
  claim if rows[at].has(here) {
    rows[at].room(here, swept.sweep.goes_round() and rows.size == 1)
      == swept.room_of(stretches[at], place)
  }

  row_matches(swept, stretches[at], rows[at], order)
}

proof fn has_most_room(swept: Chart, stretches: [Stretch], findings: Findings) {
  spec rows = findings.rows

  require are_listed(swept, stretches, rows), swept.is_safest(findings.safest, stretches)

  claim findings.has_most_room(swept.sweep)

  prove every order in 0..swept.sweep.size {
    every at, row in rows {
      if row.state == :clear and row.has(swept.sweep.angle_of(order)) {
        findings.safest is some(best)
          and findings.room(swept.sweep, row, swept.sweep.angle_of(order)) <= best.room.hundredths
      }
    }
  } by {
    rooms_match(swept, stretches, rows, at, order)
  }
}

proof fn has_its_room(swept: Chart, stretches: [Stretch], findings: Findings) {
  spec rows = findings.rows

  require are_listed(swept, stretches, rows), swept.is_safest(findings.safest, stretches)

  claim if findings.safest is some(best) { findings.is_clear_with_room(swept.sweep, best) }

  if findings.safest is some(best) {
    prove every at, stretch in stretches {
      every place in stretch.start..stretch.end {
        if stretch.state == :clear
            and best.angle == swept.sweep.angle_of(place)
            and best.room.hundredths == swept.room_of(stretch, place) {
          findings.is_clear_with_room(swept.sweep, best)
        }
      }
    } by {
      rooms_match(swept, stretches, rows, at, swept.sweep.order_of(place))
    }
  }
}
