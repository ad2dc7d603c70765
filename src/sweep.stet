// Sweeps the camera through a range of angles, and gathers what the report says of them.
import ./angle { Angle, Sweep }
import ./charge { Charge }
import ./chart { Chart, Safest, Stretch }
import ./limit { Limit, State }
import ./rehearsal { Rehearsal }

pub data Request { sweep: Sweep, limit: Limit }

// One stretch. `worst` is none if it's off, and only one that's blocked can have a neighbor to
// blame.
pub data Row { from: Angle, to: Angle, state: State, worst: Charge?, blame: Text? }

pub data Findings { rows: List<Row>, safest: Safest? }

pub fn run(prepared: Rehearsal, request: Request) -> Findings {
  readings = prepared.read_angles(request.sweep.angles())
  swept = Chart { sweep: request.sweep, limit: request.limit, readings }
  stretches = swept.stretches()
  names = blame_by_start(prepared, swept, stretches.filter(stretch => stretch.state == :blocked))
  rows = stretches.map(stretch => Row {
    from: swept.sweep.angle_at(stretch.start),
    to: swept.sweep.angle_at(stretch.end - 1),
    state: stretch.state,
    worst: swept.worst_place(stretch).map(place => swept.unwanted_at(place)),
    blame: names.get(stretch.start),
  })

  Findings { rows, safest: swept.safest() }
}

// Returns the name for each stretch that has one, by the place where the stretch starts.
fn blame_by_start(prepared: Rehearsal, swept: Chart, blocked: [Stretch]) -> Map<Int, Text> {
  proved require every stretch in blocked { swept.is_run(stretch) }

  worst_angles = blocked.map(
    stretch => swept.sweep.angle_at(
      swept.worst_place(stretch) else panic("a blocked stretch has readings")
    )
  )
  var names = Map<Int, Text>()
  for at, culprit in prepared.blame(worst_angles) {
    if culprit is some(name) { names[blocked[at].start] = name }
  }

  names
}

// The safest angle goes ahead of those that were asked for, and isn't tried twice.
pub fn angles_to_try(findings: Findings?, asked: [Angle]) -> List<Angle> {
  safest = findings?.safest else return copy asked
  var angles: List<Angle> = [safest.angle]
  angles.append(asked.filter(other => other != safest.angle))
  angles
}
