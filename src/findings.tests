import ./fields { Field, draw_field, each_field }
import ./plain { Swept }

fn plain_state(reading: rehearsal.Reading?, percent: u64) -> Text {
  found = reading else return "off"
  if 100 * found.unwanted > percent * found.signal { return "blocked" }
  if found.is_saturated { "saturated" } else { "clear" }
}

fn on_circle(one: Swept) -> Angle { Angle { hundredths: one.turned.floor_mod(36_000) } }

// Sweeps a drawn field all the way round, and checks the findings against a trial of each angle.
fn check_sweep(take field: Field, percent: u64) -> Findings {
  prepared = field.rehearsal()
  swept = List.filled_by(11, order => {
    degrees = -20 + 35 * order
    reading = prepared.try_angle(angle.degrees(degrees.floor_mod(360))).trial.reading
    unwanted = Int(reading?.unwanted else 0)
    Swept { turned: 100 * degrees, order, state: plain_state(reading, percent), unwanted }
  })

  findings = gather(prepared, SweepRequest {
    sweep: sweep.parse("-20:400:35") else panic("it's a range"),
    limit: limit.parse("{percent}%") else panic("it's a limit"),
  })

  groups = plain.stretches(swept, true)
  expect findings.rows.size == groups.size
  for at, group in groups {
    (row, worst) = (findings.rows[at], plain.worst_of(group))
    field.angle = on_circle(worst)
    expect row.from == on_circle(group[0]) and row.to == on_circle(group[group.size - 1])
    expect row.state.name == worst.state
    expect row.worst
      == if worst.state == "off" {
        none
      } else {
        Worst { angle: field.angle, unwanted: Charge(worst.unwanted) }
      }

    suspect = if worst.state == "blocked" { field.plain_suspect() } else { none }
    is_a_tenth = suspect is some((_, amount)) and amount >= worst.unwanted.ceil_div(10)
    expect row.blame == if is_a_tenth { suspect?.0 } else { none }
  }

  expect findings.safest.map(best => (Int(best.angle.hundredths), Int(best.room.hundredths)))
    == plain.safest(swept, true)
  findings
}

test "any field's sweep shows what trying each of its angles does" (seed: u64, percent: u8) {
  _ = check_sweep(each_field(seed), u64(percent))
}

test "the drawn sweeps have each state, and a neighbor to blame" {
  var kinds = Set<(State, Bool)>()
  for seed in 0..20 {
    for row in check_sweep(draw_field(u64(seed)), 20).rows {
      _ = kinds.add((row.state, row.blame is not none))
    }
  }

  expect kinds.has_all(Set.of([
    (:off, false),
    (:blocked, true),
    (:saturated, false),
    (:clear, false),
  ]))
}
