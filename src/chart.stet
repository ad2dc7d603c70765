// Divides a sweep into stretches of angles that have one state.
import ./angle { Sweep }
import ./charge { Charge }
import ./limit { Limit, State }
import ./rehearsal { Reading }

// A sweep, with the reading at each of its angles.
pub data Chart { sweep: Sweep, limit: Limit, readings: List<Reading?> }
  where readings.size == sweep.size

// The sweep's places from `start` up to `end`. The last stretch may run on into a second turn.
pub data Stretch { state: State, start: Int, end: Int }

fn Chart.state_at(self, place: Int) -> State { @limit.state_of(@readings[@sweep.wrap(place)]) }

pub fn Chart.unwanted_at(self, place: Int) -> Charge {
  @readings[@sweep.wrap(place)]?.unwanted else panic("the angle isn't off the sensor")
}

pub fn Chart.stretches(self) -> List<Stretch> {
  first = @first_start()
  var done = List<Stretch>(), start = first
  for place in first + 1..first + @sweep.size {
    if @state_at(place) != @state_at(start) {
      done.push(Stretch { state: @state_at(start), start, end: place })
      start = place
    }
  }

  done.push(Stretch { state: @state_at(start), start, end: first + @sweep.size })
  done
}

// Where the first stretch starts. Any places before that belong to the last.
fn Chart.first_start(self) -> Int {
  if not @sweep.goes_round() { return 0 }

  last_state = @state_at(@sweep.size - 1)
  for place in 0..@sweep.size {
    if @state_at(place) != last_state { return place }
  }

  0
}

// The stretch's first place that has its greatest unwanted charge. It's none if the stretch is off.
pub fn Chart.worst_place(self, stretch: Stretch) -> Int? {
  if stretch.state == :off { return none }

  var worst = stretch.start
  for place in stretch.start + 1..stretch.end {
    if @unwanted_at(place) > @unwanted_at(worst) { worst = place }
  }

  worst
}
