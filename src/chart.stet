// Divides a sweep into stretches of angles that have one state, and finds the safest angle.
import ./angle { Angle, Sweep }
import ./charge { Charge }
import ./limit { Limit, State }
import ./rehearsal { Reading }

// A sweep, with the reading at each of its angles.
pub data Chart { sweep: Sweep, limit: Limit, readings: List<Reading?> }
  where readings.size == sweep.size

// The sweep's places from `start` up to `end`. The last stretch may run on into a second turn.
pub data Stretch { state: State, start: Int, end: Int }

fn Chart.state_at(self, place: Int) -> State { @limit.state_of(@readings[@sweep.wrap(place)]) }

pub fn Chart.unwanted_at(self, place: Int) -> Charge {
  @readings[@sweep.wrap(place)]?.unwanted else panic("the angle isn't off the sensor")
}

pub fn Chart.stretches(self) -> List<Stretch> {
  first = @first_start()
  var done = List<Stretch>(), start = first
  for place in first + 1..first + @sweep.size {
    if @state_at(place) != @state_at(start) {
      done.push(Stretch { state: @state_at(start), start, end: place })
      start = place
    }
  }

  done.push(Stretch { state: @state_at(start), start, end: first + @sweep.size })
  done
}

// Where the first stretch starts. Any places before that belong to the last.
fn Chart.first_start(self) -> Int {
  if not @sweep.goes_round() { return 0 }

  last_state = @state_at(@sweep.size - 1)
  for place in 0..@sweep.size {
    if @state_at(place) != last_state { return place }
  }

  0
}

// The stretch's first place that has its greatest unwanted charge. It's none if the stretch is off.
pub fn Chart.worst_place(self, stretch: Stretch) -> Int? {
  if stretch.state == :off { return none }

  var worst = stretch.start
  for place in stretch.start + 1..stretch.end {
    if @unwanted_at(place) > @unwanted_at(worst) { worst = place }
  }

  worst
}

pub data Safest { angle: Angle, room: Angle }

// A clear angle, with what it's judged by. `order` is its place in the sweep's first turn.
data Candidate { room: Int, unwanted: Charge, order: Int }

fn Candidate.is_safer_than(self, other: Candidate) -> Bool {
  if @room != other.room { return @room > other.room }
  if @unwanted != other.unwanted { return @unwanted < other.unwanted }
  @order < other.order
}

// How far a place is from the nearer end of its stretch. A whole circle has no ends.
fn Chart.room_at(self, stretch: Stretch, place: Int) -> Int {
  if @sweep.goes_round() and stretch.end - stretch.start == @sweep.size {
    return angle.full_turn / 2
  }

  here = @sweep.distance_to(place)
  min(here - @sweep.distance_to(stretch.start), @sweep.distance_to(stretch.end - 1) - here)
}

fn Chart.candidate(self, stretch: Stretch, place: Int) -> Candidate {
  Candidate {
    room: @room_at(stretch, place),
    unwanted: @unwanted_at(place),
    order: @sweep.wrap(place),
  }
}

// Returns none if no angle is clear.
pub fn Chart.safest(self) -> Safest? {
  var best: Candidate? = none
  for stretch in @stretches() {
    if stretch.state != :clear { continue }
    for place in stretch.start..stretch.end {
      next = @candidate(stretch, place)
      if best is some(earlier) and not next.is_safer_than(earlier) { continue }
      best = next
    }
  }

  chosen = try best
  Safest { angle: @sweep.angle_at(chosen.order), room: Angle { hundredths: chosen.room } }
}
