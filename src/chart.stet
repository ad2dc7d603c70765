// Divides a sweep into stretches of angles that have one state, and finds the safest angle.
import ./angle { Angle, Sweep }
import ./charge { Charge }
import ./limit { Limit, State }
import ./rehearsal { Reading }

// A sweep, with the reading at each of its angles.
pub data Chart { sweep: Sweep, limit: Limit, readings: List<Reading?> }
  where readings.size == sweep.size

// The sweep's places from `start` up to `end`. The last stretch may run on into a second turn.
pub data Stretch { state: State, start: Int, end: Int }

pub fn Chart.state_at(self, place: Int) -> State { @limit.state_of(@readings[@sweep.wrap(place)]) }

pub fn Chart.unwanted_at(self, place: Int) -> Charge {
  @readings[@sweep.wrap(place)]?.unwanted else panic("the angle isn't off the sensor")
}

pub spec fn Stretch.has(self, place: Int) -> Bool { @start <= place < @end }

// It starts in the first turn, has no angle twice, and all of its angles have its state.
pub spec fn Chart.is_run(self, stretch: Stretch) -> Bool {
  0 <= stretch.start < @sweep.size
    and stretch.start < stretch.end <= stretch.start + @sweep.size
    and every place in stretch.start..stretch.end { @state_at(place) == stretch.state }
}

// The runs lie end to end, and have each place from `start` up to `end` once. No two that meet have
// the same state.
pub spec fn Chart.divides(self, runs: [Stretch], start: Int, end: Int) -> Bool {
  (every run in runs { @is_run(run) and start <= run.start and run.end <= end })
    and (every i in 1..runs.size {
      runs[i].start == runs[i - 1].end and runs[i].state != runs[i - 1].state
    })
    and (if runs.size == 0 {
      start == end
    } else {
      runs[0].start == start and runs[runs.size - 1].end == end
    })
    and every place: Int {
      runs.count(run => run.has(place)) == if start <= place < end { 1 } else { 0 }
    }
}

pub fn Chart.stretches(self) -> List<Stretch> {
  claim result.size > 0 and @divides(result, result[0].start, result[0].start + @sweep.size)

  // The last and the first are joined just if the sweep goes round, and they have one state.
  claim if @sweep.goes_round() and result.size > 1 {
    result[0].state != result[result.size - 1].state
  } else {
    result[0].start == 0
  }

  first = @first_start()
  var done = List<Stretch>(), start = first
  for place in first + 1..first + @sweep.size {
    invariant first <= start < place and @divides(done, first, start)
    invariant @is_run(Stretch { state: @state_at(start), start, end: place })
    invariant if done.last() is some(previous) { previous.state != @state_at(start) }

    if @state_at(place) != @state_at(start) {
      done.push(Stretch { state: @state_at(start), start, end: place })
      start = place
    }
  }

  done.push(Stretch { state: @state_at(start), start, end: first + @sweep.size })
  done
}

// Where the first stretch starts. Any places before that belong to the last.
fn Chart.first_start(self) -> Int {
  claim 0 <= result < @sweep.size and (@sweep.goes_round() or result == 0)
  claim every place in 0..result { @state_at(place) == @state_at(@sweep.size - 1) }
  claim if @sweep.goes_round() and @state_at(result) == @state_at(@sweep.size - 1) {
    result == 0 and every place in 0..@sweep.size { @state_at(place) == @state_at(0) }
  }

  if not @sweep.goes_round() { return 0 }

  last_state = @state_at(@sweep.size - 1)
  for place in 0..@sweep.size {
    if @state_at(place) != last_state { return place }
  }

  0
}

// The stretch's first place that has its greatest unwanted charge. It's none if the stretch is off.
pub fn Chart.worst_place(self, stretch: Stretch) -> Int? {
  proved require @is_run(stretch)
  claim (result is none) == (stretch.state == :off)
  claim if result is some(worst) {
    stretch.has(worst)
      and (every place in stretch.start..worst { @unwanted_at(place) < @unwanted_at(worst) })
      and every place in worst..stretch.end { @unwanted_at(place) <= @unwanted_at(worst) }
  }

  if stretch.state == :off { return none }

  var worst = stretch.start
  for place in stretch.start + 1..stretch.end {
    if @unwanted_at(place) > @unwanted_at(worst) { worst = place }
  }

  worst
}

pub data Safest { angle: Angle, room: Angle }

// A clear angle, with what it's judged by. `order` is its place in the sweep's first turn.
data Candidate { room: Int, unwanted: Charge, order: Int }

fn Candidate.is_safer_than(self, other: Candidate) -> Bool {
  if @room != other.room { return @room > other.room }
  if @unwanted != other.unwanted { return @unwanted < other.unwanted }
  @order < other.order
}

// How far a place is from the nearer end of its stretch. A whole circle has no ends.
fn Chart.room_at(self, stretch: Stretch, place: Int) -> Int {
  if @sweep.goes_round() and stretch.end - stretch.start == @sweep.size {
    return angle.full_turn / 2
  }

  here = @sweep.distance_to(place)
  min(here - @sweep.distance_to(stretch.start), @sweep.distance_to(stretch.end - 1) - here)
}

fn Chart.candidate(self, stretch: Stretch, place: Int) -> Candidate {
  Candidate {
    room: @room_at(stretch, place),
    unwanted: @unwanted_at(place),
    order: @sweep.wrap(place),
  }
}

// Returns none if no angle is clear.
pub fn Chart.safest(self) -> Safest? {
  var best: Candidate? = none
  for stretch in @stretches() {
    if stretch.state != :clear { continue }
    for place in stretch.start..stretch.end {
      next = @candidate(stretch, place)
      if best is some(earlier) and not next.is_safer_than(earlier) { continue }
      best = next
    }
  }

  chosen = try best
  Safest { angle: @sweep.angle_at(chosen.order), room: Angle { hundredths: chosen.room } }
}
