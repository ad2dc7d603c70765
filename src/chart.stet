// Divides a sweep into stretches of angles that have one state, and finds the safest angle.
// sweep.stet says how an angle's place differs from its order.
import ./angle { Angle }
import ./charge { Charge }
import ./limit { Limit, State }
import ./rehearsal { Reading }
import ./sweep { Sweep }

// A sweep, with the reading at each of its angles, by their order.
pub data Chart { sweep: Sweep, limit: Limit, readings: List<Reading?> }
  where readings.size == sweep.size

// The sweep's places from `start` up to `end`. The last stretch may run on into a second turn.
pub data Stretch { state: State, start: Int, end: Int }

pub fn Chart.state_at(self, place: Int) -> State {
  @limit.state_of(@readings[@sweep.order_at(place)])
}

pub fn Chart.unwanted_at(self, place: Int) -> Charge {
  @readings[@sweep.order_at(place)]?.unwanted else panic("the angle isn't off the sensor")
}

pub spec fn Stretch.has(self, place: Int) -> Bool { @start <= place < @end }

// It starts in the first turn, has no angle twice, and all of its angles have its state.
pub spec fn Chart.is_run(self, stretch: Stretch) -> Bool {
  0 <= stretch.start < @sweep.size
    and stretch.start < stretch.end <= stretch.start + @sweep.size
    and every place in stretch.start..stretch.end { @state_at(place) == stretch.state }
}

// The runs lie end to end, and have each place from `start` up to `end` once. No two that meet have
// the same state.
pub spec fn Chart.divides(self, runs: [Stretch], start: Int, end: Int) -> Bool {
  (every run in runs { @is_run(run) and start <= run.start and run.end <= end })
    and (every i in 1..runs.size {
      runs[i].start == runs[i - 1].end and runs[i].state != runs[i - 1].state
    })
    and (if runs.size == 0 {
      start == end
    } else {
      runs[0].start == start and runs[runs.size - 1].end == end
    })
    and every place: Int {
      runs.count(run => run.has(place)) == if start <= place < end { 1 } else { 0 }
    }
}

pub fn Chart.stretches(self) -> List<Stretch> {
  claim result.size > 0 and @divides(result, result[0].start, result[0].start + @sweep.size)

  // The last and the first are joined just if the sweep goes round, and they have one state.
  claim if @sweep.goes_round() and result.size > 1 {
    result[0].state != result[result.size - 1].state
  } else {
    result[0].start == 0
  }

  first = @first_start()
  var done = List<Stretch>(), start = first
  for place in first + 1..first + @sweep.size {
    invariant first <= start < place and @divides(done, first, start)
    invariant @is_run(Stretch { state: @state_at(start), start, end: place })
    invariant if done.last() is some(previous) { previous.state != @state_at(start) }

    if @state_at(place) != @state_at(start) {
      done.push(Stretch { state: @state_at(start), start, end: place })
      start = place
    }
  }

  done.push(Stretch { state: @state_at(start), start, end: first + @sweep.size })
  done
}

// Where the first stretch starts. Any places before that belong to the last.
fn Chart.first_start(self) -> Int {
  claim 0 <= result < @sweep.size and (@sweep.goes_round() or result == 0)
  claim every place in 0..result { @state_at(place) == @state_at(@sweep.size - 1) }
  claim if @sweep.goes_round() and @state_at(result) == @state_at(@sweep.size - 1) {
    result == 0 and every place in 0..@sweep.size { @state_at(place) == @state_at(0) }
  }

  if not @sweep.goes_round() { return 0 }

  last_state = @state_at(@sweep.size - 1)
  for place in 0..@sweep.size {
    if @state_at(place) != last_state { return place }
  }

  0
}

// The stretch's first place that has its greatest unwanted charge. It's none if the stretch is off.
pub fn Chart.worst_place(self, stretch: Stretch) -> Int? {
  proved require @is_run(stretch)
  claim (result is none) == (stretch.state == :off)
  claim if result is some(worst) {
    stretch.has(worst)
      and (every place in stretch.start..worst { @unwanted_at(place) < @unwanted_at(worst) })
      and every place in worst..stretch.end { @unwanted_at(place) <= @unwanted_at(worst) }
  }

  if stretch.state == :off { return none }

  var worst = stretch.start
  for place in stretch.start + 1..stretch.end {
    if @unwanted_at(place) > @unwanted_at(worst) { worst = place }
  }

  worst
}

pub data Safest { angle: Angle, room: Angle }

// A place in a stretch.
pub data Spot { stretch: Stretch, place: Int }

pub spec fn Chart.room_of(self, stretch: Stretch, place: Int) -> Int {
  if @sweep.goes_round() and stretch.end - stretch.start == @sweep.size { return 18_000 }
  min(
    @sweep.turned(place) - @sweep.turned(stretch.start),
    @sweep.turned(stretch.end - 1) - @sweep.turned(place),
  )
}

// More room comes first, then less unwanted charge, and then being swept earlier.
spec fn Chart.beats(self, stretch: Stretch, place: Int, other: Spot) -> Bool {
  (room, other_room) = (@room_of(stretch, place), @room_of(other.stretch, other.place))
  (order, other_order) = (@sweep.order_of(place), @sweep.order_of(other.place))
  (unwanted, other_unwanted) = (@amount_of(order), @amount_of(other_order))
  room > other_room
    or (room == other_room and unwanted < other_unwanted)
    or (room == other_room and unwanted == other_unwanted and order < other_order)
}

spec fn Chart.amount_of(self, order: Int) -> Int {
  if @readings.get(order) is some(some(reading)) { reading.unwanted } else { 0 }
}

// How far a spot is from the nearer end of its stretch. A whole circle has no ends.
fn Chart.room_at(self, spot: Spot) -> Int {
  claim result == @room_of(spot.stretch, spot.place)

  (start, end) = (spot.stretch.start, spot.stretch.end)
  if @sweep.goes_round() and end - start == @sweep.size { return angle.full_turn / 2 }

  here = @sweep.distance_to(spot.place)
  min(here - @sweep.distance_to(start), @sweep.distance_to(end - 1) - here)
}

// The safest spot has the lowest.
fn Chart.rank(self, spot: Spot) -> (Int, Charge, Int) {
  (-@room_at(spot), @unwanted_at(spot.place), @sweep.order_at(spot.place))
}

fn Chart.safest_in(self, stretch: Stretch) -> Spot {
  proved require stretch.start < stretch.end
  claim result.stretch == stretch and stretch.has(result.place)
  claim every place in stretch.start..stretch.end { not @beats(stretch, place, result) }

  var best = Spot { stretch, place: stretch.start }
  for place in stretch.start + 1..stretch.end {
    next = Spot { stretch, place }
    if @rank(next) < @rank(best) { best = next }
  }

  best
}

fn Chart.safest_spot(self, stretches: [Stretch]) -> Spot? {
  proved require every stretch in stretches { stretch.start < stretch.end }
  claim (result is none) == every stretch in stretches { stretch.state != :clear }
  claim if result is some(best) {
    stretches.has(best.stretch) and best.stretch.state == :clear and best.stretch.has(best.place)
  }

  claim every stretch in stretches {
    if stretch.state == :clear and result is some(best) {
      every place in stretch.start..stretch.end { not @beats(stretch, place, best) }
    }
  }

  var best: Spot? = none
  for stretch in stretches {
    if stretch.state != :clear { continue }
    next = @safest_in(stretch)
    if best is some(earlier) and @rank(earlier) < @rank(next) { continue }
    best = next
  }

  best
}

// There's a safest angle if any stretch is clear. It's in one of those, and none has more room.
pub spec fn Chart.is_safest(self, safest: Safest?, stretches: [Stretch]) -> Bool {
  best = safest else return every stretch in stretches { stretch.state != :clear }
  (any stretch in stretches {
    stretch.state == :clear and any place in stretch.start..stretch.end {
      best.angle == @sweep.angle_of(place) and best.room.hundredths == @room_of(stretch, place)
    }
  })
    and every stretch in stretches {
      every place in stretch.start..stretch.end {
        if stretch.state == :clear { @room_of(stretch, place) <= best.room.hundredths }
      }
    }
}

pub fn Chart.safest(self) -> Safest? {
  claim @is_safest(result, @stretches())

  best = try @safest_spot(@stretches())
  Safest { angle: @sweep.angle_at(best.place), room: Angle { hundredths: @room_at(best) } }
}
