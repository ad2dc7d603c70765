// The angles that a sweep steps through, which are numbered in two ways.
//
// An angle's *order* says when it's swept, and counts from 0 up to the sweep's size. Each angle has
// just one. A *place* counts in the same way, but carries on into a second turn, so that a stretch
// which runs past the last angle and on to the first is still one range of numbers. So the angle
// with order n is at place n, and again at place n + size.
import ./angle { Angle, Degrees, Range, full_turn, parse_range }

// The angles of one range, as far as they stop short of a whole turn.
pub type Sweep { first: Angle, pub readonly step: Int, pub readonly size: Int }
  claim @step > 0 and @size > 0 and @step * (@size - 1) < full_turn

// The sweep has the range's angles in order, up to its last or to the last before a whole turn.
spec fn Sweep.follows(self, range: Range) -> Bool {
  (reached, next) = (range.step * (@size - 1), range.step * @size)
  (every order in 0..@size { @angle_at(order).hundredths == range.after(order) })
    and range.first + reached <= range.last
    and reached < full_turn
    and (range.first + next > range.last or next >= full_turn)
    and @goes_round() == (next >= full_turn)
}

// Reads FIRST:LAST:STEP. A lone number is refused, since it might be meant as the step.
pub fn parse(text: Str) -> Sweep? {
  claim (result is none) == (not text.has(':') or parse_range(text) is none)
  claim if result is some(sweep) { parse_range(text) is some(range) and sweep.follows(range) }

  if not text.has(':') { return none }
  range = try parse_range(text)
  span = Int(min(i128(range.last) - range.first, full_turn - 1))
  Sweep {
    first: Angle { hundredths: range.first.floor_mod(full_turn) },
    step: range.step,
    size: span / range.step + 1,
  }
}

// A step in hundredths of a degree, as `--sweep` would be given it. It may be more than a turn.
pub fn step_text(step: Int) -> Text { Degrees.units(step).text().without_trailing_zeros() }

// Whether one more step would reach or pass a whole turn.
pub fn Sweep.goes_round(self) -> Bool { @step * @size >= full_turn }

pub spec fn Sweep.order_of(self, place: Int) -> Int {
  if place < @size { place } else { place - @size }
}

pub fn Sweep.order_at(self, place: Int) -> Int {
  require 0 <= place < 2 * @size

  if place < @size { place } else { place - @size }
}

pub spec fn Sweep.turned(self, place: Int) -> Int {
  if place < @size { @step * place } else { full_turn + @step * (place - @size) }
}

// How far a place is from the first, in hundredths of a degree. The step into a second turn may be
// shorter than the others.
pub fn Sweep.distance_to(self, place: Int) -> Int {
  require 0 <= place < 2 * @size
  claim result == @turned(place)

  @step * @order_at(place) + if place < @size { 0 } else { full_turn }
}

pub spec fn Sweep.angle_of(self, place: Int) -> Angle {
  opaque
  Angle { hundredths: (@first.hundredths + @turned(place)).floor_mod(full_turn) }
}

pub fn Sweep.angle_at(self, place: Int) -> Angle {
  claim result == @angle_of(place)

  Angle { hundredths: (@first.hundredths + @distance_to(place)) % full_turn }
}

pub fn Sweep.angles(self) -> List<Angle> {
  claim result.size == @size and every order, angle in result { angle == @angle_of(order) }

  List.filled_by(@size, order => @angle_at(order))
}

// Less than a turn's worth of places follow one another around the circle, so no two have the same
// angle.
pub proof fn places_follow_the_circle(sweep: Sweep, earlier: Int, later: Int) {
  require 0 <= earlier <= later < min(earlier + sweep.size, 2 * sweep.size)

  spec turn = sweep.angle_of(earlier).turn_to(sweep.angle_of(later))
  claim turn == sweep.turned(later) - sweep.turned(earlier) and (turn == 0) == (earlier == later)
}
