// Camera angles. At 0, north is at the top of the sensor and east is at its left. At 90, east is at
// the top.

pub const full_turn = 36_000

type Degrees = Decimal(2)

pub data Angle { hundredths: Int where 0 <= it < full_turn }

pub fn Angle.degrees(self) -> F64 { F64(@hundredths) / 100.0 }

// How far it is to another angle, going the way that a sweep does.
pub spec fn Angle.turn_to(self, other: Angle) -> Int {
  (other.hundredths - @hundredths).floor_mod(full_turn)
}

Angle is Shown {
  fn text(self) -> Text { "{@degrees()}" }
}

// Returns a name such as angle-007.png or angle-022.50.png.
pub fn Angle.preview_name(self) -> Text {
  decimals = if @hundredths % 100 == 0 { "" } else { ".{(@hundredths % 100).zero_pad(2)}" }
  "angle-{(@hundredths / 100).zero_pad(3)}{decimals}.png"
}

// In hundredths of a degree.
data Range { first: Int, last: Int, step: Int } where first <= last and step > 0

// Where a range is after some steps, within one turn.
spec fn Range.after(self, steps: Int) -> Int { (@first + @step * steps).floor_mod(full_turn) }

spec fn Range.has(self, angle: Angle) -> Bool {
  any steps in 0..(@last - @first) / @step + 1 { @after(steps) == angle.hundredths }
}

spec fn has_no_repeats(angles: [Angle]) -> Bool {
  every j in 0..angles.size {
    every i in 0..j { angles[i] != angles[j] }
  }
}

// Reads a list such as `0,22.5,90:180:30`, where the last part goes from 90 to 180 in steps of 30.
// An angle that comes up again, even a whole turn later, is only listed the first time.
pub fn parse_list(text: Str) -> List<Angle>? {
  claim (result is none) == any part in text.split(',') { parse_range(part) is none }
  claim if result is some(angles) {
    every angle: Angle {
      angles.has(angle)
        == any part in text.split(',') { parse_range(part) is some(range) and range.has(angle) }
    }
  }

  claim if result is some(angles) { has_no_repeats(angles) }

  parts = text.split(',').list()
  var ranges = List<Range>()
  for at, part in parts {
    invariant ranges.size == at and every i, range in ranges { parse_range(parts[i]) == range }

    ranges.push(try parse_range(part))
  }

  angles_in(ranges)
}

fn angles_in(ranges: [Range]) -> List<Angle> {
  claim every angle: Angle {
    result.has(angle) == any range in ranges { range.has(angle) }
  }

  claim has_no_repeats(result)

  var angles = Set<Angle>()
  for at, range in ranges {
    invariant every angle: Angle {
      angles.has(angle) == any done in ranges[..at] { done.has(angle) }
    }

    range.add_to(edit angles)
  }

  angles.keys()
}

fn Range.add_to(self, edit angles: Set<Angle>) {
  claim every angle: Angle {
    angles.has(angle) == ((old angles).has(angle) or @has(angle))
  }

  // After a full turn's worth of steps, a range only repeats itself.
  count = Int(min((i128(@last) - @first) / @step + 1, full_turn))
  for steps in 0..count {
    invariant every angle: Angle {
      angles.has(angle)
        == ((old angles).has(angle) or any done in 0..steps { @after(done) == angle.hundredths })
    }

    hundredths = i128(@first) + i128(@step) * steps
    angles.add(Angle { hundredths: Int(hundredths.floor_mod(full_turn)) })
  }

  prove every steps in 0..(@last - @first) / @step + 1 {
    @after(steps) == @after(steps % full_turn)
  }
}

// A single angle is a range that ends where it starts.
fn parse_range(text: Str) -> Range? {
  var numbers = List<Int>()
  for word in text.split(':') { numbers.push((try Degrees.read(word.trim())).units) }
  match numbers {
    [only] => Range { first: only, last: only, step: 1 }
    [first, last, step] if first <= last and step > 0 => Range { first, last, step }
    else => none
  }
}

// The angles of one range, as far as they stop short of a whole turn. Each has a place, which
// counts from 0.
pub type Sweep { first: Angle, pub readonly step: Int, pub readonly size: Int }
  claim @step > 0 and @size > 0 and @step * (@size - 1) < full_turn

// The sweep has the range's angles in order, up to its last or to the last before a whole turn.
spec fn Sweep.follows(self, range: Range) -> Bool {
  (reached, next) = (range.step * (@size - 1), range.step * @size)
  (every place in 0..@size { @angle_at(place).hundredths == range.after(place) })
    and range.first + reached <= range.last
    and reached < full_turn
    and (range.first + next > range.last or next >= full_turn)
    and @goes_round() == (next >= full_turn)
}

// Reads FIRST:LAST:STEP. A lone number is refused, since it might be meant as the step.
pub fn parse_sweep(text: Str) -> Sweep? {
  claim (result is none) == (not text.has(':') or parse_range(text) is none)
  claim if result is some(sweep) { parse_range(text) is some(range) and sweep.follows(range) }

  if not text.has(':') { return none }
  range = try parse_range(text)
  span = Int(min(i128(range.last) - range.first, full_turn - 1))
  Sweep {
    first: Angle { hundredths: range.first.floor_mod(full_turn) },
    step: range.step,
    size: span / range.step + 1,
  }
}

// A step in hundredths of a degree, as `--sweep` would be given it. It may be more than a turn.
pub fn step_text(step: Int) -> Text { Degrees.units(step).text().without_trailing_zeros() }

// Whether one more step would reach or pass a whole turn.
pub fn Sweep.goes_round(self) -> Bool { @step * @size >= full_turn }

// Places from `size` on are the same angles again, a whole turn later.
pub fn Sweep.wrap(self, place: Int) -> Int {
  require 0 <= place < 2 * @size

  if place < @size { place } else { place - @size }
}

pub spec fn Sweep.turned(self, place: Int) -> Int {
  if place < @size { @step * place } else { full_turn + @step * (place - @size) }
}

// How far a place is from the first, in hundredths of a degree. The step into a second turn may be
// shorter than the others.
pub fn Sweep.distance_to(self, place: Int) -> Int {
  require 0 <= place < 2 * @size
  claim result == @turned(place)

  @step * @wrap(place) + if place < @size { 0 } else { full_turn }
}

pub spec fn Sweep.angle_of(self, place: Int) -> Angle {
  opaque
  Angle { hundredths: (@first.hundredths + @turned(place)).floor_mod(full_turn) }
}

pub fn Sweep.angle_at(self, place: Int) -> Angle {
  claim result == @angle_of(place)

  Angle { hundredths: (@first.hundredths + @distance_to(place)) % full_turn }
}

pub fn Sweep.angles(self) -> List<Angle> {
  claim result.size == @size and every place, angle in result { angle == @angle_of(place) }

  List.filled_by(@size, place => @angle_at(place))
}

// Less than a turn's worth of places are in order around the circle, so no two have the same angle.
pub proof fn places_keep_order(sweep: Sweep, earlier: Int, later: Int) {
  require 0 <= earlier <= later < min(earlier + sweep.size, 2 * sweep.size)

  spec turn = sweep.angle_of(earlier).turn_to(sweep.angle_of(later))
  claim turn == sweep.turned(later) - sweep.turned(earlier) and (turn == 0) == (earlier == later)
}
