// Camera angles, and the lists and ranges of them that the options give. At 0, north is at the top
// of the sensor and east is at its left. At 90, east is at the top.

pub const full_turn = 36_000

pub type Degrees = Decimal(2)

pub data Angle { hundredths: Int where 0 <= it < full_turn }

pub fn Angle.degrees(self) -> F64 { F64(@hundredths) / 100.0 }

// How far it is to another angle, going the way that a sweep does.
pub spec fn Angle.turn_to(self, other: Angle) -> Int {
  (other.hundredths - @hundredths).floor_mod(full_turn)
}

Angle is Shown {
  fn text(self) -> Text { "{@degrees()}" }
}

// Returns a name such as angle-007.png or angle-022.50.png.
pub fn Angle.preview_name(self) -> Text {
  decimals = if @hundredths % 100 == 0 { "" } else { ".{(@hundredths % 100).zero_pad(2)}" }
  "angle-{(@hundredths / 100).zero_pad(3)}{decimals}.png"
}

// In hundredths of a degree.
pub data Range { first: Int, last: Int, step: Int } where first <= last and step > 0

// Where a range is after some steps, within one turn.
pub spec fn Range.after(self, steps: Int) -> Int { (@first + @step * steps).floor_mod(full_turn) }

spec fn Range.has(self, angle: Angle) -> Bool {
  any steps in 0..(@last - @first) / @step + 1 { @after(steps) == angle.hundredths }
}

spec fn has_no_repeats(angles: [Angle]) -> Bool {
  every j in 0..angles.size {
    every i in 0..j { angles[i] != angles[j] }
  }
}

// Reads a list such as `0,22.5,90:180:30`, where the last part goes from 90 to 180 in steps of 30.
// An angle that comes up again, even a whole turn later, is only listed the first time.
pub fn parse_list(text: Str) -> List<Angle>? {
  claim (result is none) == any part in text.split(',') { parse_range(part) is none }
  claim if result is some(angles) {
    every angle: Angle {
      angles.has(angle)
        == any part in text.split(',') { parse_range(part) is some(range) and range.has(angle) }
    }
  }

  claim if result is some(angles) { has_no_repeats(angles) }

  parts = text.split(',').list()
  var ranges = List<Range>()
  for at, part in parts {
    invariant ranges.size == at and every i, range in ranges { parse_range(parts[i]) == range }

    ranges.push(try parse_range(part))
  }

  angles_in(ranges)
}

fn angles_in(ranges: [Range]) -> List<Angle> {
  claim every angle: Angle {
    result.has(angle) == any range in ranges { range.has(angle) }
  }

  claim has_no_repeats(result)

  var angles = Set<Angle>()
  for at, range in ranges {
    invariant every angle: Angle {
      angles.has(angle) == any done in ranges[..at] { done.has(angle) }
    }

    range.add_to(edit angles)
  }

  angles.keys()
}

fn Range.add_to(self, edit angles: Set<Angle>) {
  claim every angle: Angle {
    angles.has(angle) == ((old angles).has(angle) or @has(angle))
  }

  // After a full turn's worth of steps, a range only repeats itself.
  count = Int(min((i128(@last) - @first) / @step + 1, full_turn))
  for steps in 0..count {
    invariant every angle: Angle {
      angles.has(angle)
        == ((old angles).has(angle) or any done in 0..steps { @after(done) == angle.hundredths })
    }

    hundredths = i128(@first) + i128(@step) * steps
    angles.add(Angle { hundredths: Int(hundredths.floor_mod(full_turn)) })
  }

  prove every steps in 0..(@last - @first) / @step + 1 {
    @after(steps) == @after(steps % full_turn)
  }
}

// A single angle is a range that ends where it starts.
pub fn parse_range(text: Str) -> Range? {
  var numbers = List<Int>()
  for word in text.split(':') { numbers.push((try Degrees.read(word.trim())).units) }
  match numbers {
    [only] => Range { first: only, last: only, step: 1 }
    [first, last, step] if first <= last and step > 0 => Range { first, last, step }
    else => none
  }
}
