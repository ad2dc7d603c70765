// Camera angles. At 0, north is at the top of the sensor and east is at its left. At 90, east is at
// the top.

const full_turn = 36_000

type Degrees = Decimal(2)

pub data Angle { hundredths: Int where 0 <= it < full_turn }

pub fn Angle.degrees(self) -> F64 { F64(@hundredths) / 100.0 }

Angle is Shown {
  fn text(self) -> Text { "{@degrees()}" }
}

// Returns a name such as angle-007.png or angle-022.50.png.
pub fn Angle.preview_name(self) -> Text {
  decimals = if @hundredths % 100 == 0 { "" } else { ".{(@hundredths % 100).zero_pad(2)}" }
  "angle-{(@hundredths / 100).zero_pad(3)}{decimals}.png"
}

// Reads a list such as `0,22.5,90:180:30`, where the last part goes from 90 to 180 in steps of 30.
// An angle that comes up again, even a whole turn later, is only listed the first time.
pub fn parse_list(text: Str) -> List<Angle>? {
  var angles = Set<Angle>()
  for part in text.split(',') {
    (first, last, step) = try parse_range(part)

    // After this many steps, a range only repeats itself.
    for count in 0..full_turn {
      hundredths = i128(first) + i128(step) * count
      if hundredths > last { break }
      angles.add(Angle { hundredths: Int(hundredths.floor_mod(full_turn)) })
    }
  }

  angles.keys()
}

// A single angle is a range that ends where it starts.
fn parse_range(text: Str) -> (Int, Int, Int)? {
  var numbers = List<Int>()
  for word in text.split(':') { numbers.push((try Degrees.read(word.trim())).units) }
  match numbers {
    [only] => (only, only, 1)
    [first, last, step] if first <= last and step > 0 => (first, last, step)
    else => none
  }
}
