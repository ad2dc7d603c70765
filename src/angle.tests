pub fn degrees(n: Int) -> Angle { Angle { hundredths: 100 * n } }

fn listed(text: Str) -> Text? { (try parse_list(text)).map(angle => "{angle}").join(" ") }

test "angles and ranges are tried in the order that they're given" {
  expect listed("200,22.5, 90:180:30,0.01") == "200 22.5 90 120 150 180 0.01"
  expect listed("0:10:4") == "0 4 8"
}

test "an angle is tried once, however it's written" {
  expect listed("-90:360:90") == "270 0 90 180"
  expect listed("0:90000000000000000:180") == "0 180"
}

test "the finest range has every angle" { expect parse_list("0:360:0.01")?.size == 36_000 }

test "a bad list is refused" {
  expect listed(each("", "1,", "x", "0.001", "0:90", "0:90:0", "90:0:10", "0:90:-1")) is none
}

test "each angle's preview has a name of its own" {
  expect parse_list("7,22.5,22.05")?.map(angle => angle.preview_name())
    == ["angle-007.png", "angle-022.50.png", "angle-022.05.png"]
}

pub type StepCount = Int where 0 <= it <= 20
pub data AnyRange { first: i32, step: u16, steps: StepCount, past_last: u16 }

pub fn written(hundredths: Int) -> Text { (F64(hundredths) / 100.0).to_fixed(2) }

test "any ranges give the angles that stepping through them does" (ranges: List<AnyRange>) {
  var parts: List<Text> = ["0"], expected: List<Int> = [0]
  for range in ranges {
    (first, step) = (Int(range.first), Int(range.step) + 1)
    last = first + step * range.steps + range.past_last % step
    parts.push("{written(first)}:{written(last)}:{written(step)}")
    for steps in 0..=range.steps {
      _ = expected.push_unique((first + step * steps).floor_mod(36_000))
    }
  }

  expect parse_list(parts.join(","))?.map(angle => Int(angle.hundredths)) == expected
}
