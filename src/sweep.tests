import ./angle { AnyRange, written }

fn swept(text: Str) -> (Text, Bool)? {
  sweep = try parse(text)
  (sweep.angles().map(angle => "{angle}").join(" "), sweep.goes_round())
}

test "a sweep stops short of a whole turn" {
  expect swept("-90:1000:90") == ("270 0 90 180", true)
  expect swept("0:360:119.99") == ("0 119.99 239.98 359.97", true)
  expect swept("-90000000000000000:90000000000000000:180") == ("0 180", true)
  expect parse("0:360:0.01")?.size == 36_000
}

test "a sweep goes round if one more step would reach or pass a whole turn" {
  expect swept("10:250:120") == ("10 130 250", true)
  expect swept("10:249.99:120") == ("10 130", false)
  expect swept("0:359:119.99") == ("0 119.99 239.98", false)
  expect swept("5:5:1") == ("5", false)
  expect swept("5:5:90000000000000000") == ("5", true)
}

test "a sweep has to be one range" {
  expect swept(each("", "10", "0:90", "0:90:0", "90:0:10", "0:9:0.001", "0:9:1,20", "0:9:1,0:9:1"))
    is none
}

test "any sweep has the angles that stepping through it does" (range: AnyRange) {
  (first, step) = (Int(range.first), Int(range.step) + 1)
  last = first + step * range.steps + range.past_last % step
  var expected = List<Int>(), next = first
  while next <= last and next < first + 36_000 {
    expected.push(next.floor_mod(36_000))
    next += step
  }

  sweep = parse("{written(first)}:{written(last)}:{written(step)}") else panic("it's a range")
  expect sweep.angles().map(angle => Int(angle.hundredths)) == expected
  expect sweep.goes_round() == (next >= first + 36_000)
}

test "a step is written with no more places than it needs" {
  expect [1, 10, 254, 1000, 50_000].map(step => step_text(step))
    == ["0.01", "0.1", "2.54", "10", "500"]
}
