fn listed(text: Str) -> Text? { (try parse_list(text)).map(angle => "{angle}").join(" ") }

test "angles and ranges are tried in the order that they're given" {
  expect listed("200,22.5, 90:180:30,0.01") == "200 22.5 90 120 150 180 0.01"
  expect listed("0:10:4") == "0 4 8"
}

test "an angle is tried once, however it's written" {
  expect listed("-90:360:90") == "270 0 90 180"
  expect listed("0:90000000000000000:180") == "0 180"
}

test "the finest range has every angle" { expect parse_list("0:360:0.01")?.size == 36_000 }

test "a bad list is refused" {
  expect listed(each("", "1,", "x", "0.001", "0:90", "0:90:0", "90:0:10", "0:90:-1")) is none
}

test "each angle's preview has a name of its own" {
  expect parse_list("7,22.5,22.05")?.map(angle => angle.preview_name())
    == ["angle-007.png", "angle-022.50.png", "angle-022.05.png"]
}
