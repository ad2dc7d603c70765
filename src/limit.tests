fn state(text: Str, unwanted: u64, signal: u64, is_saturated: Bool = false) -> State {
  (parse(text) else panic("it's a limit")).state_of(Reading { signal, unwanted, is_saturated })
}

test "a limit is whole electrons up to 2^62, or a percentage up to 10000" {
  expect parse("0") == :electrons(0) and parse("4611686018427387904") == :electrons(1 << 62)
  expect parse("0%") == :of_signal(0) and parse("10000%") == :of_signal(1_000_000)
  expect parse("2.5%") == :of_signal(250) and parse("0.01%") == :of_signal(1)
}

test "a bad limit is refused" {
  expect parse(each("", "x", "1.5", "-1", "4611686018427387905", "99999999999999999999")) is none
  expect parse(each("%", "5%%", "%5", "-0.01%", "2.555%", "10000.01%", "nan%")) is none
}

test "an angle has the first state that fits" {
  expect Limit.electrons(5).state_of(none) == :off
  expect state("5", 6, 100, is_saturated: each(false, true)) == :blocked
  expect state("5", 5, 100, is_saturated: true) == :saturated
  expect state("5", 5, 100) == :clear
}

test "a percentage is compared exactly" {
  expect state("2.5%", 25, 1000) == :clear and state("2.5%", 25, 999) == :blocked
  expect state("0.07%", 7, 10_000) == :clear and state("0.07%", 8, 11_428) == :blocked
  expect state("100%", 1 << 61, 1 << 61) == :clear
  expect state("100%", 1 << 61, (1 << 61) - 1) == :blocked
  expect state("10000%", 1 << 61, 1 << 61) == :clear
}

test "with no signal, a percentage accepts no unwanted charge" {
  limit = each("0%", "10000%")
  expect state(limit, 0, 0) == :clear and state(limit, 1, 0) == :blocked
}
