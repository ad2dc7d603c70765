// What the three input files have in common: comments, numbers and how a mistake is reported.

// The line is none if the mistake is in the file as a whole.
pub data Mistake { line: Int?, message: Text }

// A line that isn't blank, without its comment.
pub data Line { number: Int, text: Str }

pub fn lines(text: Str) -> List<Line> { read_lines(text, line => line) }

// The lines that are all comment, as they'd be read without their leading `#` signs.
pub fn commented_out(text: Str) -> List<Line> {
  read_lines(text, line => if line.starts_with("#") { line[line.bytes.skip(0, "#")..] } else { "" })
}

// `part_of` picks what to read of each line, whose leading blanks are gone.
fn read_lines(text: Str, part_of: fn(Str) -> Str) -> List<Line> {
  var found = List<Line>(), number = 0

  // LF, CR LF and a lone CR each end one line, but `Str.lines` only knows the first two.
  for piece in text.trim_prefix("\u{feff}").lines() {
    for line in piece.split('\r') {
      number += 1
      content = part_of(line.trim_start()).cut('#').0.trim()
      if not content.is_empty() { found.push(Line { number, text: content }) }
    }
  }

  found
}

pub fn Line.mistake(self, message: Str) -> Mistake { Mistake { line: @number, message } }

pub fn Line.finite_number(self, name: Str, word: Str) -> F64 {
  if word.trim().to_float() is some(number) and number.is_finite() { return number }
  fail @mistake("{name} has to be a number")
}

pub fn Line.number_between(self, name: Str, word: Str, low: F64, high: F64) -> F64 {
  if word.trim().to_float() is some(number) and low <= number <= high { return number }
  fail @mistake("{name} has to be a number from {low} to {high}")
}

test "comments, blank lines and a byte-order mark are skipped" {
  expect lines("\u{feff}a 1 # one\r\n\n  # two\n b")
    == [Line { number: 1, text: "a 1" }, Line { number: 4, text: "b" }]
}

test "a line that's commented out loses one run of signs, and keeps its number" {
  expect commented_out("\u{feff}#a\nb # c\n#\n \t## d # e\n# # f")
    == [Line { number: 1, text: "a" }, Line { number: 4, text: "d" }]
}

test "a number has to be finite" {
  line = Line { number: 3, text: "" }
  word = each("nan", "inf", "1e999", "", "1 2")
  expect line.finite_number("x", word) fails Mistake { line: 3, message: "x has to be a number" }
  expect line.number_between("x", word, 0.0, 9.0) fails Mistake { .. }
}
