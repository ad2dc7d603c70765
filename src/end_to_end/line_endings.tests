// LF, CR LF and a lone CR each end one line, in all three files.
import random
import server/scenarios { CommandResult }
import ../main { Setup, full_column, quasar_field, refusal, with_tool }

test "stars on lines that end in CR alone are exposed, even after a comment" with scenarios {
  stars = "quasar, 10, 0, 17\n# The catalog\rglare, 10, 0.005, 8.5\rfaint, 10.003, 0, 18\r"
  settings = "width 60\nheight 60\ncapacity 10000\nsupports none"
  report = """
    angle  unwanted  signal  on_sensor     lost   peak
        0    306875    1585    2452565  1530723  10000
       90         0    1585    2734940  1248348  10000

    The stars give 3983288 electrons in all.
    Recommended angle: 90 (0 unwanted electrons, 1585 from the target)

    """
  with_tool(() => {
    expect quasar_field(stars, settings).run("--angles 0,90") == CommandResult { stdout: report }
  })
}

test "a mistake's line is counted by LF, CR LF and CR alone" with scenarios {
  setup = Setup {
    ..full_column,
    stars: "# The catalog\r\nfaint, 10, 0, 17\r\rglare, 10, north, 8.5\n",
    camera: "# Ours\r" + full_column.camera.replace("\n", "\r"),
    blur: "# Measured\r0 1\r3 0\r",
  }

  with_tool(() => {
    expect setup.run() == refusal("stars:4: ra has to be from 0 to 360, and dec from -90 to 90")
  })
}

// Puts blank lines and comments among the lines, and one time in five a mistake.
fn with_clutter(edit rng: random.Rng, text: Str) -> List<Text> {
  var lines = text.lines().map(line => if rng.below(3) == 0 { "{line} # why" } else { "{line}" })
  for _ in 0..rng.below(5) {
    lines.insert(rng.below(lines.size + 1), ["", " ", "# Ours", "#1, 10, 0, 20"][rng.below(4)])
  }

  if rng.below(5) == 0 { lines.insert(rng.below(lines.size + 1), "oops") }
  lines
}

fn with_any_endings(edit rng: random.Rng, lines: [Text]) -> Text {
  var text = ""
  for line in lines {
    text.add(line)

    // An LF right after a CR would be the rest of that ending, and not one of its own.
    text.add(["\r", "\r\n", "\n"][rng.below(if text.ends_with("\r") { 2 } else { 3 })])
  }

  text
}

test "how the lines end changes no report, warning or refusal" (seed: u64) with scenarios {
  var rng = random.new(seed)
  stars = with_clutter(edit rng, full_column.stars)
  camera = with_clutter(edit rng, full_column.camera)
  blur = with_clutter(edit rng, full_column.blur)
  with_lf = Setup {
    ..full_column,
    stars: stars.join("\n"),
    camera: camera.join("\n"),
    blur: blur.join("\n"),
  }

  mixed = Setup {
    ..full_column,
    stars: with_any_endings(edit rng, stars),
    camera: with_any_endings(edit rng, camera),
    blur: with_any_endings(edit rng, blur),
  }

  with_tool(() => { expect mixed.run("--angles 0") == with_lf.run("--angles 0") })
}
