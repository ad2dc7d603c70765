// Bad options and bad files, which exit with 2.
import server/scenarios { run_command, write_file }
import ../main { Setup, close_pair, full_column, quasar_field, refusal, with_tool }

test "a bad option is refused" with scenarios {
  with_tool(() => {
    expect full_column.run("--center 10") == refusal("--center has to be RA,DEC in degrees")
    expect full_column.run("--aperture 0.5")
      == refusal("--aperture has to be from 1 to 32768 pixels")
    expect full_column.run("--angles 1:2").exit_code == 2
    for seconds in ["0", "-1", "nan", "inf"] {
      expect Setup { ..full_column, seconds }.run().exit_code == 2
    }

    expect Setup { ..full_column, seconds: "1e15" }.run()
      == refusal("with bright, the exposure has more than 2^62 electrons")
  })
}

test "a bad sweep or limit is refused by name" with scenarios {
  with_tool(() => {
    expect full_column.run("--sweep 0:90:10") == refusal("--sweep needs --limit")
    for value in ["1.5", "-1", "2.555%"] {
      expect full_column.run("--limit {value}") == refusal(
        "--limit has to be whole electrons from 0 to 2^62, or from 0% to 10000% with at most two decimal places"
      )
    }

    for value in ["5", "0:90:0", "0:90:10,100"] {
      expect full_column.run("--limit 1 --sweep {value}")
        == refusal("--sweep has to be one range like 0:360:0.25, with at most two decimal places")
    }
  })
}

test "a sky that isn't a finite number is refused by name" with scenarios {
  with_tool(() => {
    for value in ["dark", "nan", "inf", "-inf", "1e999", "18,5"] {
      result = close_pair.run("--sky {value}")
      expect result.exit_code == 2 and result.stdout == "" and result.stderr.contains("--sky")
    }
  })
}

test "a sky is refused by name if it takes the exposure past its limit" with scenarios {
  settings = "width 30\nheight 20\ncapacity 4611686018427387904\nsupports none"
  with_tool(() => {
    for value in ["-14", "-1e308"] {
      expect quasar_field("quasar, 10, 0, -21", settings).run("--angles 0 --sky {value}")
        == refusal("with --sky, the exposure has more than 2^62 electrons")
    }

    expect quasar_field("quasar, 10, 0, -22", settings).run("--angles 0 --sky -14")
      == refusal("with quasar, the exposure has more than 2^62 electrons")
  })
}

// The sky gives each of four pixels 2^60 electrons. The star gives none, and then one.
test "the stars and the sky may come to just 2^62" with scenarios {
  settings = "width 2\nheight 2\ncapacity 9\nsupports none"
  dark_star = Setup {
    ..quasar_field("quasar, 10, 0, 99", settings, full_column.blur),
    seconds: "{1 << 60}",
  }

  options = "--angles 0 --aperture 1 --sky 20"
  with_tool(() => {
    expect dark_star.run(options).stdout.contains(" 36  {(1 << 62) - 36}     9\n")
    expect Setup { ..dark_star, stars: "quasar, 10, 0, 65" }.run(options)
      == refusal("with --sky, the exposure has more than 2^62 electrons")
  })
}

test "a mistake in a file is reported with its place" with scenarios {
  with_tool(() => {
    expect Setup { ..full_column, target: "other" }.run()
      == refusal("stars: no star is named other")
    expect run_command(full_column.arguments("", stars_path: "x"))
      == refusal("\"x\": no such file or folder")
    expect Setup { ..full_column, blur: "0 1\n\n2 -1" }.run()
      == refusal("blur:3: the brightness can't be negative")
  })
}

test "a target that's listed twice is refused" with scenarios {
  stars = "quasar, 10, 0, 17\nglare, 10, 0.005, 9\nquasar, 10.001, 0, 18\n"
  settings = "width 20\nheight 20\ncapacity 10000\nsupports none"
  with_tool(() => {
    expect quasar_field(stars, settings).run("--angles 0")
      == refusal("stars: more than one star is named quasar")
  })
}

test "a blur with a very narrow core is refused, even if it has a halo" with scenarios {
  stars = "quasar, 10, 0, 17\nglare, 10, 0.002, 10\n"
  settings = "width 60\nheight 60\ncapacity 100000\nsupports none"
  profile = each("0 1\n0.2 0.00001\n20 0.00001\n21 0\n", "0 1\n0.15 1e-6\n60 1e-6\n61 0\n")
  with_tool(() => {
    expect quasar_field(stars, settings, profile).run("--angles 0")
      == refusal("blur: the profile is too narrow to sample")
  })
}

// Changes one byte of the text, or cuts it off there.
fn damaged(text: Str, position: u8, new_byte: u8?) -> List<u8> {
  var bytes = copy text.bytes
  index = Int(position) % bytes.size
  if new_byte is some(byte) { bytes[index] = byte } else { bytes.truncate(index) }
  bytes
}

test "a damaged file is used or refused, without a panic" (
  is_camera: Bool,
  position: u8,
  new_byte: u8?,
) with scenarios {
  with_tool(() => {
    (name, text) = if is_camera {
      ("camera", full_column.camera)
    } else {
      ("stars", full_column.stars)
    }

    full_column.write_files()
    write_file(name, damaged(text, position, new_byte))
    expect run_command(full_column.arguments("--angles 10")).exit_code <= 2
  })
}
