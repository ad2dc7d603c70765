// The angles that are tried: their readings, their previews and which is recommended.
import server/scenarios { CommandResult, read_file_bytes, write_file }
import ../main { Setup, flat_disk, full_column, overlapping_stars, quasar_field, with_tool }

test "it recommends an angle that takes the spill off the target" with scenarios {
  report = """
    angle  unwanted  signal  on_sensor   lost  peak
        0      8000     100      60600  39500  1000
       90         0     100      61100  39000  1000

    The stars give 100100 electrons in all.
    Recommended angle: 90 (0 unwanted electrons, 100 from the target)

    """
  with_tool(() => {
    expect full_column.run("--angles 0,90") == CommandResult { stdout: report }
  })
}

test "a cleaner angle isn't recommended if it takes the target off the sensor" with scenarios {
  with_tool(() => {
    result = full_column.run("--center 10.04,0 --angles 90,0")
    expect result.exit_code == 0 and result.stdout.contains("90       off     off")
    expect result.stdout.ends_with("angle: 0 (8000 unwanted electrons, 100 from the target)\n")
  })
}

test "the telescope points at the target, wherever that is in the list" with scenarios {
  with_tool(() => {
    listed_last = Setup { ..full_column, stars: "bright, 10, 0.02, 12.5\nfaint, 10, 0, 20\n" }
    expect listed_last.run("--angles 0,90") == full_column.run("--angles 0,90")
  })
}

// The spill fills the target's column, with 1,000 electrons a pixel. The smaller circle has 124 of
// that column's squares, and the larger has 1,280.
test "the circle has the radius that's asked for, and has to fit on the sensor" with scenarios {
  with_tool(() => {
    for (radius, unwanted) in [("1", 1938), ("10", 20_000)] {
      expect full_column.run("--angles 0 --aperture {radius}").stdout
        .ends_with("({unwanted} unwanted electrons, 100 from the target)\n")
    }

    expect full_column.run("--angles 0 --aperture 30.5").exit_code == 0
    expect full_column.run("--angles 0 --aperture 30.625").exit_code == 1
  })
}

test "of angles that tie, the first that's listed is recommended" with scenarios {
  with_tool(() => {
    expect full_column.run("--angles 0,270,90").stdout.contains("Recommended angle: 270 (0 ")
  })
}

test "an option that's given twice keeps the last" with scenarios {
  with_tool(() => {
    expect full_column.run("--angles 0 --angles 45") == full_column.run("--angles 45")
  })
}

// The field lies across zero hours, and one of its stars is behind the telescope.
test "an angle that comes up again is tried once, where it's first listed" with scenarios {
  stars = "quasar, 359.999, 60, 17\nglare, 0.003, 60, 9\nbehind, 180, -60, 10\n"
  settings = "width 60\nheight 60\ncapacity 10000\nsupports none"
  report = """
    angle  unwanted  signal  on_sensor     lost   peak
       90    126875    1141    2249067  1264404  10000
        0         0    1141    2287033  1226438  10000
     22.5         0    1141    2289576  1223895  10000

    The stars give 3513471 electrons in all.
    Recommended angle: 0 (0 unwanted electrons, 1141 from the target)

    """
  with_tool(() => {
    expect quasar_field(stars, settings).run("--angles 450,0,-270,360,22.5 --aperture 2")
      == CommandResult { stdout: report }
  })
}

test "an angle with a spike through the circle doesn't win by measuring less" with scenarios {
  settings = """
    width 100
    height 100
    capacity 100000
    supports 0
    spike_light 0.005
    spike_length 30
    spike_width 2
    spike_falloff 10
    """
  report = """
    angle  unwanted  signal  on_sensor  lost  peak
        0     39934      66    1001585     0   896
      100     40629      66    1001585     0   889

    The stars give 1001585 electrons in all.
    Recommended angle: 0 (39934 unwanted electrons, 66 from the target)

    """
  with_tool(() => {
    expect quasar_field(overlapping_stars, settings, flat_disk).run("--center 10,0 --angles 0,100")
      == CommandResult { stdout: report }
  })
}

test "even light reads about the same at every angle" with scenarios {
  settings = "width 100\nheight 100\ncapacity 100000\nsupports none"
  report = """
    angle  unwanted  signal  on_sensor  lost  peak
        0      2586       5    1001585     0   798
       10      2588       5    1001585     0   799
       20      2586       5    1001585     0   798
       30      2588       4    1001585     0   799
       40      2591       5    1001585     0   800

    The stars give 1001585 electrons in all.
    Recommended angle: 0 (2586 unwanted electrons, 5 from the target)

    """
  with_tool(() => {
    expect quasar_field(overlapping_stars, settings, flat_disk)
        .run("--center 10,0 --angles 0:40:10 --aperture 1")
      == CommandResult { stdout: report }
  })
}

test "a circle that touches either side of the sensor is measured whole" with scenarios {
  settings = "width 45\nheight 40\ncapacity 100000\nsupports none"
  report = """
    angle  unwanted  signal  on_sensor    lost  peak
        0     50477      81     496942  504643   798
       90       off     off     477017  524568   798
      180     50477      81     496938  504647   798

    The stars give 1001585 electrons in all.
    Recommended angle: 0 (50477 unwanted electrons, 81 from the target)

    """
  with_tool(() => {
    expect quasar_field(overlapping_stars, settings, flat_disk)
        .run("--center 10,0 --angles 0,90,180 --aperture 4.5")
      == CommandResult { stdout: report }
  })
}

test "it exits with 1 if no angle keeps the target on the sensor" with scenarios {
  with_tool(() => {
    result = full_column.run("--center 10.04,0 --angles 90,270")
    expect result.exit_code == 1
    expect result.stdout.ends_with("No angle that was tried keeps the target on the sensor.\n")
  })
}

test "each angle gets a preview, even if the target is off the sensor" with scenarios {
  with_tool(() => {
    expect full_column.run("--center 10.04,0 --angles 0,89.5").exit_code == 0
    for name in ["angle-000.png", "angle-089.50.png"] {
      expect read_file_bytes("out/{name}") is some(file) and file[1..4] == "PNG".bytes
    }
  })
}

test "it exits with 3 if a preview can't be saved" with scenarios {
  stars = "quasar, 10, 0, 17\nglare, 10, 0.005, 10.6\n"
  small_field = quasar_field(stars, "width 20\nheight 20\ncapacity 10000\nsupports none")
  with_tool(() => {
    write_file("out", "not a folder")
    for result in [full_column.run(), small_field.run("--angles 0")] {
      expect result.exit_code == 3 and result.stdout == ""
    }
  })
}
