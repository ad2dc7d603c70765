// These tests run the real main on a simulated machine.
import server/scenarios { CommandResult, read_file_bytes, run_command, write_file }

// The text of the three input files, and the options that every run needs.
pub data Setup { stars: Text, camera: Text, blur: Text, target: Text, seconds: Text }

pub fn with_tool(scene: fn()) { scenarios.run(main, autostart: false, scene) }

pub fn Setup.write_files(self) {
  for (name, text) in [("stars", @stars), ("camera", @camera), ("blur", @blur)] {
    write_file(name, text)
  }
}

pub fn Setup.arguments(self, options: Str, stars_path: Str = "stars") -> Text {
  files = "{stars_path} --camera camera --blur blur --out out"
  "{files} --target {@target} --seconds {@seconds} {options}"
}

// Call this inside `with_tool`.
pub fn Setup.run(self, options: Str = "") -> CommandResult {
  @write_files()
  run_command(@arguments(options))
}

// A pixel is a thousandth of a degree. The bright star is 20 pixels north of the faint one, and has
// enough charge to fill a column.
pub const full_column = Setup {
  stars: "faint, 10, 0, 20\nbright, 10, 0.02, 12.5\n",
  camera: "width 101\nheight 61\ncapacity 1000\nscale 3.6\nzero_point 25\nsupports none\n",
  blur: "0 1\n0.5 0\n",
  target: "faint",
  seconds: "1",
}

// A pixel is an arcsecond, and the target is named quasar. The settings are the camera's others.
pub fn quasar_field(stars: Str, settings: Str, blur: Str = "0 1\n3 0") -> Setup {
  camera = "scale 1\nzero_point 20\n{settings}"
  Setup { stars, camera, blur, target: "quasar", seconds: "100" }
}

pub fn refusal(message: Str) -> CommandResult {
  CommandResult { exit_code: 2, stderr: "rehearse: {message}\n" }
}

test "it recommends an angle that takes the spill off the target" with scenarios {
  report = """
    angle  unwanted  signal  on_sensor   lost  peak
        0      8000     100      60600  39500  1000
       90         0     100      61100  39000  1000

    The stars give 100100 electrons in all.
    Recommended angle: 90 (0 unwanted electrons, 100 from the target)

    """
  with_tool(() => {
    expect full_column.run("--angles 0,90") == CommandResult { stdout: report }
  })
}

test "a cleaner angle isn't recommended if it takes the target off the sensor" with scenarios {
  with_tool(() => {
    result = full_column.run("--center 10.04,0 --angles 90,0")
    expect result.exit_code == 0 and result.stdout.contains("90       off     off")
    expect result.stdout.ends_with("angle: 0 (8000 unwanted electrons, 100 from the target)\n")
  })
}

test "the telescope points at the target, wherever that is in the list" with scenarios {
  with_tool(() => {
    listed_last = Setup { ..full_column, stars: "bright, 10, 0.02, 12.5\nfaint, 10, 0, 20\n" }
    expect listed_last.run("--angles 0,90") == full_column.run("--angles 0,90")
  })
}

// The spill fills the target's column, with 1,000 electrons a pixel. The smaller circle has 124 of
// that column's squares, and the larger has 1,280.
test "the circle has the radius that's asked for, and has to fit on the sensor" with scenarios {
  with_tool(() => {
    for (radius, unwanted) in [("1", 1938), ("10", 20_000)] {
      expect full_column.run("--angles 0 --aperture {radius}").stdout
        .ends_with("({unwanted} unwanted electrons, 100 from the target)\n")
    }

    expect full_column.run("--angles 0 --aperture 30.5").exit_code == 0
    expect full_column.run("--angles 0 --aperture 30.625").exit_code == 1
  })
}

test "of angles that tie, the first that's listed is recommended" with scenarios {
  with_tool(() => {
    expect full_column.run("--angles 0,270,90").stdout.contains("Recommended angle: 270 (0 ")
  })
}

// A blur that's even out to 20 pixels.
pub const flat_disk = "0 1\n20 1\n"

// The target is 18 pixels from where `--center 10,0` points, and well inside its neighbor's flat
// disk.
pub const overlapping_stars = "quasar, 10.005, 0, 17\nglare, 10.005, 0.003, 10\n"

test "an angle with a spike through the circle doesn't win by measuring less" with scenarios {
  settings = """
    width 100
    height 100
    capacity 100000
    supports 0
    spike_light 0.005
    spike_length 30
    spike_width 2
    spike_falloff 10
    """
  report = """
    angle  unwanted  signal  on_sensor  lost  peak
        0     39934      66    1001585     0   896
      100     40629      66    1001585     0   889

    The stars give 1001585 electrons in all.
    Recommended angle: 0 (39934 unwanted electrons, 66 from the target)

    """
  with_tool(() => {
    expect quasar_field(overlapping_stars, settings, flat_disk).run("--center 10,0 --angles 0,100")
      == CommandResult { stdout: report }
  })
}

test "even light reads about the same at every angle" with scenarios {
  settings = "width 100\nheight 100\ncapacity 100000\nsupports none"
  report = """
    angle  unwanted  signal  on_sensor  lost  peak
        0      2586       5    1001585     0   798
       10      2588       5    1001585     0   799
       20      2586       5    1001585     0   798
       30      2588       4    1001585     0   799
       40      2591       5    1001585     0   800

    The stars give 1001585 electrons in all.
    Recommended angle: 0 (2586 unwanted electrons, 5 from the target)

    """
  with_tool(() => {
    expect quasar_field(overlapping_stars, settings, flat_disk)
        .run("--center 10,0 --angles 0:40:10 --aperture 1")
      == CommandResult { stdout: report }
  })
}

test "a circle that touches either side of the sensor is measured whole" with scenarios {
  settings = "width 45\nheight 40\ncapacity 100000\nsupports none"
  report = """
    angle  unwanted  signal  on_sensor    lost  peak
        0     50477      81     496942  504643   798
       90       off     off     477017  524568   798
      180     50477      81     496938  504647   798

    The stars give 1001585 electrons in all.
    Recommended angle: 0 (50477 unwanted electrons, 81 from the target)

    """
  with_tool(() => {
    expect quasar_field(overlapping_stars, settings, flat_disk)
        .run("--center 10,0 --angles 0,90,180 --aperture 4.5")
      == CommandResult { stdout: report }
  })
}

pub fn saturation_warning(angle: Int) -> Text {
  "rehearse: warning: the target's circle has a saturated pixel at the recommended angle, {angle}\n"
}

pub const crossed_spikes =
  "supports 45 135\nspike_light 0.05\nspike_length 30\nspike_width 2\nspike_falloff 6"

pub fn coarse_warning(name: Str, step: Str) -> Text {
  "rehearse: warning: the sweep is too coarse for the spill of {name}; use a step of {step}\n"
}

const moonlit_stars =
  "quasar, 10.008, 0, 17\nglare, 10.008, 0.009, 9.5\nsecond, 10.003, 0.001, 11.5\n"

const moonlit_settings = "width 120\nheight 56\ncapacity 1000000\n{crossed_spikes}"

test "the sky adds to the peak and the sensor's charge, but not to the readings" with scenarios {
  options = "--center 10,0 --angles 0,55,90 --aperture 2 --sky 22.5"
  report = """
    angle  unwanted  signal  on_sensor     lost   peak
        0         0    1094     334192  1570675  21986
       55        89    1076     320942  1583925  21095
       90       off     off     767865  1137002  92631

    The stars give 1837667 electrons in all.
    The sky gives 67200 more, 10 in each pixel.
    Recommended angle: 0 (0 unwanted electrons, 1094 from the target)

    """
  with_tool(() => {
    expect quasar_field(moonlit_stars, moonlit_settings).run(options)
      == CommandResult { stdout: report }
  })
}

test "a sweep's limit is compared with the charge above the sky" with scenarios {
  options = "--center 10,0 --angles 20 --aperture 2 --limit 5% --sweep 0:180:5 --sky 15"
  report = """
    angle  unwanted  signal  on_sensor     lost   peak
       25         0    1095   67454027  1583640  31084
       20         0    1095   67454632  1583035  30614

    The stars give 1837667 electrons in all.
    The sky gives 67200000 more, 10000 in each pixel.
    Recommended angle: 25 (0 unwanted electrons, 1095 from the target)

    from   to    state  worst   blame
       0   50    clear     32       -
      55   60  blocked     89  second
      65  115      off      -       -
     120  140    clear     32       -
     145  150  blocked     89  second
     155  180    clear     11       -

    Safest angle: 25 (give or take 25)

    """
  with_tool(() => {
    expect quasar_field(moonlit_stars, moonlit_settings).run(options)
      == CommandResult { stdout: report }
  })
}

// A close pair of stars on a small sensor, whose pixels are 0.4 arcseconds.
pub const close_pair = Setup {
  stars: "quasar, 10, 0, 17\nnear, 10, 0.0005, 16\n",
  camera: "width 30\nheight 20\ncapacity 100000\nscale 0.4\nzero_point 20\nsupports none\n",
  blur: "0 1\n3 0\n",
  target: "quasar",
  seconds: "100",
}

test "the sky's charge goes by the time and a pixel's area" with scenarios {
  report = """
    angle  unwanted  signal  on_sensor  lost  peak
        0        47     418     220069     0   466
       30        47     418     220069     0   468

    The stars give 1669 electrons in all.
    The sky gives 218400 more, 364 in each pixel.
    Recommended angle: 0 (47 unwanted electrons, 418 from the target)

    """
  with_tool(() => {
    expect Setup { ..close_pair, seconds: "30" }.run("--angles 0,30 --aperture 2.5 --sky 15.3")
      == CommandResult { stdout: report }
  })
}

test "a sky that gives nothing still has its line" with scenarios {
  report = """
    angle  unwanted  signal  on_sensor  lost  peak
        0      1186    1585       5566     0   340

    The stars give 5566 electrons in all.
    The sky gives 0 more, 0 in each pixel.
    Recommended angle: 0 (1186 unwanted electrons, 1585 from the target)

    """
  with_tool(() => {
    expect close_pair.run("--angles 0 --sky 30") == CommandResult { stdout: report }
    expect close_pair.run("--angles 0 --sky 1e308") == CommandResult { stdout: report }
  })
}

test "a sky's magnitude may be negative" with scenarios {
  report = """
    angle  unwanted  signal  on_sensor  lost   peak
        0       off     off   24114000     0  40190

    The stars give 0 electrons in all.
    The sky gives 24114000 more, 40190 in each pixel.
    No angle that was tried keeps the target on the sensor.

    """
  with_tool(() => {
    expect Setup { ..close_pair, seconds: "0.001" }.run("--center 10,0.1 --angles 0 --sky -1")
      == CommandResult { exit_code: 1, stdout: report }
  })
}

// The bright star fills its column, and the other 100 have the sky's 130 in each pixel. At angle 0,
// the circle has 8 full pixels, each with 870 above the sky.
test "a sky takes no pixel above capacity, and what it pushes off the sensor is lost"
    with scenarios {
  report = """
    angle  unwanted  signal  on_sensor   lost  peak
        0      6960     100     854000  47030  1000
       90         0     100     854100  46930  1000

    The stars give 100100 electrons in all.
    The sky gives 800930 more, 130 in each pixel.
    Recommended angle: 90 (0 unwanted electrons, 100 from the target)

    """
  with_tool(() => {
    expect full_column.run("--angles 0,90 --sky 22.5") == CommandResult { stdout: report }
  })
}

test "a sky that overfills every pixel leaves nothing to read, and no clear angle" with scenarios {
  report = """
    angle  unwanted  signal  on_sensor     lost  peak
        0         0       0    6161000  1923756  1000

    The stars give 100100 electrons in all.
    The sky gives 7984656 more, 1296 in each pixel.
    Recommended angle: 0 (0 unwanted electrons, 0 from the target)

    from  to      state  worst  blame
       0  90  saturated      0      -

    No angle in the sweep is clear.

    """
  with_tool(() => {
    expect full_column.run("--angles 0 --limit 5% --sweep 0:90:45 --sky 20") == CommandResult {
      exit_code: 1,
      stdout: report,
      stderr: coarse_warning("bright", "22.91") + saturation_warning(0),
    }
  })
}

test "it exits with 1 if no angle keeps the target on the sensor" with scenarios {
  with_tool(() => {
    result = full_column.run("--center 10.04,0 --angles 90,270")
    expect result.exit_code == 1
    expect result.stdout.ends_with("No angle that was tried keeps the target on the sensor.\n")
  })
}

test "each angle gets a preview, even if the target is off the sensor" with scenarios {
  with_tool(() => {
    expect full_column.run("--center 10.04,0 --angles 0,89.5").exit_code == 0
    for name in ["angle-000.png", "angle-089.50.png"] {
      expect read_file_bytes("out/{name}") is some(file) and file[1..4] == "PNG".bytes
    }
  })
}

test "it exits with 3 if a preview can't be saved" with scenarios {
  with_tool(() => {
    write_file("out", "not a folder")
    result = full_column.run()
    expect result.exit_code == 3 and result.stdout == ""
  })
}
