// What `--sky` does to the report.
import server/scenarios { CommandResult }
import ../main {
  Setup, close_pair, coarse_warning, crossed_spikes, full_column, quasar_field, saturation_warning,
  with_tool,
}

const moonlit_stars =
  "quasar, 10.008, 0, 17\nglare, 10.008, 0.009, 9.5\nsecond, 10.003, 0.001, 11.5\n"

const moonlit_settings = "width 120\nheight 56\ncapacity 1000000\n{crossed_spikes}"

test "the sky adds to the peak and the sensor's charge, but not to the readings" with scenarios {
  options = "--center 10,0 --angles 0,55,90 --aperture 2 --sky 22.5"
  report = """
    angle  unwanted  signal  on_sensor     lost   peak
        0         0    1094     334192  1570675  21986
       55        89    1076     320942  1583925  21095
       90       off     off     767865  1137002  92631

    The stars give 1837667 electrons in all.
    The sky gives 67200 more, 10 in each pixel.
    Recommended angle: 0 (0 unwanted electrons, 1094 from the target)

    """
  with_tool(() => {
    expect quasar_field(moonlit_stars, moonlit_settings).run(options)
      == CommandResult { stdout: report }
  })
}

test "a sweep's limit is compared with the charge above the sky" with scenarios {
  options = "--center 10,0 --angles 20 --aperture 2 --limit 5% --sweep 0:180:5 --sky 15"
  report = """
    angle  unwanted  signal  on_sensor     lost   peak
       25         0    1095   67454027  1583640  31084
       20         0    1095   67454632  1583035  30614

    The stars give 1837667 electrons in all.
    The sky gives 67200000 more, 10000 in each pixel.
    Recommended angle: 25 (0 unwanted electrons, 1095 from the target)

    from   to    state  worst   blame
       0   50    clear     32       -
      55   60  blocked     89  second
      65  115      off      -       -
     120  140    clear     32       -
     145  150  blocked     89  second
     155  180    clear     11       -

    Safest angle: 25 (give or take 25)

    """
  with_tool(() => {
    expect quasar_field(moonlit_stars, moonlit_settings).run(options)
      == CommandResult { stdout: report }
  })
}

test "the sky's charge goes by the time and a pixel's area" with scenarios {
  report = """
    angle  unwanted  signal  on_sensor  lost  peak
        0        47     418     220069     0   466
       30        47     418     220069     0   468

    The stars give 1669 electrons in all.
    The sky gives 218400 more, 364 in each pixel.
    Recommended angle: 0 (47 unwanted electrons, 418 from the target)

    """
  with_tool(() => {
    expect Setup { ..close_pair, seconds: "30" }.run("--angles 0,30 --aperture 2.5 --sky 15.3")
      == CommandResult { stdout: report }
  })
}

test "a sky that gives nothing still has its line" with scenarios {
  report = """
    angle  unwanted  signal  on_sensor  lost  peak
        0      1186    1585       5566     0   340

    The stars give 5566 electrons in all.
    The sky gives 0 more, 0 in each pixel.
    Recommended angle: 0 (1186 unwanted electrons, 1585 from the target)

    """
  with_tool(() => {
    expect close_pair.run("--angles 0 --sky 30") == CommandResult { stdout: report }
    expect close_pair.run("--angles 0 --sky 1e308") == CommandResult { stdout: report }
  })
}

test "a sky's magnitude may be negative" with scenarios {
  report = """
    angle  unwanted  signal  on_sensor  lost   peak
        0       off     off   24114000     0  40190

    The stars give 0 electrons in all.
    The sky gives 24114000 more, 40190 in each pixel.
    No angle that was tried keeps the target on the sensor.

    """
  with_tool(() => {
    expect Setup { ..close_pair, seconds: "0.001" }.run("--center 10,0.1 --angles 0 --sky -1")
      == CommandResult { exit_code: 1, stdout: report }
  })
}

// The bright star fills its column, and the other 100 have the sky's 130 in each pixel. At angle 0,
// the circle has 8 full pixels, each with 870 above the sky.
test "a sky takes no pixel above capacity, and what it pushes off the sensor is lost"
    with scenarios {
  report = """
    angle  unwanted  signal  on_sensor   lost  peak
        0      6960     100     854000  47030  1000
       90         0     100     854100  46930  1000

    The stars give 100100 electrons in all.
    The sky gives 800930 more, 130 in each pixel.
    Recommended angle: 90 (0 unwanted electrons, 100 from the target)

    """
  with_tool(() => {
    expect full_column.run("--angles 0,90 --sky 22.5") == CommandResult { stdout: report }
  })
}

// The neighbor's spill stops short of the circle under a black sky.
const nearly_spilling = quasar_field(
  "quasar, 10, 0, 17\nglare, 10, 0.005, 10.6\n",
  "width 60\nheight 60\ncapacity 10000\nsupports none",
)

test "a sky can push a neighbor's spill into the circle" with scenarios {
  report = """
    angle  unwanted  signal  on_sensor   lost   peak
        0     28367    1141   23206477  86548  10000
       90         0    1141   23293025      0  10000

    The stars give 577025 electrons in all.
    The sky gives 22716000 more, 6310 in each pixel.
    Recommended angle: 90 (0 unwanted electrons, 1141 from the target)

    """
  with_tool(() => {
    expect nearly_spilling.run("--angles 0,90 --aperture 2").stdout.contains("angle: 0 (0 unwanted")
    expect nearly_spilling.run("--angles 0,90 --aperture 2 --sky 15.5")
      == CommandResult { stdout: report }
  })
}

test "a sky that leaves no room makes a sweep too coarse for that spill" with scenarios {
  report = """
    angle  unwanted  signal  on_sensor     lost   peak
        0         0       0   36000000  4051025  10000

    The stars give 577025 electrons in all.
    The sky gives 39474000 more, 10965 in each pixel.
    Recommended angle: 0 (0 unwanted electrons, 0 from the target)

    from  to      state  worst  blame
       0  90  saturated      0      -

    No angle in the sweep is clear.

    """
  warnings = coarse_warning("glare", "12.73") + saturation_warning(0)
  with_tool(() => {
    expect nearly_spilling.run("--angles 0 --aperture 2 --limit 5% --sweep 0:90:45 --sky 14.9")
      == CommandResult { exit_code: 1, stdout: report, stderr: warnings }
  })
}

test "a sky that overfills every pixel leaves nothing to read, and no clear angle" with scenarios {
  report = """
    angle  unwanted  signal  on_sensor     lost  peak
        0         0       0    6161000  1923756  1000

    The stars give 100100 electrons in all.
    The sky gives 7984656 more, 1296 in each pixel.
    Recommended angle: 0 (0 unwanted electrons, 0 from the target)

    from  to      state  worst  blame
       0  90  saturated      0      -

    No angle in the sweep is clear.

    """
  with_tool(() => {
    expect full_column.run("--angles 0 --limit 5% --sweep 0:90:45 --sky 20") == CommandResult {
      exit_code: 1,
      stdout: report,
      stderr: coarse_warning("bright", "22.91") + saturation_warning(0),
    }
  })
}
