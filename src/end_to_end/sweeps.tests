// A sweep's stretches, its safest angle and whom it blames.
import server/scenarios { CommandResult, read_file_bytes }
import ../main { crossed_spikes, quasar_field, saturation_warning, with_tool }

test "a sweep lists its stretches, and the safest angle is tried first" with scenarios {
  stars = "quasar, 10.008, 0, 17\nglare, 10.008, 0.009, 8.5\nsecond, 10.003, 0.001, 11.5\n"
  settings = "width 120\nheight 56\ncapacity 20000\n{crossed_spikes}"
  options = "--center 10,0 --angles 0,20,90 --aperture 2 --limit 5% --sweep 0:360:5"
  report = """
    angle  unwanted  signal  on_sensor     lost   peak
       10         0    1090     264390  3969456  20000
        0         0    1094     288484  3945362  20000
       20         0    1095     257450  3976396  20000
       90       off     off     949093  3284753  20000

    The stars give 4233846 electrons in all.
    Recommended angle: 10 (0 unwanted electrons, 1090 from the target)

    from   to    state  worst   blame
      55   60  blocked     89  second
      65  115      off      -       -
     120  140    clear     32       -
     145  150  blocked     89  second
     155  230    clear     33       -
     235  240  blocked     89  second
     245  295      off      -       -
     300  320    clear     33       -
     325  330  blocked     89  second
     335   50    clear     32       -

    Safest angle: 10 (give or take 35)

    """
  with_tool(() => {
    expect quasar_field(stars, settings).run(options) == CommandResult { stdout: report }
    expect [0, 5, 10, 15, 20, 55, 90].filter(
      n => read_file_bytes("out/angle-{n.zero_pad(3)}.png") is not none
    ) == [0, 10, 20, 90]
  })
}

test "part of a turn has two ends, and a cleaner angle beats the safest" with scenarios {
  stars = "quasar, 10, 0, 17\nsecond, 10, 0.005, 11.5\n"
  settings = "width 60\nheight 60\ncapacity 100000\n{crossed_spikes}"
  options = "--angles 80,-5,10 --aperture 2 --limit 100 --sweep -60:60:5"
  report = """
    angle  unwanted  signal  on_sensor  lost   peak
      355        95    1026     250414  2360  19920
       80        92    1026     250464  2310  19595
       10        94    1026     250461  2313  19595

    The stars give 252774 electrons in all.
    Recommended angle: 80 (92 unwanted electrons, 1026 from the target)

    from   to    state  worst   blame
     300  305    clear    100       -
     310  320  blocked    193  second
     325   30    clear    100       -
      35   50  blocked    192  second
      55   60    clear    100       -

    Safest angle: 355 (give or take 30)

    """
  with_tool(() => {
    expect quasar_field(stars, settings, "0 1\n3 0.001\n25 0").run(options)
      == CommandResult { stdout: report }
  })
}

test "the default sweep of a lone star is clear all the way round" with scenarios {
  settings = "width 20\nheight 20\ncapacity 100000\nsupports none"
  report = """
    angle  unwanted  signal  on_sensor  lost  peak
        0         0    1585       1585     0   126
       90         0    1585       1585     0   126

    The stars give 1585 electrons in all.
    Recommended angle: 0 (0 unwanted electrons, 1585 from the target)

    from      to  state  worst  blame
       0  359.75  clear      0      -

    Safest angle: 0 (give or take 180)

    """
  with_tool(() => {
    expect quasar_field("quasar, 10, 0, 17", settings).run("--angles 90,0 --limit 0")
      == CommandResult { stdout: report }
  })
}

test "a sweep goes round with a short last step" with scenarios {
  settings = "width 60\nheight 24\ncapacity 100000\nsupports none"
  options = "--center 10,0 --angles 90 --limit 0% --sweep 10:369:7"
  report = """
    angle  unwanted  signal  on_sensor  lost  peak
      178         0    1585       1585     0   147
       90       off     off         22  1563     9

    The stars give 1585 electrons in all.
    Recommended angle: 178 (0 unwanted electrons, 1585 from the target)

    from   to  state  worst  blame
      38  143    off      -      -
     150  213  clear      0      -
     220  325    off      -      -
     332   31  clear      0      -

    Safest angle: 178 (give or take 28)

    """
  with_tool(() => {
    expect quasar_field("quasar, 10.004, 0, 17", settings).run(options)
      == CommandResult { stdout: report }
  })
}

test "it exits with 1 if no swept angle is clear, and still recommends one" with scenarios {
  settings = "width 60\nheight 24\ncapacity 100000\nsupports none"
  options = "--center 10,0 --angles 0,90 --limit 2.5% --sweep 0:180:15"
  report = """
    angle  unwanted   signal  on_sensor     lost    peak
        0         0  2509131    2511886        0  100000
       90       off      off      32885  2479001   13931

    The stars give 2511886 electrons in all.
    Recommended angle: 0 (0 unwanted electrons, 2509131 from the target)

    from   to      state  worst  blame
       0   30  saturated      0      -
      45  135        off      -      -
     150  180  saturated      0      -

    No angle in the sweep is clear.

    """
  with_tool(() => {
    expect quasar_field("quasar, 10.004, 0, 9", settings).run(options)
      == CommandResult { exit_code: 1, stdout: report, stderr: saturation_warning(0) }
  })
}

test "the first of two twins is blamed, and neither if they only block together" with scenarios {
  stars = """
    quasar, 10, 0, 17
    west-a, 9.995, 0, 10.6
    west-b, 9.995, 0, 10.6
    north-a, 10, 0.005, 9
    north-b, 10, 0.005, 9
    """
  settings = "width 60\nheight 60\ncapacity 10000\nsupports none"
  options = "--angles 0 --aperture 2 --limit 100 --sweep 0:90:10"
  report = """
    angle  unwanted  signal  on_sensor     lost   peak
       50         0    1141    3394716  2781521  10000
        0    126875    1141    3867676  2308561  10000

    The stars give 6176237 electrons in all.
    Recommended angle: 50 (0 unwanted electrons, 1141 from the target)

    from  to    state   worst    blame
       0  10  blocked  126875  north-a
      20  80    clear       0        -
      90  90  blocked   10316        -

    Safest angle: 50 (give or take 30)

    """
  with_tool(() => {
    expect quasar_field(stars, settings).run(options) == CommandResult { stdout: report }
  })
}

test "a faint neighbor isn't blamed for a double star's spill" with scenarios {
  stars = """
    quasar, 10, 0, 17
    faint, 10.0008, 0, 19
    pair-a, 10, 0.005, 10.6
    pair-b, 10, 0.005, 10.6
    """
  settings = "width 60\nheight 60\ncapacity 10000\nsupports none"
  options = "--angles 0 --aperture 2 --limit 100 --sweep -30:30:10"
  report = """
    angle  unwanted  signal  on_sensor   lost   peak
       20        41    1141    1082541  70175  10000
        0     10360    1141    1061526  91190  10000

    The stars give 1152716 electrons in all.
    Recommended angle: 20 (41 unwanted electrons, 1141 from the target)

    from   to    state  worst  blame
     330  350    clear     44      -
       0    0  blocked  10360      -
      10   30    clear     42      -

    Safest angle: 20 (give or take 10)

    """
  with_tool(() => {
    expect quasar_field(stars, settings).run(options) == CommandResult { stdout: report }
  })
}

test "one of ten equal neighbors is blamed, but not one of eleven" with scenarios {
  var stars = "quasar, 10, 0, 17\n"
  for n in 1..=10 { stars.add("north-{n}, 10, 0.005, 9.01\n") }
  for n in 1..=11 { stars.add("west-{n}, 9.995, 0, 9.01\n") }
  settings = "width 60\nheight 60\ncapacity 100000000\n" + crossed_spikes.replace("45 135", "90")
  options = "--angles 45 --aperture 2 --limit 100 --sweep 0:90:45"
  report = """
    angle  unwanted  signal  on_sensor   lost      peak
       45         0    1485   52206158  61424  23854828

    The stars give 52267582 electrons in all.
    Recommended angle: 45 (0 unwanted electrons, 1485 from the target)

    from  to    state  worst    blame
       0   0  blocked  19220  north-1
      45  45    clear      0        -
      90  90  blocked  21132        -

    Safest angle: 45 (give or take 0)

    """
  with_tool(() => {
    expect quasar_field(stars, settings, "0 1\n0.3 0.001\n3 0").run(options)
      == CommandResult { stdout: report }
  })
}
