// The three warnings: a comment that reads as a star, a saturated target and a coarse sweep.
import random
import server/scenarios { CommandResult }
import ../main {
  Setup, coarse_warning, flat_disk, full_column, overlapping_stars, quasar_field,
  saturation_warning, with_tool,
}
import ../angle
import ../fields
import ../plain
import ../rehearsal
import ../star_list

test "a neighbor named #1 is left out with a warning" with scenarios {
  stars = "name, ra, dec, magnitude\nquasar, 10, 0, 17\n#1, 10, 0.003, 10\n"
  settings = "width 60\nheight 60\ncapacity 100000\nsupports none"
  report = """
    angle  unwanted  signal  on_sensor  lost  peak
        0         0      63       1585     0     2

    The stars give 1585 electrons in all.
    Recommended angle: 0 (0 unwanted electrons, 63 from the target)

    """
  warning =
    "rehearse: stars:3: warning: this comment reads as a star, and is left out (1 such line)\n"
  with_tool(() => {
    expect quasar_field(stars, settings, flat_disk).run("--angles 0")
      == CommandResult { stdout: report, stderr: warning }
  })
}

fn comment_warning(first: Int, count: Int) -> Text {
  lines = if count == 1 { "line" } else { "lines" }
  "rehearse: stars:{first}: warning: this comment reads as a star, and is left out ({count} such {lines})\n"
}

test "a target that's commented out is warned of before it's missed" with scenarios {
  with_tool(() => {
    stars = full_column.stars + "#1, 10, 0, 20\n".repeat(1200)
    expect Setup { ..full_column, stars, target: "#1" }.run() == CommandResult {
      exit_code: 2,
      stderr: comment_warning(3, 1200) + "rehearse: stars: no star is named #1\n",
    }
  })
}

// What a line of a star list may hold. Only a line that's `commented_star` is warned of.
type LineKind = star | commented_star | other

fn draw_line(edit rng: random.Rng) -> (Text, LineKind) {
  blanks = ["", " ", "\t  "][rng.below(3)]
  signs = ["#", "# ", "###", "##\t"][rng.below(4)]
  star = ["1, 10, 0.003, 20", "HD 2,360,-90,21 # or 22", ", 10, 0, 2e1 "][rng.below(3)]
  not_star = [
    "",
    "a remark",
    "name, ra, dec, magnitude",
    "a, 10, 0",
    "a, 10, 0, 20, 1",
    "a, 361, 0, 20",
    "a, 10, 0, nan",
    "see #1, 10, 0, 20",
  ][rng.below(8)]
  match rng.below(4) {
    0 => ("{blanks}{star}", :star)
    1 => ("{blanks}{signs}{star}", :commented_star)
    2 => ("{blanks}{signs}{not_star}", :other)
    else => (blanks, :other)
  }
}

test "each line that reads as a star is either exposed or counted in one warning" (seed: u64)
    with scenarios {
  var rng = random.new(seed), lines = List<(Text, LineKind)>()
  for _ in 0..rng.below(9) { lines.push(draw_line(edit rng)) }
  lines.insert(rng.below(lines.size + 1), ("faint, 10, 0, 20", :star))
  (mark, ending) = (["", "\u{feff}"][rng.below(2)], ["\n", "\r\n"][rng.below(2)])

  first = lines.find_where(line => line.1 == :commented_star)
  count = lines.count(line => line.1 == :commented_star)
  warning: Text = if first is some(index) { comment_warning(index + 1, count) } else { "" }
  with_tool(() => {
    just_stars = lines.filter(line => line.1 == :star).map(line => line.0).join("\n")
    without_comments = Setup { ..full_column, stars: just_stars }.run("--angles 0")
    stars = mark + lines.map(line => line.0).join(ending)
    expect Setup { ..full_column, stars }.run("--angles 0")
      == CommandResult { stdout: without_comments.stdout, stderr: warning }
  })
}

test "a saturated circle is warned of once, at the angle that's recommended" with scenarios {
  settings = "width 100\nheight 100\ncapacity 2\nsupports none"
  report = """
    angle  unwanted  signal  on_sensor    lost  peak
       20         7       5       8250  993335     2
       10         7       5       8024  993561     2
        0         7       5       8000  993585     2

    The stars give 1001585 electrons in all.
    Recommended angle: 20 (7 unwanted electrons, 5 from the target)

    """
  with_tool(() => {
    expect quasar_field(overlapping_stars, settings, flat_disk)
        .run("--center 10,0 --angles 20,10,0 --aperture 1")
      == CommandResult { stdout: report, stderr: saturation_warning(20) }
  })
}

test "a target that only saturates along with its neighbor is warned of" with scenarios {
  stars = "quasar, 10, 0, 13\nglare, 10, 0.001, 13\n"
  settings = "width 60\nheight 60\ncapacity 80\nsupports none"
  report = """
    angle  unwanted  signal  on_sensor  lost  peak
        0       992     991     126192     0    80

    The stars give 126192 electrons in all.
    Recommended angle: 0 (992 unwanted electrons, 991 from the target)

    """
  with_tool(() => {
    expect quasar_field(stars, settings, flat_disk).run("--angles 0 --aperture 2.5")
      == CommandResult { stdout: report, stderr: saturation_warning(0) }
  })
}

test "a target with nearly the most charge is measured exactly, and warned of" with scenarios {
  settings = "width 2\nheight 2\ncapacity 500000000000000000\nsupports none"
  report = """
    angle  unwanted               signal            on_sensor                 lost                peak
        0         0  1625000000000000000  2000000000000000000  2000000000000000000  500000000000000000

    The stars give 4000000000000000000 electrons in all.
    Recommended angle: 0 (0 unwanted electrons, 1625000000000000000 from the target)

    """
  with_tool(() => {
    field = quasar_field("quasar, 10, 0, 20\n", settings, "0 1\n0.9 1\n")
    expect Setup { ..field, seconds: "4e18" }.run("--angles 0 --aperture 1")
      == CommandResult { stdout: report, stderr: saturation_warning(0) }
  })
}

// A target and a few neighbors close by. Each has from half of what a pixel holds to four times
// that.
fn draw_stars(seed: u64) -> List<star_list.Star> {
  var rng = random.new(seed)
  var stars: List<star_list.Star> = [fields.star(10, 0, 17.4 + rng.float())]
  for _ in 0..rng.below(4) {
    stars.push(fields.star(7 + rng.below(7), rng.below(9) - 4, 16.0 + 2.2 * rng.float()))
  }

  stars
}

fn is_plainly_saturated(exposure: rehearsal.Exposure) -> Bool {
  circle = exposure.aperture else panic("the target is near the axis")
  (columns, _) = plain.exposed(exposure.scene.sensor, exposure.scene.layers, exposure.scene.sources)
  plain.is_saturated(columns, 1000, circle.center, circle.radius)
}

// Runs the stars at three angles, and checks for a warning if the recommended one is saturated, and
// only then. Returns whether it is, and whether any of the three is.
fn check_saturation(stars: [star_list.Star]) -> (Bool, Bool) {
  prepared = fields.rehearse(fields.no_spikes, stars)
  exposures = [0, 25, 90].map(degrees => prepared.try_angle(angle.degrees(degrees)))
  best = exposures.min_by(exposure => exposure.trial.reading?.unwanted else panic("it's on"))
    else panic("there are three")
  lines = List.filled_by(stars.size, i => {
    name = if i == 0 { "faint" } else { "other" }
    "{name}, {stars[i].direction.ra}, {stars[i].direction.dec}, {stars[i].magnitude}"
  })

  setup = Setup { ..full_column, stars: lines.join("\n") }
  result = setup.run("--center 10,0 --aperture 2 --angles 0,25,90")
  degrees = best.trial.angle.hundredths / 100
  is_saturated = is_plainly_saturated(best)
  expect result.exit_code == 0 and result.stdout.contains("Recommended angle: {degrees} (")
  expect result.stderr == if is_saturated { saturation_warning(degrees) } else { "" }
  (is_saturated, exposures.any(exposure => is_plainly_saturated(exposure)))
}

test "any field is warned of just if it saturates the circle at the recommended angle" (seed: u64)
    with scenarios {
  with_tool(() => { _ = check_saturation(draw_stars(seed)) })
}

test "the drawn fields saturate at the recommended angle, only at another, and at none"
    with scenarios {
  with_tool(() => {
    var kinds = Set<(Bool, Bool)>()
    for seed in 0..12 { _ = kinds.add(check_saturation(draw_stars(u64(seed)))) }
    expect kinds == Set.of([(true, true), (false, true), (false, false)])
  })
}

test "a sweep that steps over a spill is warned of, with a step that finds it" with scenarios {
  stars = "quasar, 10, 0, 17\nglare, 10.0018, 0.02495, 6.5\nfaint, 10, -0.03, 15\n"
  settings = "width 200\nheight 240\ncapacity 10000\nsupports none"
  options = "--angles 4 --aperture 2 --limit 5% --sweep -20:20"
  coarse_report = """
    angle  unwanted  signal  on_sensor      lost   peak
        0         0    1141   10760726  14369723  10000
        4    126875    1141   10951365  14179084  10000

    The stars give 25130449 electrons in all.
    Recommended angle: 0 (0 unwanted electrons, 1141 from the target)

    from  to  state  worst  blame
     340  20  clear      0      -

    Safest angle: 0 (give or take 20)

    """
  fine_report = """
     angle  unwanted  signal  on_sensor      lost   peak
    350.16         0    1141   11012017  14118432  10000
         4    126875    1141   10951365  14179084  10000

    The stars give 25130449 electrons in all.
    Recommended angle: 350.16 (0 unwanted electrons, 1141 from the target)

    from    to    state  worst  blame
     340  0.32    clear      0      -
    2.86   5.4  blocked  63438  glare
    7.94  18.1    clear      0      -

    Safest angle: 350.16 (give or take 10.16)

    """
  with_tool(() => {
    expect quasar_field(stars, settings).run("{options}:10")
      == CommandResult { stdout: coarse_report, stderr: coarse_warning("glare", "2.54") }
    expect quasar_field(stars, settings).run("{options}:2.54")
      == CommandResult { stdout: fine_report }
  })
}

// The neighbor is from 20 to 110 pixels away, so only its spill can reach the target. That runs
// right through the circle at the neighbor's bearing, which the sweep passes.
test "a sweep shows any spill that runs through the circle, or else warns of it" (seed: u64)
    with scenarios {
  var rng = random.new(seed)
  (distance, bearing) = (F64(rng.between(20, 110)), rng.below(360))
  (east, north) = (F64(bearing).to_radians().sin(), F64(bearing).to_radians().cos())
  magnitude = 25.0 - 2.5 * (distance * 10_000.0 * F64(rng.between(12, 500))).log10()
  stars = """
    quasar, 10, 0, 17
    glare, {10.0 + east * distance / 3600.0}, {north * distance / 3600.0}, {magnitude}
    """
  settings = "width 24\nheight 240\ncapacity 10000\nsupports none"
  step = rng.between(1, 60)
  first = bearing - rng.below(2 * step)
  options = "--aperture {rng.between(1, 4)} --angles {bearing}"
  with_tool(() => {
    expect not quasar_field(stars, settings).run(options).stdout.contains("(0 unwanted")
    swept = quasar_field(stars, settings)
      .run("{options} --limit 0 --sweep {first}:{first + 3 * step}:{step}")
    expect swept.stdout.contains("blocked") or swept.stderr.contains("for the spill of glare;")
  })
}
