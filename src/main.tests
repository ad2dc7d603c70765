// These tests run the real main on a simulated machine.
import random
import server/scenarios { CommandResult, read_file_bytes, run_command, write_file }
import ./plain

// A pixel is a thousandth of a degree. The bright star is 20 pixels north of the faint one, and has
// enough charge to fill a column.
const stars_file = "faint, 10, 0, 20\nbright, 10, 0.02, 12.5\n"
const camera_file = "width 101\nheight 61\ncapacity 1000\nscale 3.6\nzero_point 25\nsupports none\n"
const blur_file = "0 1\n0.5 0\n"
const command = "stars --camera camera --blur blur --target faint --seconds 1 --out out"

fn with_tool(scene: fn()) {
  files = [("stars", stars_file), ("camera", camera_file), ("blur", blur_file)]
  scenarios.run(main, autostart: false, files: files.map(x => (x.0, x.1.bytes)), scene)
}

fn refusal(message: Str) -> CommandResult {
  CommandResult { exit_code: 2, stderr: "rehearse: {message}\n" }
}

test "it recommends an angle that takes the spill off the target" with scenarios {
  report = """
    angle  unwanted  signal  on_sensor   lost  peak
        0      8000     100      60600  39500  1000
       90         0     100      61100  39000  1000

    The stars give 100100 electrons in all.
    Recommended angle: 90 (0 unwanted electrons, 100 from the target)

    """
  with_tool(() => {
    expect run_command("{command} --angles 0,90") == CommandResult { stdout: report }
  })
}

test "a cleaner angle isn't recommended if it takes the target off the sensor" with scenarios {
  with_tool(() => {
    result = run_command("{command} --center 10.04,0 --angles 90,0")
    expect result.exit_code == 0 and result.stdout.contains("90       off     off")
    expect result.stdout.ends_with("angle: 0 (8000 unwanted electrons, 100 from the target)\n")
  })
}

test "the telescope points at the target, wherever that is in the list" with scenarios {
  with_tool(() => {
    listed_first = run_command("{command} --angles 0,90")
    write_file("stars", "bright, 10, 0.02, 12.5\nfaint, 10, 0, 20\n")
    expect run_command("{command} --angles 0,90") == listed_first
  })
}

// The spill fills the target's column, with 1,000 electrons a pixel. The smaller circle has 124 of
// that column's squares, and the larger has 1,280.
test "the circle has the radius that's asked for, and has to fit on the sensor" with scenarios {
  with_tool(() => {
    for (radius, unwanted) in [("1", 1938), ("10", 20_000)] {
      expect run_command("{command} --angles 0 --aperture {radius}").stdout
        .ends_with("({unwanted} unwanted electrons, 100 from the target)\n")
    }

    expect run_command("{command} --angles 0 --aperture 30.5").exit_code == 0
    expect run_command("{command} --angles 0 --aperture 30.625").exit_code == 1
  })
}

test "of angles that tie, the first that's listed is recommended" with scenarios {
  with_tool(() => {
    expect run_command("{command} --angles 0,270,90").stdout.contains("Recommended angle: 270 (0 ")
  })
}

// The target is 18 pixels from where `--center 10,0` points, and well inside its neighbor's flat
// glow.
const glow_stars = "faint, 10.005, 0, 17\nglare, 10.005, 0.003, 10\n"

// Runs a field in which every star is a flat disk, and a pixel is an arcsecond.
fn run_in_glow(stars: Str, settings: Str, options: Str) -> CommandResult {
  write_file("stars", stars)
  write_file("camera", "scale 1\nzero_point 20\n{settings}")
  write_file("blur", "0 1\n20 1\n")
  run_command(command.replace("--seconds 1", "--seconds 100 {options}"))
}

test "an angle with a spike through the circle doesn't win by measuring less" with scenarios {
  settings = """
    width 100
    height 100
    capacity 100000
    supports 0
    spike_light 0.005
    spike_length 30
    spike_width 2
    spike_falloff 10
    """
  report = """
    angle  unwanted  signal  on_sensor  lost  peak
        0     39934      66    1001585     0   896
      100     40629      66    1001585     0   889

    The stars give 1001585 electrons in all.
    Recommended angle: 0 (39934 unwanted electrons, 66 from the target)

    """
  with_tool(() => {
    expect run_in_glow(glow_stars, settings, "--center 10,0 --angles 0,100")
      == CommandResult { stdout: report }
  })
}

test "an even glow reads about the same at every angle" with scenarios {
  settings = "width 100\nheight 100\ncapacity 100000\nsupports none"
  report = """
    angle  unwanted  signal  on_sensor  lost  peak
        0      2586       5    1001585     0   798
       10      2588       5    1001585     0   799
       20      2586       5    1001585     0   798
       30      2588       4    1001585     0   799
       40      2591       5    1001585     0   800

    The stars give 1001585 electrons in all.
    Recommended angle: 0 (2586 unwanted electrons, 5 from the target)

    """
  with_tool(() => {
    expect run_in_glow(glow_stars, settings, "--center 10,0 --angles 0:40:10 --aperture 1")
      == CommandResult { stdout: report }
  })
}

test "a circle that touches either side of the sensor is measured whole" with scenarios {
  settings = "width 45\nheight 40\ncapacity 100000\nsupports none"
  report = """
    angle  unwanted  signal  on_sensor    lost  peak
        0     50477      81     496942  504643   798
       90       off     off     477017  524568   798
      180     50477      81     496938  504647   798

    The stars give 1001585 electrons in all.
    Recommended angle: 0 (50477 unwanted electrons, 81 from the target)

    """
  with_tool(() => {
    expect run_in_glow(glow_stars, settings, "--center 10,0 --angles 0,90,180 --aperture 4.5")
      == CommandResult { stdout: report }
  })
}

test "a neighbor named #1 is left out with a warning" with scenarios {
  stars = "name, ra, dec, magnitude\nfaint, 10, 0, 17\n#1, 10, 0.003, 10\n"
  settings = "width 60\nheight 60\ncapacity 100000\nsupports none"
  report = """
    angle  unwanted  signal  on_sensor  lost  peak
        0         0      63       1585     0     2

    The stars give 1585 electrons in all.
    Recommended angle: 0 (0 unwanted electrons, 63 from the target)

    """
  warning =
    "rehearse: stars:3: warning: this comment reads as a star, and is left out (1 such line)\n"
  with_tool(() => {
    expect run_in_glow(stars, settings, "--angles 0")
      == CommandResult { stdout: report, stderr: warning }
  })
}

fn comment_warning(first: Int, count: Int) -> Text {
  lines = if count == 1 { "line" } else { "lines" }
  "rehearse: stars:{first}: warning: this comment reads as a star, and is left out ({count} such {lines})\n"
}

test "a target that's commented out is warned of before it's missed" with scenarios {
  with_tool(() => {
    write_file("stars", stars_file + "#1, 10, 0, 20\n".repeat(1200))
    expect run_command(command.replace("faint", "#1")) == CommandResult {
      exit_code: 2,
      stderr: comment_warning(3, 1200) + "rehearse: stars: no star is named #1\n",
    }
  })
}

// What a line of a star list may hold. Only a line that's `commented_star` is warned of.
type LineKind = star | commented_star | other

fn draw_line(edit rng: random.Rng) -> (Text, LineKind) {
  blanks = ["", " ", "\t  "][rng.below(3)]
  signs = ["#", "# ", "###", "##\t"][rng.below(4)]
  star = ["1, 10, 0.003, 20", "HD 2,360,-90,21 # or 22", ", 10, 0, 2e1 "][rng.below(3)]
  not_star = [
    "",
    "a remark",
    "name, ra, dec, magnitude",
    "a, 10, 0",
    "a, 10, 0, 20, 1",
    "a, 361, 0, 20",
    "a, 10, 0, nan",
    "see #1, 10, 0, 20",
  ][rng.below(8)]
  match rng.below(4) {
    0 => ("{blanks}{star}", :star)
    1 => ("{blanks}{signs}{star}", :commented_star)
    2 => ("{blanks}{signs}{not_star}", :other)
    else => (blanks, :other)
  }
}

test "each line that reads as a star is either exposed or counted in one warning" (seed: u64)
    with scenarios {
  var rng = random.new(seed), lines = List<(Text, LineKind)>()
  for _ in 0..rng.below(9) { lines.push(draw_line(edit rng)) }
  lines.insert(rng.below(lines.size + 1), ("faint, 10, 0, 20", :star))
  (mark, ending) = (["", "\u{feff}"][rng.below(2)], ["\n", "\r\n"][rng.below(2)])

  first = lines.find_where(line => line.1 == :commented_star)
  count = lines.count(line => line.1 == :commented_star)
  warning: Text = if first is some(index) { comment_warning(index + 1, count) } else { "" }
  with_tool(() => {
    write_file("stars", lines.filter(line => line.1 == :star).map(line => line.0).join("\n"))
    without_comments = run_command("{command} --angles 0")
    write_file("stars", mark + lines.map(line => line.0).join(ending))
    expect run_command("{command} --angles 0")
      == CommandResult { stdout: without_comments.stdout, stderr: warning }
  })
}

fn saturation_warning(angle: Int) -> Text {
  "rehearse: warning: the target's circle has a saturated pixel at the recommended angle, {angle}\n"
}

test "a saturated circle is warned of once, at the angle that's recommended" with scenarios {
  settings = "width 100\nheight 100\ncapacity 2\nsupports none"
  report = """
    angle  unwanted  signal  on_sensor    lost  peak
       20         7       5       8250  993335     2
       10         7       5       8024  993561     2
        0         7       5       8000  993585     2

    The stars give 1001585 electrons in all.
    Recommended angle: 20 (7 unwanted electrons, 5 from the target)

    """
  with_tool(() => {
    expect run_in_glow(glow_stars, settings, "--center 10,0 --angles 20,10,0 --aperture 1")
      == CommandResult { stdout: report, stderr: saturation_warning(20) }
  })
}

test "a target that only saturates along with its neighbor is warned of" with scenarios {
  stars = "faint, 10, 0, 13\nglare, 10, 0.001, 13\n"
  settings = "width 60\nheight 60\ncapacity 80\nsupports none"
  report = """
    angle  unwanted  signal  on_sensor  lost  peak
        0       992     991     126192     0    80

    The stars give 126192 electrons in all.
    Recommended angle: 0 (992 unwanted electrons, 991 from the target)

    """
  with_tool(() => {
    expect run_in_glow(stars, settings, "--angles 0 --aperture 2.5")
      == CommandResult { stdout: report, stderr: saturation_warning(0) }
  })
}

test "a target with nearly the most charge is measured exactly, and warned of" with scenarios {
  settings = "width 2\nheight 2\ncapacity 500000000000000000\nscale 1\nzero_point 20\nsupports none"
  report = """
    angle  unwanted               signal            on_sensor                 lost                peak
        0         0  1625000000000000000  2000000000000000000  2000000000000000000  500000000000000000

    The stars give 4000000000000000000 electrons in all.
    Recommended angle: 0 (0 unwanted electrons, 1625000000000000000 from the target)

    """
  with_tool(() => {
    write_file("stars", "faint, 10, 0, 20\n")
    write_file("camera", settings)
    write_file("blur", "0 1\n0.9 1\n")
    expect run_command(command.replace("--seconds 1", "--seconds 4e18 --angles 0 --aperture 1"))
      == CommandResult { stdout: report, stderr: saturation_warning(0) }
  })
}

// A target and a few neighbors close by. Each has from half of what a pixel holds to four times
// that.
fn draw_stars(seed: u64) -> List<sky.Star> {
  var rng = random.new(seed)
  var stars: List<sky.Star> = [rehearsal.star(10, 0, 17.4 + rng.float())]
  for _ in 0..rng.below(4) {
    stars.push(rehearsal.star(7 + rng.below(7), rng.below(9) - 4, 16.0 + 2.2 * rng.float()))
  }

  stars
}

fn is_plainly_saturated(exposure: rehearsal.Exposure) -> Bool {
  circle = exposure.aperture else panic("the target is near the axis")
  (columns, _) = plain.exposed(exposure.scene.sensor, exposure.scene.layers, exposure.scene.sources)
  plain.is_saturated(columns, 1000, circle.center, circle.radius)
}

// Runs the stars at three angles, and checks for a warning if the recommended one is saturated, and
// only then. Returns whether it is, and whether any of the three is.
fn check_saturation(stars: [sky.Star]) -> (Bool, Bool) {
  prepared = rehearsal.rehearse(rehearsal.no_spikes, stars)
  exposures = [0, 25, 90].map(degrees => prepared.try_angle(rehearsal.degrees(degrees)))
  best = exposures.min_by(exposure => exposure.trial.reading?.unwanted else panic("it's on"))
    else panic("there are three")
  lines = List.filled_by(stars.size, i => {
    name = if i == 0 { "faint" } else { "other" }
    "{name}, {stars[i].direction.ra}, {stars[i].direction.dec}, {stars[i].magnitude}"
  })

  write_file("stars", lines.join("\n"))
  result = run_command("{command} --center 10,0 --aperture 2 --angles 0,25,90")
  degrees = best.trial.angle.hundredths / 100
  is_saturated = is_plainly_saturated(best)
  expect result.exit_code == 0 and result.stdout.contains("Recommended angle: {degrees} (")
  expect result.stderr == if is_saturated { saturation_warning(degrees) } else { "" }
  (is_saturated, exposures.any(exposure => is_plainly_saturated(exposure)))
}

test "any field is warned of just if it saturates the circle at the recommended angle" (seed: u64)
    with scenarios {
  with_tool(() => { _ = check_saturation(draw_stars(seed)) })
}

test "the drawn fields saturate at the recommended angle, only at another, and at none"
    with scenarios {
  with_tool(() => {
    var kinds = Set<(Bool, Bool)>()
    for seed in 0..12 { _ = kinds.add(check_saturation(draw_stars(u64(seed)))) }
    expect kinds == Set.of([(true, true), (false, true), (false, false)])
  })
}

test "it exits with 1 if no angle keeps the target on the sensor" with scenarios {
  with_tool(() => {
    result = run_command("{command} --center 10.04,0 --angles 90,270")
    expect result.exit_code == 1
    expect result.stdout.ends_with("No angle that was tried keeps the target on the sensor.\n")
  })
}

test "each angle gets a preview, even if the target is off the sensor" with scenarios {
  with_tool(() => {
    expect run_command("{command} --center 10.04,0 --angles 0,89.5").exit_code == 0
    for name in ["angle-000.png", "angle-089.50.png"] {
      expect read_file_bytes("out/{name}") is some(file) and file[1..4] == "PNG".bytes
    }
  })
}

test "it exits with 3 if a preview can't be saved" with scenarios {
  with_tool(() => {
    write_file("out", "not a folder")
    result = run_command(command)
    expect result.exit_code == 3 and result.stdout == ""
  })
}

test "a bad option is refused" with scenarios {
  with_tool(() => {
    expect run_command("{command} --center 10") == refusal("--center has to be RA,DEC in degrees")
    expect run_command("{command} --aperture 0.5")
      == refusal("--aperture has to be from 1 to 32768 pixels")
    expect run_command("{command} --angles 1:2").exit_code == 2
    for seconds in ["0", "-1", "nan", "inf"] {
      expect run_command(command.replace("--seconds 1", "--seconds {seconds}")).exit_code == 2
    }

    expect run_command(command.replace("--seconds 1", "--seconds 1e15"))
      == refusal("with bright, the exposure has more than 2^62 electrons")
  })
}

test "a mistake in a file is reported with its place" with scenarios {
  with_tool(() => {
    expect run_command(command.replace("faint", "other"))
      == refusal("stars: no star is named other")
    expect run_command(command.replace("stars", "x")) == refusal("\"x\": no such file or folder")
    write_file("blur", "0 1\n\n2 -1")
    expect run_command(command) == refusal("blur:3: the brightness can't be negative")
  })
}

// Changes one byte of the text, or cuts it off there.
fn damaged(text: Str, position: u8, new_byte: u8?) -> List<u8> {
  var bytes = copy text.bytes
  index = Int(position) % bytes.size
  if new_byte is some(byte) { bytes[index] = byte } else { bytes.truncate(index) }
  bytes
}

test "a damaged file is used or refused, without a panic" (
  is_camera: Bool,
  position: u8,
  new_byte: u8?,
) with scenarios {
  with_tool(() => {
    (name, text) = if is_camera { ("camera", camera_file) } else { ("stars", stars_file) }
    write_file(name, damaged(text, position, new_byte))
    expect run_command("{command} --angles 10").exit_code <= 2
  })
}
