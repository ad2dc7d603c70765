// The command line, the input files, the warnings and the exit codes.
import cli
import io
import system
import ./angle
import ./aperture
import ./blur
import ./camera
import ./findings { SweepRequest }
import ./input
import ./limit
import ./preview
import ./recommendation { Recommendation, recommend }
import ./rehearsal { Rehearsal, Trial }
import ./report
import ./star_list
import ./sweep

// Simulates an exposure at several camera angles, and recommends the one that keeps a target
// clearest of its neighbors' light.
data Options {
  stars: cli.File,            // lines of name, ra, dec, magnitude
  camera: cli.File,           // the sensor and the mirror supports
  blur: cli.File,             // lines of a radius in pixels and a relative brightness
  target: Text,               // the name of a star in the list
  seconds: Seconds,           // the exposure time
  out: cli.File,              // the folder for the preview pictures
  center: Text?,              // where the middle of the sensor points, if not at the target
  angles: Text = "0:345:15",  // degrees, as in 0,22.5,90 or FIRST:LAST:STEP
  aperture: F64 = 4.0,        // the radius of the circle that's measured around the target
  limit: Text?,               // sweep, accepting this much unwanted charge, as in 50 or 2.5%
  sweep: Text?,               // the degrees to sweep, if not 0:360:0.25
  sky: Magnitude?,            // the sky's brightness per square arcsecond, if it isn't black
}

Options is cli.Cli {
  stars as "STARS",
  target as "--target NAME",
  out as "--out FOLDER",
  center as "--center RA,DEC",
  angles as "--angles LIST",
  aperture as "--aperture PIXELS",
  limit as "--limit CHARGE",
  sweep as "--sweep FIRST:LAST:STEP",
  sky as "--sky MAGNITUDE"
}

const default_sweep = "0:360:0.25"

type Seconds = F64 where it > 0.0 and it.is_finite(), "has to be above 0"
type Magnitude = F64 where it.is_finite(), "has to be a finite number"

// Each case holds the message for the user.
type Failure = bad_input(Text) | write_failed(Text)

// Reads a file and parses it. A mistake is reported with the file's name and line.
fn read_file<T: Owned>(path: Path, name: Str, parse: fn(Str) -> T fails input.Mistake) -> T {
  text = io.read_text(path) catch e { fail Failure.bad_input("{e}") }
  parse(text) catch mistake {
    location = if mistake.line is some(line) { "{name}:{line}" } else { "{name}" }
    fail Failure.bad_input("{location}: {mistake.message}")
  }
}

// A warning that's about a line of a file begins with its location, such as `stars.csv:3`.
fn warn(message: Str, location: Str? = none) {
  prefix: Text = if location is some(line) { "{line}: " } else { "" }
  Log.line("rehearse: {system.unquoted_line("{prefix}warning: {message}")}")
}

// Finding charts give stars names such as #1, and a line that starts with one is a comment.
fn warn_of_commented_stars(name: Str, text: Str) {
  numbers = star_list.commented_stars(text)
  first = numbers.first() else return
  count = if numbers.size == 1 { "1 such line" } else { "{numbers.size} such lines" }
  warn("this comment reads as a star, and is left out ({count})", location: "{name}:{first}")
}

fn warn_of_coarse_sweep(prepared: Rehearsal, range: sweep.Sweep) {
  skipped = prepared.skipped_spill(range.step) else return
  step = sweep.step_text(skipped.step)
  warn("the sweep is too coarse for the spill of {skipped.name}; use a step of {step}")
}

fn warn_of_saturation(best: Recommendation) {
  if best.reading.is_saturated {
    warn("the target's circle has a saturated pixel at the recommended angle, {best.angle}")
  }
}

// Returns none if there's to be no sweep.
fn sweep_request(options: Options) -> SweepRequest? {
  limit_text = options.limit else {
    if options.sweep is not none { fail Failure.bad_input("--sweep needs --limit") }
    return none
  }

  most = limit.parse(limit_text) else fail Failure.bad_input(
    "--limit has to be whole electrons from 0 to 2^62, or from 0% to 10000% with at most two decimal places"
  )
  range = sweep.parse(options.sweep else default_sweep) else fail Failure.bad_input(
    "--sweep has to be one range like 0:360:0.25, with at most two decimal places"
  )
  SweepRequest { sweep: range, limit: most }
}

fn prepare(options: Options) -> Rehearsal {
  radius = aperture.radius_of(options.aperture)
    else fail Failure.bad_input("--aperture has to be from 1 to 32768 pixels")
  instrument = read_file(options.camera.path(), "{options.camera}", text => camera.parse(text))
  stamps = read_file(options.blur.path(), "{options.blur}", text => blur.parse(text))
  (stars, target) = read_file(options.stars.path(), "{options.stars}", text => {
    listed = star_list.parse_stars(text)
    warn_of_commented_stars("{options.stars}", text)
    index = star_list.find_star(listed, options.target)
    (listed, index)
  })

  axis = match options.center {
    some(text) => star_list.parse_direction(text)
      else fail Failure.bad_input("--center has to be RA,DEC in degrees")
    none => stars[target].direction
  }

  observation = rehearsal.Observation {
    target,
    axis,
    seconds: options.seconds,
    radius,
    sky_magnitude: options.sky,
  }

  Rehearsal(instrument, stamps, stars, observation) catch e {
    cause: Text = match e {
      rehearsal.TooBright(star) => star.name
      rehearsal.SkyTooBright(_) => "--sky"
    }

    fail Failure.bad_input("with {cause}, the exposure has more than 2^62 electrons")
  }
}

// Saves each angle's preview as it goes. They can be made again, so they aren't synced to the disk.
fn try_angles(prepared: Rehearsal, angles: [angle.Angle], folder: Path) -> List<Trial> {
  claim if succeeds { prepared.has_tried(angles, result) }
  claim if succeeds {
    every at, trial in result { trial == prepared.try_angle(angles[at]).trial }
  }

  io.make_folders(folder, durable: false)
  var trials = List<Trial>()
  for next in angles {
    exposure = prepared.try_angle(next)
    io.save("{folder}/{next.preview_name()}", preview.png_file(exposure), durable: false)
    trials.push(exposure.trial)
  }

  trials
}

// Returns whether an angle was recommended, and any sweep found a clear one.
fn run(options: Options) -> Bool {
  // The report has a trial for the safest angle and each that was asked for, and recommends the
  // best of those.
  claim before report.text(total, sky, trials, best, swept) {
    last angle.parse_list(asked) returned some(angles)
      and asked == options.angles
      and last prepare returned prepared
      and prepared.has_tried(findings.angles_to_try(swept, angles), trials)
      and last try_angles returned made
      and made == trials
      and total == prepared.total_charge
      and sky == (if options.sky is none { none } else { prepared.sky })
      and best == recommend(trials)
      and last sweep_request returned request
      and identical(swept, request.map(wanted => findings.gather(prepared, wanted)))
  }

  claim if succeeds {
    last report.text(_, _, trials, _, swept) returned _
      and result
        == ((any trial in trials { trial.reading is not none })
          and if swept is some(found) { found.safest is not none } else { true })
  }

  angles = angle.parse_list(options.angles) else fail Failure.bad_input(
    "--angles has to be like 0,22.5,90 or 0:180:15, with at most two decimal places"
  )
  request = sweep_request(options)
  prepared = prepare(options)
  swept = request.map(wanted => findings.gather(prepared, wanted))
  trials = try_angles(prepared, findings.angles_to_try(swept, angles), options.out.path()) catch e {
    fail Failure.write_failed("{e}")
  }

  best = recommend(trials)
  sky = options.sky.map(_ => prepared.sky)
  io.with_stdout(add => add(report.text(prepared.total_charge, sky, trials, best, swept))) catch e {
    fail Failure.write_failed("the report is incomplete: {e}")
  }

  if request is some(wanted) { warn_of_coarse_sweep(prepared, wanted.sweep) }
  if best is some(chosen) { warn_of_saturation(chosen) }

  best is not none and (swept is none or swept?.safest is not none)
}

fn main() -> u8 {
  options = cli.read<Options>("rehearse") catch e { return cli.report(e) }
  has_answer = run(options) catch failure {
    return match failure {
      :bad_input(message) => io.report(2, "rehearse: {system.unquoted_line(message)}")
      :write_failed(message) => io.report(3, "rehearse: {system.unquoted_line(message)}")
    }
  }

  if has_answer { 0 } else { 1 }
}
