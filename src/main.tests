// Runs the real main on a simulated machine. The tests that use this are in end_to_end/, with a
// file for each subject.
import server/scenarios { CommandResult, run_command, write_file }

// The text of the three input files, and the options that every run needs.
pub data Setup { stars: Text, camera: Text, blur: Text, target: Text, seconds: Text }

pub fn with_tool(scene: fn()) { scenarios.run(main, autostart: false, scene) }

pub fn Setup.write_files(self) {
  for (name, text) in [("stars", @stars), ("camera", @camera), ("blur", @blur)] {
    write_file(name, text)
  }
}

pub fn Setup.arguments(self, options: Str, stars_path: Str = "stars") -> Text {
  files = "{stars_path} --camera camera --blur blur --out out"
  "{files} --target {@target} --seconds {@seconds} {options}"
}

// Call this inside `with_tool`.
pub fn Setup.run(self, options: Str = "") -> CommandResult {
  @write_files()
  run_command(@arguments(options))
}

// A pixel is a thousandth of a degree. The bright star is 20 pixels north of the faint one, and has
// enough charge to fill a column.
pub const full_column = Setup {
  stars: "faint, 10, 0, 20\nbright, 10, 0.02, 12.5\n",
  camera: "width 101\nheight 61\ncapacity 1000\nscale 3.6\nzero_point 25\nsupports none\n",
  blur: "0 1\n0.5 0\n",
  target: "faint",
  seconds: "1",
}

// A pixel is an arcsecond, and the target is named quasar. The settings are the camera's others.
pub fn quasar_field(stars: Str, settings: Str, blur: Str = "0 1\n3 0") -> Setup {
  camera = "scale 1\nzero_point 20\n{settings}"
  Setup { stars, camera, blur, target: "quasar", seconds: "100" }
}

// A close pair of stars on a small sensor, whose pixels are 0.4 arcseconds.
pub const close_pair = Setup {
  stars: "quasar, 10, 0, 17\nnear, 10, 0.0005, 16\n",
  camera: "width 30\nheight 20\ncapacity 100000\nscale 0.4\nzero_point 20\nsupports none\n",
  blur: "0 1\n3 0\n",
  target: "quasar",
  seconds: "100",
}

pub const crossed_spikes =
  "supports 45 135\nspike_light 0.05\nspike_length 30\nspike_width 2\nspike_falloff 6"

// A blur that's even out to 20 pixels.
pub const flat_disk = "0 1\n20 1\n"

// The target is 18 pixels from where `--center 10,0` points, and well inside its neighbor's flat
// disk.
pub const overlapping_stars = "quasar, 10.005, 0, 17\nglare, 10.005, 0.003, 10\n"

pub fn refusal(message: Str) -> CommandResult {
  CommandResult { exit_code: 2, stderr: "rehearse: {message}\n" }
}

pub fn saturation_warning(angle: Int) -> Text {
  "rehearse: warning: the target's circle has a saturated pixel at the recommended angle, {angle}\n"
}

pub fn coarse_warning(name: Str, step: Str) -> Text {
  "rehearse: warning: the sweep is too coarse for the spill of {name}; use a step of {step}\n"
}
