// The camera file, and what the camera does to light: how much charge a star or the sky gives,
// where a star lands at an angle, and the layers of blur and spikes that its light is divided
// among.
import ./angle { Angle }
import ./charge { StarCharge }
import ./input { Line, Mistake }
import ./sensor { Layer, Sensor }
import ./spike
import ./stamp { Phase, Position, StampSet }
import ./star_list { Offset }

const max_spike_width = 64.0

// The supports turn with the camera if the whole telescope rolls. Behind a rotator, they stay with
// the sky.
pub type Frame = camera | sky

pub data Spikes {
  supports: List<F64>,  // in degrees counterclockwise from the top of the sensor, at angle 0
  frame: Frame,
  light: F64,  // the part of a star's light that's in all of its spikes together
  shape: spike.Shape,
}

pub data Camera {
  sensor: Sensor,
  scale: F64,       // arcseconds across a pixel
  zero_point: F64,  // the magnitude of a star that gives one electron a second
  spikes: Spikes?,
}

// Returns none if it's more than an exposure can count.
pub fn Camera.charge_of(self, magnitude: F64, seconds: F64) -> StarCharge? {
  whole_electrons(seconds * F64(10).pow(0.4 * (@zero_point - magnitude)))
}

// The same for what the sky gives one pixel. Its magnitude is that of a square arcsecond.
pub fn Camera.sky_charge_of(self, magnitude: F64, seconds: F64) -> StarCharge? {
  exponent = 0.4 * (@zero_point - magnitude)
  electrons = seconds * (@scale * @scale) * F64(10).pow(exponent)
  if electrons > 0.0 and electrons.is_finite() { return whole_electrons(electrons) }

  // A factor may be too large or too small for a float, even though the product isn't.
  whole_electrons(F64(10).pow(seconds.log10() + 2.0 * @scale.log10() + exponent))
}

fn whole_electrons(electrons: F64) -> StarCharge? {
  StarCharge(try electrons.round().to_int(0, charge.max_charge))
}

// The telescope's axis is at the center of the sensor. Returns none for a star that's hundreds of
// millions of pixels away.
pub inline fn Camera.position_of(self, offset: Offset, angle: Angle) -> Position? {
  radians = angle.degrees().to_radians()
  up = offset.north * radians.cos() + offset.east * radians.sin()
  left = offset.east * radians.cos() - offset.north * radians.sin()
  Position {
    x: try stamp.nearest_step(F64(@sensor.width) / 2.0 - left / @scale),
    y: try stamp.nearest_step(F64(@sensor.height) / 2.0 - up / @scale),
  }
}

// Gives each support's spike an equal part of the spikes' light, and the blur the rest. The spikes
// have turned that far on the sensor, and are only drawn for stars at those phases. layers.stet
// chooses both for each angle.
pub fn Camera.layers(self, blur: Frozen<StampSet>, turn: Angle, phases: Set<Phase>) -> List<Layer> {
  claim sensor.divide_light(result)
  claim if blur.is_complete() {
    every phase in phases { sensor.are_drawn_for(result, phase) }
  }

  var layers = List<Layer>(), from: charge.Fraction = 0
  if @spikes is some(spikes) {
    for index, support in spikes.supports {
      to = charge.nearest_fraction(spikes.light * (F64(index + 1) / F64(spikes.supports.size)))
      stamps = Frozen.of(spikes.shape.draw(support - turn.degrees(), phases))
      layers.push(Layer { stamps, from, to })
      from = to
    }
  }

  layers.push(Layer { stamps: blur, from, to: charge.whole })
  layers
}

type Key =
  | width
  | height
  | capacity
  | scale
  | zero_point
  | supports
  | supports_turn_with
  | spike_light
  | spike_length
  | spike_width
  | spike_falloff

// Each line's text is what followed its key.
type Settings { lines: Map<Key, Line> }

// Reads lines of a setting's name and its value.
pub fn parse(text: Str) -> Camera {
  settings = Settings.read(text)
  sensor = Sensor {
    width: settings.whole_number(:width, sensor.max_side),
    height: settings.whole_number(:height, sensor.max_side),
    capacity: u64(settings.whole_number(:capacity, charge.max_charge)),
  }

  scale = settings.number(:scale)
  if scale <= 0.0 {
    fail settings.line(:scale).mistake("scale has to be above 0")
  }

  Camera { sensor, scale, zero_point: settings.number(:zero_point), spikes: parse_spikes(settings) }
}

fn parse_spikes(settings: Settings) -> Spikes? {
  line = settings.line(:supports)
  if line.text == "none" { return none }

  var frame = Frame.camera
  if settings.lines.get(:supports_turn_with) is some(choice) {
    frame = Frame.from_name(choice.text) else fail choice.mistake("expected camera or sky")
  }

  Spikes {
    supports: line.text.words().map(word => line.number_between("a support", word, -360.0, 360.0)),
    frame,
    light: settings.number_between(:spike_light, 0.0, 1.0),
    shape: spike.Shape {
      length: settings.number_between(:spike_length, 1.0, F64(sensor.max_side)),
      width: settings.number_between(:spike_width, 1.0, max_spike_width),
      falloff: settings.number_between(:spike_falloff, 1.0, F64(sensor.max_side)),
    },
  }
}

fn Settings.read(text: Str) -> Settings {
  var lines = Map<Key, Line>()
  for line in input.lines(text) {
    [name, _, ..] = line.text.words().list() else fail line.mistake("expected a name and a value")
    key = Key.from_name(name) else fail line.mistake("there's no setting named {name}")
    if lines.has(key) { fail line.mistake("{name} is set twice") }
    lines[key] = Line { number: line.number, text: line.text.trim_prefix(name).trim() }
  }

  Settings { lines }
}

fn Settings.line(self, key: Key) -> Line {
  @lines.get(key) else fail Mistake { line: none, message: "{key.name} is missing" }
}

fn Settings.number(self, key: Key) -> F64 {
  line = @line(key)
  line.finite_number(key.name, line.text)
}

fn Settings.number_between(self, key: Key, low: F64, high: F64) -> F64 {
  line = @line(key)
  line.number_between(key.name, line.text, low, high)
}

fn Settings.whole_number(self, key: Key, high: Int) -> Int {
  line = @line(key)
  if line.text.to_int() is some(number) and 1 <= number <= high { return number }
  fail line.mistake("{key.name} has to be a whole number from 1 to {high}")
}
