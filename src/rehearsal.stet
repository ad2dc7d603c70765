// Tries an exposure at one camera angle.
part blame, coarse, layers

import parallel
import ./angle { Angle }
import ./aperture { Aperture, Radius }
import ./camera { Camera }
import ./charge { Charge, StarCharge }
import ./sensor { Layer, Scene, Source, can_count, have_stamps, total_of }
import ./star_list { Direction, Offset, Star }
import ./stamp { Phase, StampSet, phase_count }
import ./survey

const overview_side = 1024

// The offset is none for a star that's behind the telescope.
data Light { offset: Offset?, charge: StarCharge }

// All that's the same at every angle.
pub type Rehearsal {
  camera: Camera,
  blur: Frozen<StampSet>,
  radius: Radius,
  target: Light,
  neighbors: List<Light>,  // in the star list's order
  neighbor_names: List<Text>,
  pub readonly total_charge: StarCharge,  // of the stars
  pub readonly sky: SkyCharge,
}
  claim @total_charge == @target.charge + @neighbors.sum(light => light.charge)
  claim @neighbor_names.size == @neighbors.size
  claim @blur.is_complete()
  claim @sky.total == @camera.sensor.sky_on(@camera.sensor.width, @sky.per_pixel)
  claim @total_charge + @sky.total <= charge.max_charge

// What the sky gives each pixel, and the whole sensor.
pub data SkyCharge { per_pixel: StarCharge, total: StarCharge }

// What the observer chooses, but for the angle. `target` is an index into the star list. The sky is
// black if it has no magnitude.
pub data Observation {
  target: Int,
  axis: Direction,
  seconds: F64,
  radius: Radius,
  sky_magnitude: F64?,
}

// With this star, the exposure has more charge than can be counted.
pub data TooBright { name: Text }

// The stars' charge can be counted, but not with the sky's.
pub data SkyTooBright {}

spec fn light_of(star: Star, camera: Camera, observation: Observation) -> Light {
  Light {
    offset: star.direction.offset_from(observation.axis),
    charge: camera.charge_of(star.magnitude, observation.seconds) else 0,
  }
}

spec fn sky_per_pixel(camera: Camera, observation: Observation) -> StarCharge? {
  magnitude = observation.sky_magnitude else return 0
  camera.sky_charge_of(magnitude, observation.seconds)
}

pub fn Rehearsal.new(
  take camera: Camera,
  take blur: StampSet,
  stars: [Star],
  observation: Observation,
) -> Rehearsal {
  require 0 <= observation.target < stars.size
  proved require blur.is_complete()

  // Every listed star counts toward the total, and an exposure is only refused if that and the sky
  // come to too much.
  spec listed = stars.map(star => light_of(star, old camera, observation))
  spec total = listed.sum(light => light.charge)
  spec sky_charge = sky_per_pixel(old camera, observation)
  claim if succeeds {
    result.total_charge == total and result.sky.per_pixel == sky_charge
  }

  claim fails
    == (sky_charge is none
      or not can_count((old camera).sensor, total, sky_charge else 0)
      or any star in stars {
        (old camera).charge_of(star.magnitude, observation.seconds) is none
      })

  // The target is the star that was asked for, and its neighbors are all of the others.
  claim if succeeds {
    identical(result.target, listed[observation.target])
      and identical(
        result.neighbors,
        listed[..observation.target] + listed[observation.target + 1..],
      )
  }

  claim if succeeds {
    every at, name in result.neighbor_names {
      name == stars[if at < observation.target { at } else { at + 1 }].name
    }
  }

  claim if succeeds {
    identical(result.camera, old camera)
      and identical(result.blur, Frozen.of(old blur))
      and result.radius == observation.radius
  }

  var lights = List<Light>(), total_charge: StarCharge = 0
  for at, star in stars {
    invariant identical(lights, listed[..at])
    invariant total_charge == lights.sum(light => light.charge)

    prove total
      == lights.sum(light => light.charge)
        + listed[at].charge
        + listed[at + 1..].sum(light => light.charge)
    own = camera.charge_of(star.magnitude, observation.seconds)
      else fail TooBright { name: star.name }
    total_charge = StarCharge.of(Charge(total_charge) + own) else fail TooBright { name: star.name }
    lights.push(Light { offset: star.direction.offset_from(observation.axis), charge: own })
  }

  sky = sky_of(camera, observation) else fail SkyTooBright {}
  if sky.total > charge.max_charge - total_charge { fail SkyTooBright {} }

  var neighbor_names = stars.map(star => copy star.name)
  _ = neighbor_names.remove(observation.target)
  target = lights.remove(observation.target)
  Rehearsal {
    camera,
    blur: Frozen.of(blur),
    radius: observation.radius,
    target,
    neighbors: lights,
    neighbor_names,
    total_charge,
    sky,
  }
}

// Returns none if it's more than an exposure can count.
fn sky_of(camera: Camera, observation: Observation) -> SkyCharge? {
  magnitude = observation.sky_magnitude else return SkyCharge { per_pixel: 0, total: 0 }
  per_pixel = try camera.sky_charge_of(magnitude, observation.seconds)
  pixels = Charge(camera.sensor.width * camera.sensor.height)
  SkyCharge { per_pixel, total: try StarCharge.of(try pixels.checked_mul(per_pixel)) }
}

// The charge above the sky in the aperture when the target is exposed alone, and when all the other
// stars are. It's saturated if a pixel that counts toward it is full when they're all exposed
// together.
pub data Reading { signal: Charge, unwanted: Charge, is_saturated: Bool }

// The reading is none if any of the aperture is off the sensor.
pub data Trial { angle: Angle, reading: Reading?, on_sensor: Charge, lost: Charge, peak: Charge }

// A trial, and what it takes to draw it. The aperture is none if the target has no position.
pub data Exposure { trial: Trial, scene: Scene, overview: survey.Overview, aperture: Aperture? }

spec fn Rehearsal.source_of(self, light: Light, angle: Angle) -> Source? {
  Source { position: try @camera.position_of(try light.offset, angle), charge: light.charge }
}

spec fn Rehearsal.aperture_at(self, angle: Angle) -> Aperture? {
  Aperture { center: (try @source_of(@target, angle)).position, radius: @radius }
}

spec fn Rehearsal.keeps_target_on_sensor(self, angle: Angle) -> Bool {
  @aperture_at(angle) is some(circle) and circle.is_on(@camera.sensor)
}

// All of the charge is accounted for, no pixel is above capacity, and there's a reading just if the
// target is on the sensor.
spec fn Rehearsal.is_trial_of(self, angle: Angle, trial: Trial) -> Bool {
  trial.angle == angle
    and trial.on_sensor + trial.lost == @total_charge + @sky.total
    and trial.peak <= @camera.sensor.capacity
    and (trial.reading is not none) == @keeps_target_on_sensor(angle)
}

// There's one trial for each angle, in the same order.
pub spec fn Rehearsal.has_tried(self, angles: [Angle], trials: [Trial]) -> Bool {
  trials.size == angles.size and every at, trial in trials { @is_trial_of(angles[at], trial) }
}

// The scene has the sky, and each of these stars that has a position, on the sensor or off it, and
// no other.
spec fn Rehearsal.shows(self, scene: Scene, lights: [Light], angle: Angle) -> Bool {
  scene.sensor == @camera.sensor
    and scene.sky == @sky.per_pixel
    and is_permutation(scene.sources, lights.filter_map(light => @source_of(light, angle)))
}

// The amount is the charge in the aperture, when just these stars go through the exposure's optics.
spec fn Rehearsal.measures(self, exposure: Exposure, lights: [Light], amount: Int) -> Bool {
  exposure.aperture is some(circle) and any scene: Scene {
    @shows(scene, lights, exposure.trial.angle)
      and identical(scene.layers, exposure.scene.layers)
      and amount == circle.charge_in(scene)
  }
}

pub fn Rehearsal.try_angle(self, angle: Angle) -> Exposure {
  claim result.trial.on_sensor == result.scene.held_between(0, @camera.sensor.width)
  claim @is_trial_of(angle, result.trial)
  claim @shows(result.scene, @neighbors + [@target], angle)
  claim identical(result.scene.layers, @layers_at(angle))
  claim result.aperture == @aperture_at(angle)

  // The target's own light is never unwanted, and every neighbor's always is.
  claim if result.trial.reading is some(reading) {
    @measures(result, [@target], reading.signal) and @measures(result, @neighbors, reading.unwanted)
  }

  claim if result.trial.reading is some(reading) {
    result.aperture is some(circle) and reading.is_saturated == circle.has_full_pixel(result.scene)
  }

  // A sweep, which skips the rest of the sensor, reads the same.
  claim result.trial.reading == @read_angle(@layers_at(angle), angle)

  layers = @layers_at(angle)
  (target, far_target) = @place([@target], angle)
  (neighbors, far_neighbors) = @place(@neighbors, angle)
  scene = Scene.new(@camera.sensor, layers, neighbors + target, @sky.per_pixel)
  whole = survey.survey(scene, overview_side)
  lost = whole.lost + far_target + far_neighbors

  aperture = @aperture_around(target)
  var reading: Reading? = none
  if aperture is some(circle) and circle.is_on(@camera.sensor) {
    reading = read_circle(circle, scene, target, neighbors)
  }

  trial = Trial { angle, reading, on_sensor: whole.on_sensor, lost, peak: whole.peak }
  Exposure { trial, scene, overview: take whole.overview, aperture }
}

// Returns the reading that trying each angle would give. It only exposes the circle's columns.
pub fn Rehearsal.read_angles(self, angles: [Angle]) -> List<Reading?> {
  claim result.size == angles.size
  claim every at, reading in result {
    if @try_angle(angles[at]) returns exposure { reading == exposure.trial.reading }
  }

  @map_angles(angles, (prepared, layers, angle) => prepared.read_angle(layers, angle))
}

fn Rehearsal.read_angle(self, layers: [Layer], angle: Angle) -> Reading? {
  proved require @can_expose(layers, angle)

  (target, _) = @place([@target], angle)
  circle = try @aperture_around(target)
  if not circle.is_on(@camera.sensor) { return none }

  (neighbors, _) = @place(@neighbors, angle)
  scene = Scene.new(@camera.sensor, layers, neighbors + target, @sky.per_pixel)
  read_circle(circle, scene, target, neighbors)
}

// The list is empty if the target has no position.
fn Rehearsal.aperture_around(self, target: [Source]) -> Aperture? {
  target.first().map(source => Aperture { center: source.position, radius: @radius })
}

// The scene has both the target and its neighbors.
fn read_circle(
  circle: Aperture,
  scene: Scene,
  take target: List<Source>,
  take neighbors: List<Source>,
) -> Reading {
  proved require can_count(scene.sensor, total_of(target) + total_of(neighbors), scene.sky)
  proved require have_stamps(scene.layers, target) and have_stamps(scene.layers, neighbors)

  Reading {
    signal: circle.measure(Scene.new(scene.sensor, scene.layers, target, scene.sky)),
    unwanted: circle.measure(Scene.new(scene.sensor, scene.layers, neighbors, scene.sky)),
    is_saturated: circle.is_saturated(scene),
  }
}

// Returns the stars that have a position, and the charge of those that are too far away for one.
fn Rehearsal.place(self, lights: [Light], angle: Angle) -> (List<Source>, Charge) {
  claim result.0 == lights.filter_map(light => @source_of(light, angle))
  claim total_of(result.0) + result.1 == lights.sum(light => light.charge)

  var sources = List<Source>(), far_charge: Charge = 0
  for light in lights {
    if light.offset is some(offset) and @camera.position_of(offset, angle) is some(position) {
      sources.push(Source { position, charge: light.charge })
    } else {
      far_charge += light.charge
    }
  }

  (sources, far_charge)
}
