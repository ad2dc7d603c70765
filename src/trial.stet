// Exposes the stars at an angle. A trial exposes the whole sensor, and a sweep just reads the
// target's circle.
part of rehearsal

const overview_side = 1024

// The charge above the sky in the aperture when the target is exposed alone, and when all the other
// stars are. It's saturated if a pixel that counts toward it is full when they're all exposed
// together.
pub data Reading { signal: Charge, unwanted: Charge, is_saturated: Bool }

// The reading is none if any of the aperture is off the sensor.
pub data Trial { angle: Angle, reading: Reading?, on_sensor: Charge, lost: Charge, peak: Charge }

// A trial, and what it takes to draw it. The aperture is none if the target has no position.
pub data Exposure { trial: Trial, scene: Scene, overview: survey.Overview, aperture: Aperture? }

spec fn Rehearsal.keeps_target_on_sensor(self, angle: Angle) -> Bool {
  @aperture_at(angle) is some(circle) and circle.is_on(@camera.sensor)
}

// All of the charge is accounted for, no pixel is above capacity, and there's a reading just if the
// target is on the sensor.
spec fn Rehearsal.is_trial_of(self, angle: Angle, trial: Trial) -> Bool {
  trial.angle == angle
    and trial.on_sensor + trial.lost == @total_charge + @sky.total
    and trial.peak <= @camera.sensor.capacity
    and (trial.reading is not none) == @keeps_target_on_sensor(angle)
}

// There's one trial for each angle, in the same order.
pub spec fn Rehearsal.has_tried(self, angles: [Angle], trials: [Trial]) -> Bool {
  trials.size == angles.size and every at, trial in trials { @is_trial_of(angles[at], trial) }
}

// The scene has the sky, and each of these stars that has a position, on the sensor or off it, and
// no other.
spec fn Rehearsal.shows(self, scene: Scene, lights: [Light], angle: Angle) -> Bool {
  scene.sensor == @camera.sensor
    and scene.sky == @sky.per_pixel
    and is_permutation(scene.sources, lights.filter_map(light => @source_of(light, angle)))
}

// The amount is the charge in the target's circle, when just these stars go through these layers.
spec fn Rehearsal.measures(
  self,
  layers: [Layer],
  angle: Angle,
  lights: [Light],
  amount: Int,
) -> Bool {
  @aperture_at(angle) is some(circle) and any scene: Scene {
    @shows(scene, lights, angle)
      and identical(scene.layers, layers)
      and amount == circle.charge_in(scene)
  }
}

pub fn Rehearsal.try_angle(self, angle: Angle) -> Exposure {
  claim result.trial.on_sensor == result.scene.held_between(0, @camera.sensor.width)
  claim @is_trial_of(angle, result.trial)
  claim @shows(result.scene, @neighbors + [@target], angle)
  claim result.aperture == @aperture_at(angle)

  // The layers are the camera's at this angle, and the very ones that the search for blame uses.
  claim @are_layers_at(result.scene.layers, angle)
  claim identical(result.scene.layers, @layers_at(angle))

  // The target's own light is never unwanted, and every neighbor's always is.
  claim if result.trial.reading is some(reading) {
    @measures(result.scene.layers, angle, [@target], reading.signal)
      and @measures(result.scene.layers, angle, @neighbors, reading.unwanted)
  }

  claim if result.trial.reading is some(reading) {
    result.aperture is some(circle) and reading.is_saturated == circle.has_full_pixel(result.scene)
  }

  // A sweep, which skips the rest of the sensor, reads the same.
  claim result.trial.reading == @read_angle(angle)

  Placed { scene, target, neighbors, far_charge } = take @place_all(angle)
  var reading: Reading? = none
  if @circle_on_sensor(angle) is some(circle) {
    reading = read_circle(circle, scene, target, neighbors)
  }

  whole = survey.survey(scene, overview_side)
  lost = whole.lost + far_charge
  trial = Trial { angle, reading, on_sensor: whole.on_sensor, lost, peak: whole.peak }
  Exposure { trial, scene, overview: take whole.overview, aperture: @circle_at(angle) }
}

// Returns the reading that trying each angle would give. It only exposes the circle's columns.
pub fn Rehearsal.read_angles(self, angles: [Angle]) -> List<Reading?> {
  claim result.size == angles.size
  claim every at, reading in result {
    if @try_angle(angles[at]) returns exposure { reading == exposure.trial.reading }
  }

  @map_on_cores(angles, angle => @read_angle(angle))
}

fn Rehearsal.read_angle(self, angle: Angle) -> Reading? {
  circle = try @circle_on_sensor(angle)
  Placed { scene, target, neighbors, .. } = take @place_all(angle)
  read_circle(circle, scene, target, neighbors)
}

// The stars at one angle. The scene has the target and its neighbors together, and `far_charge` is
// that of the stars that have no position.
data Placed { scene: Scene, target: List<Source>, neighbors: List<Source>, far_charge: Charge }

// A trial and a sweep both start here, so both have the camera's layers at their angle.
fn Rehearsal.place_all(self, angle: Angle) -> Placed {
  claim @are_layers_at(result.scene.layers, angle)

  (target, far_target) = @place([@target], angle)
  (neighbors, far_neighbors) = @place(@neighbors, angle)
  scene = Scene.new(@camera.sensor, @layers_at(angle), neighbors + target, @sky.per_pixel)
  Placed { scene, target, neighbors, far_charge: far_target + far_neighbors }
}

// The scene has both the target and its neighbors.
fn read_circle(
  circle: Aperture,
  scene: Scene,
  take target: List<Source>,
  take neighbors: List<Source>,
) -> Reading {
  proved require can_count(scene.sensor, total_of(target) + total_of(neighbors), scene.sky)
  proved require have_stamps(scene.layers, target) and have_stamps(scene.layers, neighbors)

  Reading {
    signal: circle.measure(Scene.new(scene.sensor, scene.layers, target, scene.sky)),
    unwanted: circle.measure(Scene.new(scene.sensor, scene.layers, neighbors, scene.sky)),
    is_saturated: circle.is_saturated(scene),
  }
}
