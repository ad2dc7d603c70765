// Prepares all that's the same at every angle, and finds where the stars land at one.
//
// The rest of the module is in its parts. layers.stet decides which blur and spikes an angle gets,
// trial.stet exposes the stars through them, blame.stet finds the neighbor that blocks an angle,
// and coarse.stet finds one whose spill a sweep could step over.
part layers, trial, blame, coarse

import parallel
import ./angle { Angle }
import ./aperture { Aperture, Radius }
import ./camera { Camera }
import ./charge { Charge, StarCharge }
import ./sensor { Layer, Scene, Source, can_count, have_stamps, total_of }
import ./stamp { Phase, StampSet, phase_count }
import ./star_list { Direction, Offset, Star }
import ./survey

// The offset is none for a star that's behind the telescope.
data Light { offset: Offset?, charge: StarCharge }

// All that's the same at every angle.
pub type Rehearsal {
  camera: Camera,
  blur: Frozen<StampSet>,
  shared_layers: List<Layer>?,  // none if each angle needs its own
  radius: Radius,
  target: Light,
  neighbors: List<Light>,  // in the star list's order
  neighbor_names: List<Text>,
  pub readonly total_charge: StarCharge,  // of the stars
  pub readonly sky: SkyCharge,
}
  claim @total_charge == @target.charge + @neighbors.sum(light => light.charge)
  claim @neighbor_names.size == @neighbors.size
  claim @blur.is_complete()
  claim draw_shared_layers(@camera, @blur) returns _
    and identical(@shared_layers, draw_shared_layers(@camera, @blur))
  claim @sky.total == @camera.sensor.sky_on(@camera.sensor.width, @sky.per_pixel)
  claim @total_charge + @sky.total <= charge.max_charge

// What the sky gives each pixel, and the whole sensor.
pub data SkyCharge { per_pixel: StarCharge, total: StarCharge }

// What the observer chooses, but for the angle. `target` is an index into the star list. The sky is
// black if it has no magnitude.
pub data Observation {
  target: Int,
  axis: Direction,
  seconds: F64,
  radius: Radius,
  sky_magnitude: F64?,
}

// With this star, the exposure has more charge than can be counted.
pub data TooBright { name: Text }

// The stars' charge can be counted, but not with the sky's.
pub data SkyTooBright {}

spec fn light_of(star: Star, camera: Camera, observation: Observation) -> Light {
  Light {
    offset: star.direction.offset_from(observation.axis),
    charge: camera.charge_of(star.magnitude, observation.seconds) else 0,
  }
}

spec fn sky_per_pixel(camera: Camera, observation: Observation) -> StarCharge? {
  magnitude = observation.sky_magnitude else return 0
  camera.sky_charge_of(magnitude, observation.seconds)
}

pub fn Rehearsal.new(
  take camera: Camera,
  take blur: StampSet,
  stars: [Star],
  observation: Observation,
) -> Rehearsal {
  require 0 <= observation.target < stars.size
  proved require blur.is_complete()

  // Every listed star counts toward the total, and an exposure is only refused if that and the sky
  // come to too much.
  spec listed = stars.map(star => light_of(star, old camera, observation))
  spec total = listed.sum(light => light.charge)
  spec sky_charge = sky_per_pixel(old camera, observation)
  claim if succeeds {
    result.total_charge == total and result.sky.per_pixel == sky_charge
  }

  claim fails
    == (sky_charge is none
      or not can_count((old camera).sensor, total, sky_charge else 0)
      or any star in stars {
        (old camera).charge_of(star.magnitude, observation.seconds) is none
      })

  // The target is the star that was asked for, and its neighbors are all of the others.
  claim if succeeds {
    identical(result.target, listed[observation.target])
      and identical(
        result.neighbors,
        listed[..observation.target] + listed[observation.target + 1..],
      )
  }

  claim if succeeds {
    every at, name in result.neighbor_names {
      name == stars[if at < observation.target { at } else { at + 1 }].name
    }
  }

  claim if succeeds {
    identical(result.camera, old camera)
      and identical(result.blur, Frozen.of(old blur))
      and result.radius == observation.radius
  }

  var lights = List<Light>(), total_charge: StarCharge = 0
  for at, star in stars {
    invariant identical(lights, listed[..at])
    invariant total_charge == lights.sum(light => light.charge)

    prove total
      == lights.sum(light => light.charge)
        + listed[at].charge
        + listed[at + 1..].sum(light => light.charge)
    own = camera.charge_of(star.magnitude, observation.seconds)
      else fail TooBright { name: star.name }
    total_charge = StarCharge.of(Charge(total_charge) + own) else fail TooBright { name: star.name }
    lights.push(Light { offset: star.direction.offset_from(observation.axis), charge: own })
  }

  sky = sky_of(camera, observation) else fail SkyTooBright {}
  if sky.total > charge.max_charge - total_charge { fail SkyTooBright {} }

  var neighbor_names = stars.map(star => copy star.name)
  _ = neighbor_names.remove(observation.target)
  target = lights.remove(observation.target)
  stamps = Frozen.of(blur)
  shared_layers = draw_shared_layers(camera, stamps)
  Rehearsal {
    camera,
    blur: stamps,
    shared_layers,
    radius: observation.radius,
    target,
    neighbors: lights,
    neighbor_names,
    total_charge,
    sky,
  }
}

// Returns none if it's more than an exposure can count.
fn sky_of(camera: Camera, observation: Observation) -> SkyCharge? {
  magnitude = observation.sky_magnitude else return SkyCharge { per_pixel: 0, total: 0 }
  per_pixel = try camera.sky_charge_of(magnitude, observation.seconds)
  pixels = Charge(camera.sensor.width * camera.sensor.height)
  SkyCharge { per_pixel, total: try StarCharge.of(try pixels.checked_mul(per_pixel)) }
}

spec fn Rehearsal.source_of(self, light: Light, angle: Angle) -> Source? {
  Source { position: try @camera.position_of(try light.offset, angle), charge: light.charge }
}

spec fn Rehearsal.aperture_at(self, angle: Angle) -> Aperture? {
  Aperture { center: (try @source_of(@target, angle)).position, radius: @radius }
}

// The circle around the target. It's none if the target has no position.
fn Rehearsal.circle_at(self, angle: Angle) -> Aperture? {
  (target, _) = @place([@target], angle)
  target.first().map(source => Aperture { center: source.position, radius: @radius })
}

// The same, if all of it is on the sensor.
fn Rehearsal.circle_on_sensor(self, angle: Angle) -> Aperture? {
  circle = try @circle_at(angle)
  if circle.is_on(@camera.sensor) { circle } else { none }
}

// Returns the stars that have a position, and the charge of those that are too far away for one.
fn Rehearsal.place(self, lights: [Light], angle: Angle) -> (List<Source>, Charge) {
  claim result.0 == lights.filter_map(light => @source_of(light, angle))
  claim total_of(result.0) + result.1 == lights.sum(light => light.charge)

  var sources = List<Source>(), far_charge: Charge = 0
  for light in lights {
    if light.offset is some(offset) and @camera.position_of(offset, angle) is some(position) {
      sources.push(Source { position, charge: light.charge })
    } else {
      far_charge += light.charge
    }
  }

  (sources, far_charge)
}
