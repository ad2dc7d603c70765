// Finds the neighbor to blame for an angle's unwanted charge. That's the one that reads most in the
// target's circle when it's exposed alone, so long as it gives a tenth of that charge.
part of rehearsal

// An index into the neighbors, and what that one reads alone.
data Suspect { index: Int, amount: Charge }

// Exposed alone, a neighbor with this name reads at least a tenth of `unwanted` in the exposure's
// circle.
pub spec fn Rehearsal.can_blame(self, exposure: Exposure, name: Text, unwanted: Charge) -> Bool {
  opaque
  any index, light in @neighbors {
    @neighbor_names[index] == name and any amount: Charge {
      @measures(exposure.scene.layers, exposure.trial.angle, [light], amount)
        and 10 * amount >= unwanted
    }
  }
}

// Returns the name of the star that's blamed. The angle has to keep the target on the sensor, and
// `unwanted` is what it reads.
pub fn Rehearsal.blame(self, angle: Angle, unwanted: Charge) -> Text? {
  claim if result is some(name) {
    if @try_angle(angle) returns exposure { @can_blame(exposure, name, unwanted) }
  }

  suspect = try @prime_suspect(angle)
  if suspect.gives_a_tenth_of(unwanted) { @neighbor_names[suspect.index] } else { none }
}

// A spill can take several stars to reach the circle, and then the one that reads most alone may
// have next to no part in it.
fn Suspect.gives_a_tenth_of(self, unwanted: Charge) -> Bool { 10 * i128(@amount) >= unwanted }

// Returns the neighbor that reads most alone, or none if each reads 0. Of any that tie, it takes
// the first in the star list.
fn Rehearsal.prime_suspect(self, angle: Angle) -> Suspect? {
  @search(@layers_at(angle), angle, 0, @neighbors.size, none)
}

// Returns `best`, unless a neighbor from `start` up to `end` reads more.
//
// No star reads more alone than a group that it's in, as `aperture.group_reads_more` proves. So one
// exposure rules out a whole group, and most of a long list is never exposed a star at a time.
fn Rehearsal.search(
  self,
  layers: [Layer],
  angle: Angle,
  start: Int,
  end: Int,
  best: Suspect?,
) -> Suspect? {
  require 0 <= start <= end <= @neighbors.size
  proved require @can_expose(layers, angle)
  claim if result is some(found) and result != best {
    start <= found.index < end and @measures(layers, angle, [@neighbors[found.index]], found.amount)
  }

  amount = @measure_group(layers, angle, @neighbors[start..end])
  if amount <= (best?.amount else 0) { return best }
  if end - start == 1 { return Suspect { index: start, amount } }

  middle = start + (end - start) / 2
  @search(layers, angle, middle, end, @search(layers, angle, start, middle, best))
}

fn Rehearsal.measure_group(self, layers: [Layer], angle: Angle, group: [Light]) -> Charge {
  proved require sensor.divide_light(layers) and @can_stamp(layers, group, angle)
  proved require group.sum(light => light.charge) <= @total_charge
  claim @measures(layers, angle, group, result)

  circle = @circle_on_sensor(angle) else panic("the target is on the sensor")
  circle.measure(Scene.new(@camera.sensor, layers, @place(group, angle).0, @sky.per_pixel))
}
