// Finds the neighbor that reads most in the target's circle when it's exposed alone.
part of rehearsal

// A position among the neighbors, and what that one reads alone.
data Suspect { index: Int, amount: Charge }

// A neighbor's name, and what it reads alone.
pub data Culprit { name: Text, amount: Charge }

// A neighbor with this name reads that much in the exposure's circle when it's exposed alone.
pub spec fn Rehearsal.reads_alone(self, exposure: Exposure, culprit: Culprit) -> Bool {
  opaque
  any index, light in @neighbors {
    @neighbor_names[index] == culprit.name
      and @measures(exposure.scene.layers, exposure.trial.angle, [light], culprit.amount)
  }
}

// Returns the neighbor that reads most alone at each angle, or none if each reads 0. Of any that
// tie, it takes the first in the star list. The angles have to keep the target on the sensor.
pub fn Rehearsal.blame(self, angles: [Angle]) -> List<Culprit?> {
  claim result.size == angles.size
  claim every at, found in result {
    if found is some(culprit) {
      if @try_angle(angles[at]) returns exposure { @reads_alone(exposure, culprit) }
    }
  }

  @map_angles(angles, angle => {
    found = try @search(@layers_at(angle), angle, 0, @neighbors.size, none)
    some(Culprit { name: @neighbor_names[found.index], amount: found.amount })
  })
}

// Returns `best`, unless a neighbor from `start` up to `end` reads more.
//
// No star reads more alone than a group that it's in, as `aperture.group_reads_more` proves. So one
// exposure rules out a whole group, and most of a long list is never exposed a star at a time.
fn Rehearsal.search(
  self,
  layers: [Layer],
  angle: Angle,
  start: Int,
  end: Int,
  best: Suspect?,
) -> Suspect? {
  require 0 <= start <= end <= @neighbors.size
  proved require @can_expose(layers, angle)
  claim if result is some(found) and result != best {
    start <= found.index < end and @measures(layers, angle, [@neighbors[found.index]], found.amount)
  }

  amount = @measure_group(layers, angle, @neighbors[start..end])
  if amount <= (best?.amount else 0) { return best }
  if end - start == 1 { return Suspect { index: start, amount } }

  middle = start + (end - start) / 2
  @search(layers, angle, middle, end, @search(layers, angle, start, middle, best))
}

fn Rehearsal.measure_group(self, layers: [Layer], angle: Angle, group: [Light]) -> Charge {
  proved require sensor.divide_light(layers) and @can_stamp(layers, group, angle)
  proved require group.sum(light => light.charge) <= @total_charge
  claim @measures(layers, angle, group, result)

  circle = @circle_on_sensor(angle) else panic("the target is on the sensor")
  circle.measure(Scene.new(@camera.sensor, layers, @place(group, angle).0, @sky.per_pixel))
}
