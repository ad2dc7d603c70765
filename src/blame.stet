// Finds the neighbor that reads most in the target's circle when it's exposed alone.
part of rehearsal

// A position among the neighbors, and what that one reads alone.
data Suspect { index: Int, amount: Charge }

// A neighbor with this name reads that much in the exposure's circle when it's exposed alone.
pub spec fn Rehearsal.reads_alone(self, exposure: Exposure, name: Text, amount: Int) -> Bool {
  any index, light in @neighbors {
    @neighbor_names[index] == name and @measures(exposure, [light], amount)
  }
}

// Returns that neighbor's name for each angle, or none if each alone reads 0. Of any that tie, it
// takes the first in the star list. The angles have to keep the target on the sensor.
pub fn Rehearsal.blame(self, angles: [Angle]) -> List<Text?> {
  @map_angles(angles, (prepared, layers, angle) => {
    found = try prepared.search(layers, angle, 0, prepared.neighbors.size, none)
    some(copy prepared.neighbor_names[found.index])
  })
}

// Returns `best`, unless a neighbor from `start` up to `end` reads more.
//
// No star reads more alone than a group that it's in, as `aperture.group_reads_more` proves. So one
// exposure rules out a whole group, and most of a long list is never exposed a star at a time.
fn Rehearsal.search(
  self,
  layers: [Layer],
  angle: Angle,
  start: Int,
  end: Int,
  best: Suspect?,
) -> Suspect? {
  require 0 <= start <= end <= @neighbors.size
  proved require @can_expose(layers, angle)

  amount = @measure_group(layers, angle, @neighbors[start..end])
  if amount <= (best?.amount else 0) { return best }
  if end - start == 1 { return Suspect { index: start, amount } }

  middle = start + (end - start) / 2
  @search(layers, angle, middle, end, @search(layers, angle, start, middle, best))
}

fn Rehearsal.measure_group(self, layers: [Layer], angle: Angle, group: [Light]) -> Charge {
  proved require sensor.divide_light(layers) and @can_stamp(layers, group, angle)
  proved require group.sum(light => light.charge) <= @total_charge

  circle = @aperture_around(@place([@target], angle).0) else panic("the target is on the sensor")
  circle.measure(Scene.new(@camera.sensor, layers, @place(group, angle).0, @sky.per_pixel))
}
