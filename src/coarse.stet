// Finds a neighbor whose spill could cross the target's circle between two swept angles.
part of rehearsal

// The step is the largest that isn't too coarse for this neighbor, or 1 if none is. Steps are in
// hundredths of a degree.
pub data SkippedSpill { name: Text, step: Int }

// Returns the farthest neighbor that the step is too coarse for, since a step that suits that one
// suits the rest. Of any that tie, it takes the first in the star list.
pub fn Rehearsal.skipped_spill(self, step: Int) -> SkippedSpill? {
  require step > 0

  var farthest: (Int, F64)? = none
  for index, neighbor in @neighbors {
    distance = @distance_to(neighbor) else continue
    if not (@may_spill_over(neighbor, distance) and @steps_over_circle(distance, step)) { continue }
    if farthest is some((_, earlier)) and earlier >= distance { continue }
    farthest = (index, distance)
  }

  (index, distance) = try farthest
  first_too_coarse = step.partition_point(finer => not @steps_over_circle(distance, finer))
  SkippedSpill { name: @neighbor_names[index], step: max(first_too_coarse - 1, 1) }
}

// In pixels from the target, before positions are rounded. It's none if either is behind the
// telescope.
fn Rehearsal.distance_to(self, neighbor: Light) -> F64? {
  (from, to) = (try @target.offset, try neighbor.offset)
  (to.east - from.east).hypot(to.north - from.north) / @camera.scale
}

// Whether a column is that long, and the neighbor's charge would more than fill that many pixels.
fn Rehearsal.may_spill_over(self, neighbor: Light, distance: F64) -> Bool {
  capacity = @camera.sensor.capacity
  room = capacity - min(@sky.per_pixel, capacity)
  distance <= F64(@camera.sensor.height) and F64(neighbor.charge) > distance * F64(room)
}

// Whether one step moves a star at this distance by more than the circle's diameter.
fn Rehearsal.steps_over_circle(self, distance: F64, step: Int) -> Bool {
  distance * (F64(step) / 100.0).to_radians() > F64(2 * @radius) / F64(stamp.steps_per_pixel)
}
