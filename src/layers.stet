// Decides which layers of blur and spikes an angle gets, and how many angles may have theirs at
// once.
//
// A shape needs a stamp for each phase, or position within a pixel, that a star is at. Spikes that
// turn with the camera never move on the sensor. They're drawn once, for every phase, and all of
// the angles share them. Spikes that stay with the sky turn on the sensor. They're drawn again at
// each angle, and so just for the phases that its stars are at.
part of rehearsal

// These are the camera's layers at this angle, for the phases that are drawn.
spec fn Rehearsal.are_layers_at(self, layers: [Layer], angle: Angle) -> Bool {
  opaque
  turn = if @camera.spikes?.frame == :sky { angle } else { Angle { hundredths: 0 } }
  any phases: Set<Phase> {
    @camera.layers(@blur, turn, phases) returns _
      and identical(layers, @camera.layers(@blur, turn, phases))
  }
}

// The layers have a stamp for each of these stars that has a position at this angle.
spec fn Rehearsal.can_stamp(self, layers: [Layer], lights: [Light], angle: Angle) -> Bool {
  every light in lights {
    if @source_of(light, angle) is some(source) {
      sensor.are_drawn_for(layers, source.position.phase())
    }
  }
}

spec fn Rehearsal.can_expose(self, layers: [Layer], angle: Angle) -> Bool {
  opaque
  sensor.divide_light(layers)
    and @can_stamp(layers, [@target], angle)
    and @can_stamp(layers, @neighbors, angle)
}

// Returns the layers that every angle shares, or none if the spikes turn on the sensor.
fn draw_shared_layers(camera: Camera, blur: Frozen<StampSet>) -> List<Layer>? {
  if camera.spikes?.frame == :sky { return none }
  camera.layers(blur, Angle { hundredths: 0 }, stamp.all_phases())
}

// A trial, a sweep and the search for blame all get their layers here.
fn Rehearsal.layers_at(self, angle: Angle) -> List<Layer> {
  claim @are_layers_at(result, angle) and @can_expose(result, angle)

  if @shared_layers is some(layers) { return layers }
  @camera.layers(@blur, angle, @phases_at(angle))
}

fn Rehearsal.phases_at(self, angle: Angle) -> Set<Phase> {
  claim every light in @neighbors + [@target] {
    if @source_of(light, angle) is some(source) { result.has(source.position.phase()) }
  }

  // A crowd has stars at most phases, so it isn't worth finding which.
  if @most_phases() == phase_count { return stamp.all_phases() }

  (sources, _) = @place(@neighbors + [@target], angle)
  Set.of(sources.map(source => source.position.phase()))
}

// The most phases that the stars can be at, at one angle.
fn Rehearsal.most_phases(self) -> Int { min(@neighbors.size + 1, phase_count) }

// Does some work for each item, on all cores. An item's work may expose the stars at one angle.
pub fn Rehearsal.map_on_cores<T, U: Owned + Copy>(
  self,
  items: [T],
  work: pure fn(T) -> U,
) -> List<U> {
  claim result.size == items.size
  claim every at, found in result { identical(found, work(items[at])) }

  if @shared_layers is not none { return parallel.map(items, item => work(item)) }

  // Each angle draws its own spikes, and a spike's stamps for every phase can take gigabytes. So
  // the items take turns in few enough lanes to have no more than that at once.
  lanes = phase_count / @most_phases()
  found = parallel.filled_by(
    lanes,
    lane => List.filled_by(
      (items.size - lane).ceil_div(lanes),
      turn => work(items[turn * lanes + lane]),
    ),
  )
  List.filled_by(items.size, at => found[at % lanes][at / lanes])
}
