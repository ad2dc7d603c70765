// Decides which layers an angle gets, and how many angles may have theirs at once.
part of rehearsal

// The layers have a stamp for each of these stars that has a position at this angle.
spec fn Rehearsal.can_stamp(self, layers: [Layer], lights: [Light], angle: Angle) -> Bool {
  every light in lights {
    if @source_of(light, angle) is some(source) {
      sensor.are_drawn_for(layers, source.position.phase())
    }
  }
}

spec fn Rehearsal.can_expose(self, layers: [Layer], angle: Angle) -> Bool {
  opaque
  sensor.divide_light(layers)
    and @can_stamp(layers, [@target], angle)
    and @can_stamp(layers, @neighbors, angle)
}

// Spikes that turn are drawn again for each angle, so they only get the stamps that its stars need.
fn Rehearsal.layers_at(self, angle: Angle) -> List<Layer> {
  claim @can_expose(result, angle)

  if not @camera.spikes_turn_on_sensor() { return @fixed_layers() }
  @camera.layers(@blur, angle, @phases_at(angle))
}

// Spikes that don't turn are drawn just once, for stars at any phase.
fn Rehearsal.fixed_layers(self) -> List<Layer> {
  claim every angle: Angle { @can_expose(result, angle) }

  @camera.layers(@blur, Angle { hundredths: 0 }, stamp.all_phases())
}

// The most that `phases_at` gives for any angle.
fn Rehearsal.most_phases(self) -> Int { min(@neighbors.size + 1, phase_count) }

fn Rehearsal.phases_at(self, angle: Angle) -> Set<Phase> {
  claim every light in @neighbors + [@target] {
    if @source_of(light, angle) is some(source) { result.has(source.position.phase()) }
  }

  // A crowd has stars at most phases, so it isn't worth finding which.
  if @most_phases() == phase_count { return stamp.all_phases() }

  var phases = Set<Phase>()
  for light in @neighbors + [@target] {
    if light.offset is some(offset) and @camera.position_of(offset, angle) is some(position) {
      phases.add(position.phase())
    }
  }

  phases
}

// Returns what `measure` makes of each angle and its layers. It's passed the rehearsal too, so that
// it can rely on the layers having stamps for that one's stars.
fn Rehearsal.map_angles<T: Owned + Copy>(
  self,
  angles: [Angle],
  measure: pure fn(Rehearsal, [Layer], Angle) -> T,
) -> List<T> {
  claim result.size == angles.size
  claim every at, found in result {
    identical(found, measure(self, @layers_at(angles[at]), angles[at]))
  }

  if not @camera.spikes_turn_on_sensor() {
    layers = @fixed_layers()
    return parallel.map(angles, angle => measure(self, layers, angle))
  }

  // Drawing the spikes is most of the work. A spike's stamps for every phase can take gigabytes, so
  // the angles take turns in few enough lanes to have no more than that at once.
  lanes = phase_count / @most_phases()
  found = parallel.filled_by(
    lanes,
    lane => List.filled_by((angles.size - lane).ceil_div(lanes), turn => {
      angle = angles[turn * lanes + lane]
      measure(self, @layers_at(angle), angle)
    }),
  )
  List.filled_by(angles.size, at => found[at % lanes][at / lanes])
}
