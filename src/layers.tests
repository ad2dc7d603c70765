import random
import ./angle { degrees }
import ./camera { with_spikes }
import ./fields { Field, draw_field, draw_star, one_spike, small_camera }

// Whether the first support's spike runs from a star on the axis through one that's 3 arcseconds
// east of it.
fn spike_reaches(instrument: Camera, angle: Angle) -> Bool {
  var field = draw_field(0)
  field.camera = instrument
  field.stars = [Star { name: "on the axis", direction: field.observation.axis, magnitude: 20.0 }]
  field.observation.target = 0
  center = instrument.position_of(Offset { east: 0.0, north: 0.0 }, angle) else panic("too far")
  other = instrument.position_of(Offset { east: 3.0, north: 0.0 }, angle) else panic("too far")
  cells = stamp.cells_at(field.rehearsal().layers_at(angle)[0].stamps, center)
  cells.any(cell => cell.column == other.column() and cell.row == other.row())
}

test "turning the camera moves a spike off a star, unless the supports stay with the sky" {
  expect spike_reaches(with_spikes(""), degrees(0))
  expect not spike_reaches(with_spikes(""), degrees(30))
  expect spike_reaches(with_spikes("supports_turn_with sky"), degrees(each(0, 30, 100)))
}

// A turning spike is drawn again at each angle, and that's nearly all of a sweep's work.
test "no angle draws a turning spike more often than there are stars" (seed: u64) {
  var field = draw_field(seed)
  edit spikes = field.camera.spikes else return
  spikes.frame = :sky
  rehearsal = field.rehearsal()
  for angle in [field.angle, degrees(0), degrees(100)] {
    layers = rehearsal.layers_at(angle)
    for spike in layers[..layers.size - 1] {
      expect stamp.count_drawn(spike.stamps) <= field.stars.size
    }
  }
}

// Two stars' angles go in 32 lanes, twenty's in three and 63's in one. With 64, every stamp is
// drawn.
test "turning spikes read as they would with every stamp drawn, for few stars or many" {
  var rng = random.new(7), field = draw_field(0)
  field.camera = camera.parse("{small_camera}{one_spike}\nsupports_turn_with sky")
  count = each(2, 20, 63, 64)
  field.stars = List.filled_by(count, _ => draw_star(edit rng, field.observation.axis, 2.0))
  field.observation.target = count / 2
  rehearsal = field.rehearsal()
  angles = List.filled_by(7, i => degrees(50 * i))
  expected = angles.map(angle => Field { ..field, angle }.plain_trial().reading)
  expect rehearsal.read_angles(angles) == expected
  expect expected.any(reading => (reading?.unwanted else 0) > 0)
}
