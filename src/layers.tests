import random
import ./angle { degrees }
import ./fields { Field, draw_field, draw_star, one_spike, small_camera }

// A turning spike is drawn again at each angle, and that's nearly all of a sweep's work.
test "no angle draws a turning spike more often than there are stars" (seed: u64) {
  var field = draw_field(seed)
  edit spikes = field.camera.spikes else return
  spikes.frame = :sky
  rehearsal = field.rehearsal()
  counts = rehearsal.map_angles(
    [field.angle, degrees(0), degrees(100)],
    (_, layers, _) => layers[..layers.size - 1].map(layer => stamp.count_drawn(layer.stamps)),
  )
  for count in counts.flat_map(of_angle => of_angle) { expect count <= field.stars.size }
}

// Two stars' angles go in 32 lanes, twenty's in three and 63's in one. With 64, every stamp is
// drawn.
test "turning spikes read as they would with every stamp drawn, for few stars or many" {
  var rng = random.new(7), field = draw_field(0)
  field.camera = camera.parse("{small_camera}{one_spike}\nsupports_turn_with sky")
  count = each(2, 20, 63, 64)
  field.stars = List.filled_by(count, _ => draw_star(edit rng, field.observation.axis, 2.0))
  field.observation.target = count / 2
  rehearsal = field.rehearsal()
  angles = List.filled_by(7, i => degrees(50 * i))
  expected =
    angles.map(angle => rehearsal.read_angle(Field { ..field, angle }.plain_layers(), angle))
  expect rehearsal.read_angles(angles) == expected
  expect expected.any(reading => (reading?.unwanted else 0) > 0)
}
