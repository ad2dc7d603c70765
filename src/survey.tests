import ./plain
import ./stamp

test "it agrees with the plain exposure, over several strips" {
  chip = sensor.Sensor { width: 150, height: 21, capacity: each(40, 100_000) }
  sources = List.filled_by(40, i => sensor.Source {
    position: stamp.Position { x: i32(i * 33 - 40), y: i32(i * 59 % 220 - 20) },
    charge: charge.StarCharge(i * i),
  })

  (columns, lost) = plain.exposed(chip, sensor.spiky(), sources)
  pixels = columns.flat_map(column => column).map(pixel => Charge(pixel))
  found = survey(Scene.new(chip, sensor.spiky(), sources))
  expect found.on_sensor == pixels.sum() and found.lost == Charge(lost)
  expect found.peak == pixels.max()
}
