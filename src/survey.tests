import ./plain
import ./stamp

test "it agrees with the plain exposure, over several strips" {
  chip = sensor.Sensor { width: 150, height: 21, capacity: each(40, 100_000) }
  sources = List.filled_by(40, i => sensor.Source {
    position: stamp.Position { x: i32(i * 33 - 40), y: i32(i * 59 % 220 - 20) },
    charge: charge.StarCharge(i * i),
  })

  sky = each(0, 30, 41)
  (columns, lost) = plain.exposed(chip, sensor.spiky(), sources, sky)
  pixels = columns.flat_map(column => column).map(pixel => Charge(pixel))
  found = survey(Scene.new(chip, sensor.spiky(), sources, charge.StarCharge(sky)), each(150, 22, 2))
  expect found.on_sensor == pixels.sum() and found.lost == Charge(lost)
  expect found.peak == pixels.max()

  size = found.overview.block_size
  var blocks = List.filled(150.ceil_div(size), List.filled(21.ceil_div(size), Charge(0)))
  for x, column in columns {
    for y, pixel in column {
      blocks[x / size][y / size] = max(blocks[x / size][y / size], Charge(pixel))
    }
  }

  expect [1, 7, 75].has(size) and found.overview.columns == blocks
}
