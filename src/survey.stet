// Exposes the whole sensor, accounts for its charge, and keeps a small copy to draw.
import ./charge { Charge }
import ./sensor { Scene, Side, Strip }

// `on_sensor` is added up from the finished pixels, and `lost` is counted as it crosses an edge.
// Neither is worked out from the other, so their sum is a check on the exposure.
pub data Survey { on_sensor: Charge, lost: Charge, peak: Charge, overview: Overview }

// Columns of blocks, each of which stands for a square of pixels. It has the fullest one's charge,
// because an average would hide a thin trail of spilled charge.
pub data Overview { block_size: Side, columns: List<List<Charge>> }

// The overview has at most `max_blocks` on a side.
pub fn survey(scene: Scene, max_blocks: Side) -> Survey {
  block_size = Side(max(scene.sensor.width, scene.sensor.height).ceil_div(max_blocks))
  var on_sensor: Charge = 0, lost = scene.lost_past_sides(), columns = List<List<Charge>>()
  for part in take scene.map_strips(0, scene.sensor.width, strip => summarize(strip, block_size)) {
    on_sensor += part.on_sensor
    lost += part.lost
    for (index, blocks) in take part.block_columns {
      // A block may lie across two strips.
      if index < columns.size { raise(edit columns[index], blocks) } else { columns.push(blocks) }
    }
  }

  var peak: Charge = 0
  for blocks in columns { peak = max(peak, fullest(blocks)) }
  Survey { on_sensor, lost, peak, overview: Overview { block_size, columns } }
}

// Each column of blocks comes with its position in the overview.
data Summary { on_sensor: Charge, lost: Charge, block_columns: List<(Int, List<Charge>)> }

fn summarize(strip: Strip, block_size: Side) -> Summary {
  var on_sensor: Charge = 0, block_columns = List<(Int, List<Charge>)>()
  var fullest_in_row = List.filled(strip.columns[0].size, Charge(0))
  for at, pixels in strip.columns {
    on_sensor += pixels.sum()
    raise(edit fullest_in_row, pixels)

    column = strip.left + at
    if (column + 1) % block_size == 0 or at + 1 == strip.columns.size {
      blocks = fullest_in_row.chunks(block_size).map(rows => fullest(rows))
      block_columns.push((column / block_size, blocks))
      fullest_in_row.fill(0)
    }
  }

  Summary { on_sensor, lost: strip.lost, block_columns }
}

// Raises each item to its match in `others`, if that's larger.
simd fn raise(edit items: [Charge], others: [Charge]) {
  require items.size == others.size

  for i in 0..items.size { items[i] = max(items[i], others[i]) }
}

fn fullest(pixels: [Charge]) -> Charge { pixels.max() else panic("a block has a pixel") }
