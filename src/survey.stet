// Exposes the whole sensor, accounts for its charge, and keeps a small copy to draw.
import ./charge { Charge }
import ./sensor { Scene, Side, Strip, is_within, strip_edge }

// `on_sensor` is added up from the finished pixels, and `lost` is counted as it crosses an edge.
// Neither is worked out from the other, so it means something that they add up.
pub data Survey { on_sensor: Charge, lost: Charge, peak: Charge, overview: Overview }

// Columns of blocks, each of which stands for a square of pixels. It has the fullest one's charge,
// because an average would hide a thin trail of spilled charge.
pub data Overview { block_size: Side, columns: List<List<Charge>> }

// The overview has at most `max_blocks` on a side.
pub fn survey(scene: Scene, max_blocks: Side) -> Survey {
  claim result.on_sensor == scene.held_between(0, scene.sensor.width)
  claim result.on_sensor + result.lost
    == sensor.total_of(scene.sources) + scene.sensor.sky_on(scene.sensor.width, scene.sky)
  claim result.peak <= scene.sensor.capacity

  block_size = Side(max(scene.sensor.width, scene.sensor.height).ceil_div(max_blocks))
  var on_sensor: Charge = 0, lost = scene.lost_past_sides(), columns = List<List<Charge>>()
  parts = scene.map_strips(0, scene.sensor.width, strip => summarize(strip, block_size))
  spec all_parts = parts
  prove every at, part in all_parts {
    part.is_of(
      scene,
      strip_edge(0, scene.sensor.width, at),
      strip_edge(0, scene.sensor.width, at + 1),
    )
  }

  spec past_sides = lost
  for at, part in take parts {
    spec edge = strip_edge(0, scene.sensor.width, at)

    invariant on_sensor == scene.held_between(0, edge)
    invariant on_sensor + lost == past_sides + scene.fallen_between(0, edge)
    invariant is_within(columns, scene.sensor.capacity)

    on_sensor += part.on_sensor
    lost += part.lost
    for (index, blocks) in take part.block_columns {
      // A block may lie across two strips.
      if index < columns.size { raise(edit columns[index], blocks) } else { columns.push(blocks) }
    }
  }

  var peak: Charge = 0
  for blocks in columns { peak = max(peak, fullest(blocks)) }
  Survey { on_sensor, lost, peak, overview: Overview { block_size, columns } }
}

// Each column of blocks comes with its position in the overview.
data Summary { on_sensor: Charge, lost: Charge, block_columns: List<(Int, List<Charge>)> }

spec fn all_within(block_columns: [(Int, List<Charge>)], limit: Int) -> Bool {
  every (_, blocks) in block_columns {
    every block in blocks { block <= limit }
  }
}

spec fn Summary.is_of(self, scene: Scene, left: Int, right: Int) -> Bool {
  @on_sensor == scene.held_between(left, right)
    and @on_sensor + @lost == scene.fallen_between(left, right)
    and all_within(@block_columns, scene.sensor.capacity)
}

fn summarize(strip: Strip, block_size: Side) -> Summary {
  claim result.on_sensor == sensor.charge_in(strip.columns) and result.lost == strip.lost
  claim every limit: Charge {
    if is_within(strip.columns, limit) { all_within(result.block_columns, limit) }
  }

  var on_sensor: Charge = 0, block_columns = List<(Int, List<Charge>)>()
  var fullest_in_row = List.filled(strip.columns[0].size, Charge(0))
  for at, pixels in strip.columns {
    invariant every limit: Charge {
      if is_within(strip.columns, limit) {
        all_within(block_columns, limit) and every pixel in fullest_in_row { pixel <= limit }
      }
    }

    on_sensor += pixels.sum()
    raise(edit fullest_in_row, pixels)

    column = strip.left + at
    if (column + 1) % block_size == 0 or at + 1 == strip.columns.size {
      block_columns.push((column / block_size, fullest_in_blocks(fullest_in_row, block_size)))
      fullest_in_row.fill(0)
    }
  }

  Summary { on_sensor, lost: strip.lost, block_columns }
}

// Raises each item to its match in `others`, if that's larger.
simd fn raise(edit items: [Charge], others: [Charge]) {
  require items.size == others.size
  claim every i, item in items { item == max((old items)[i], others[i]) }

  for i in 0..items.size { items[i] = max(items[i], others[i]) }
}

fn fullest(pixels: [Charge]) -> Charge { pixels.max() else panic("a block has a pixel") }

fn fullest_in_blocks(pixels: [Charge], block_size: Side) -> List<Charge> {
  claim every block in result { pixels.has(block) }

  pixels.chunks(block_size).map(rows => fullest(rows))
}
