// Deposits stars on the sensor. Charge only spills along columns, so any strip of columns can be
// exposed by itself, and the whole sensor is never in memory.
import parallel
import ./charge { Charge, Fraction, StarCharge, share, small_share }
import ./spill
import ./stamp { Position, Stamp, StampSet }

pub const max_side = 65_536

// A strip should fit in a core's cache.
const strip_width = 32

pub type Side = Int where 1 <= it <= max_side
pub data Sensor { width: Side, height: Side, capacity: Charge }

pub data Source { position: Position, charge: StarCharge }

// One shape that every star makes, such as its blur or one spike. It gets the part of each star's
// light between two fractions, and the next layer starts where it ends.
pub data Layer { stamps: Frozen<StampSet>, from: Fraction, to: Fraction } where from <= to

inline fn Layer.charge_of(self, source: Source) -> StarCharge {
  StarCharge(share(source.charge, @to) - share(source.charge, @from))
}

// Stars on the plane of a sensor, ordered from left to right.
pub type Scene { pub readonly sensor: Sensor, layers: List<Layer>, sources: List<Source> }

pub fn Scene.new(sensor: Sensor, take layers: List<Layer>, take sources: List<Source>) -> Scene {
  require layers.first()?.from == 0 and layers.last()?.to == charge.whole
  require every i in 1..layers.size { layers[i - 1].to == layers[i].from }
  require sources.sum(source => source.charge) <= charge.max_charge

  sources.sort_by_int(source => source.position.column())
  Scene { sensor, layers, sources }
}

// Some adjacent columns at the end of an exposure.
pub type Strip {
  pub readonly left: Int,
  pub readonly columns: List<List<Charge>>,

  // The charge that fell or spilled past the top or the bottom of these columns.
  pub readonly lost: Charge,
}

// Exposes the columns from `left` up to `right` on all cores, and returns what `summarize` makes of
// each strip of them, in order.
pub fn Scene.map_strips<T: Owned>(
  self,
  left: Int,
  right: Int,
  summarize: pure fn(Strip) -> T,
) -> List<T> {
  require 0 <= left <= right <= @sensor.width

  parallel.filled_by((right - left).ceil_div(strip_width), index => {
    start = left + index * strip_width
    summarize(@expose(start, min(start + strip_width, right)))
  })
}

fn Scene.expose(self, left: Int, right: Int) -> Strip {
  require 0 <= left <= right <= @sensor.width

  var columns = List.filled(right - left, List.filled(@sensor.height, Charge(0)))
  var lost: Charge = 0
  for layer in @layers {
    reach = layer.stamps.reach
    lost += deposit_layer(edit columns, left, layer, @sources_between(left - reach, right + reach))
  }

  for edit column in columns {
    run_off = spill.spill(edit column, @sensor.capacity)
    lost += run_off.top + run_off.bottom
  }

  Strip { left, columns, lost }
}

// Returns the charge that falls to the left or the right of the sensor, which no strip counts.
pub fn Scene.lost_past_sides(self) -> Charge {
  var lost: Charge = 0
  for layer in @layers {
    for source in @sources {
      stamp = layer.stamps.stamp_at(source.position)
      total = layer.charge_of(source)
      column = source.position.column()
      lost += share(total, stamp.light_left_of(-column))
      lost += total - share(total, stamp.light_left_of(@sensor.width - column))
    }
  }

  lost
}

fn Scene.sources_between(self, left: Int, right: Int) -> [Source] {
  start = @sources.partition_point(source => source.position.column() < left)
  end = @sources.partition_point(source => source.position.column() < right)
  @sources[start..end]
}

// Adds one layer of every star to the columns that start at `left`. Returns the charge that fell
// above or below them.
simd fn deposit_layer(
  edit columns: [List<Charge>],
  left: Int,
  layer: Layer,
  sources: [Source],
) -> Charge {
  var lost: Charge = 0
  for source in sources {
    stamp = layer.stamps.stamp_at(source.position)
    (column, row) = (source.position.column() - left, source.position.row())
    lost += deposit(edit columns, stamp, column, row, layer.charge_of(source))
  }

  lost
}

// Most stars are faint, and have no whole unit of charge in most of their stamp. So this skips any
// strip or column across which the star's share doesn't grow.
inline fn deposit(
  edit columns: [List<Charge>],
  stamp: Stamp,
  column: Int,
  row: Int,
  total: StarCharge,
) -> Charge {
  var given = share(total, stamp.light_left_of(-column)), lost: Charge = 0
  given_at_end = share(total, stamp.light_left_of(columns.size - column))
  first_column = column + stamp.left
  var at = max(first_column, 0)
  while given < given_at_end {
    run = stamp.runs[at - first_column]
    given_after = share(total, run.light_after)
    if given_after > given {
      light_before = stamp.light_before[run.first_cell..][..Int(run.size) + 1]
      lost += deposit_run(edit columns[at], row + run.top, light_before, total)
      given = given_after
    }

    at += 1
  }

  lost
}

// The run's first cell is in row `top`. Returns the charge of the cells that miss the column.
inline fn deposit_run(
  edit pixels: [Charge],
  top: Int,
  light_before: [Fraction],
  total: StarCharge,
) -> Charge {
  size = light_before.size - 1
  if 0 <= top and top + size <= pixels.size {
    add_cells(edit pixels[top..top + size], light_before, total)
    return 0
  }

  (start, end) = ((-top).clamp(0, size), (pixels.size - top).clamp(0, size))
  if start < end {
    add_cells(edit pixels[top + start..top + end], light_before[start..end + 1], total)
  }

  above = share(total, light_before[start]) - share(total, light_before[0])
  below = share(total, light_before[size]) - share(total, light_before[end])
  above + below
}

inline fn add_cells(edit pixels: [Charge], light_before: [Fraction], total: StarCharge) {
  require light_before.size == pixels.size + 1

  // Shares only grow, and a whole scene has at most max_charge, so nothing here wraps. The guards
  // of the plain operators would keep the loop from being vectorized.
  if u32.of(total) is some(small) {
    for k in 0..pixels.size {
      pixels[k] +%= small_share(small, light_before[k + 1]) -% small_share(small, light_before[k])
    }
  } else {
    for k in 0..pixels.size {
      pixels[k] +%= share(total, light_before[k + 1]) -% share(total, light_before[k])
    }
  }
}
