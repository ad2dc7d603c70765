// Deposits stars on the sensor. Charge only spills along columns, so any strip of columns can be
// exposed by itself, and the whole sensor is never in memory.
import parallel
import ./charge { Charge, Fraction, StarCharge, share }
import ./spill
import ./stamp { Position, Stamp, StampSet }

pub const max_side = 65_536

// A strip should fit in a core's cache.
const strip_width = 32

pub type Side = Int where 1 <= it <= max_side
pub data Sensor { width: Side, height: Side, capacity: Charge }

pub data Source { position: Position, charge: StarCharge }

// One shape that every star makes, such as its blur or one spike. It gets the part of each star's
// light between two fractions, and the next layer starts where it ends.
pub data Layer { stamps: Frozen<StampSet>, from: Fraction, to: Fraction } where from <= to

fn Layer.charge_of(self, source: Source) -> StarCharge {
  StarCharge(share(source.charge, @to) - share(source.charge, @from))
}

// Stars on the plane of a sensor, ordered from left to right.
pub type Scene { pub readonly sensor: Sensor, layers: List<Layer>, sources: List<Source> }

pub fn Scene.new(sensor: Sensor, take layers: List<Layer>, take sources: List<Source>) -> Scene {
  require layers.first()?.from == 0 and layers.last()?.to == charge.whole
  require every i in 1..layers.size { layers[i - 1].to == layers[i].from }
  require sources.sum(source => source.charge) <= charge.max_charge

  sources.sort_by_int(source => source.position.column())
  Scene { sensor, layers, sources }
}

// Some adjacent columns at the end of an exposure.
pub type Strip {
  pub readonly left: Int,
  pub readonly columns: List<List<Charge>>,

  // The charge that fell or spilled past the top or the bottom of these columns.
  pub readonly lost: Charge,
}

// Exposes the columns from `left` up to `right` on all cores, and returns what `summarize` makes of
// each strip of them, in order.
pub fn Scene.map_strips<T: Owned>(
  self,
  left: Int,
  right: Int,
  summarize: pure fn(Strip) -> T,
) -> List<T> {
  require 0 <= left <= right <= @sensor.width

  parallel.filled_by((right - left).ceil_div(strip_width), index => {
    start = left + index * strip_width
    summarize(@expose(start, min(start + strip_width, right)))
  })
}

fn Scene.expose(self, left: Int, right: Int) -> Strip {
  require 0 <= left <= right <= @sensor.width

  var columns = List.filled(right - left, List.filled(@sensor.height, Charge(0)))
  var lost: Charge = 0
  for layer in @layers {
    reach = layer.stamps.reach
    for source in @sources_between(left - reach, right + reach) {
      stamp = layer.stamps.stamp_at(source.position)
      (column, row) = (source.position.column() - left, source.position.row())
      lost += deposit(edit columns, stamp, column, row, layer.charge_of(source))
    }
  }

  for edit column in columns { lost += spill.spill(edit column, @sensor.capacity) }
  Strip { left, columns, lost }
}

// Returns the charge that falls to the left or the right of the sensor, which no strip counts.
pub fn Scene.lost_past_sides(self) -> Charge {
  var lost: Charge = 0
  for layer in @layers {
    for source in @sources {
      stamp = layer.stamps.stamp_at(source.position)
      total = layer.charge_of(source)
      column = source.position.column()
      lost += share(total, stamp.light_left_of(-column))
      lost += total - share(total, stamp.light_left_of(@sensor.width - column))
    }
  }

  lost
}

fn Scene.sources_between(self, left: Int, right: Int) -> [Source] {
  start = @sources.partition_point(source => source.position.column() < left)
  end = @sources.partition_point(source => source.position.column() < right)
  @sources[start..end]
}

// Adds the part of a stamp that's over these columns, for a star in the given pixel. Returns the
// charge that fell above or below them.
simd fn deposit(
  edit columns: [List<Charge>],
  stamp: Stamp,
  column: Int,
  row: Int,
  total: StarCharge,
) -> Charge {
  var lost: Charge = 0
  first_column = column + stamp.left
  for at in max(first_column, 0)..min(first_column + stamp.runs.size, columns.size) {
    run = stamp.runs[at - first_column]
    light_before = stamp.light_before[run.first_cell..run.first_cell + run.size + 1]
    edit pixels = columns[at]
    top = row + run.top

    // The cells from `start` up to `end` are on the sensor.
    start = (-top).clamp(0, run.size)
    end = (pixels.size - top).clamp(0, run.size)
    lost += share(total, light_before[start]) - share(total, light_before[0])
    lost += share(total, light_before[run.size]) - share(total, light_before[end])
    for k in start..end {
      pixels[top + k] += share(total, light_before[k + 1]) - share(total, light_before[k])
    }
  }

  lost
}
