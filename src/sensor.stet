// Deposits stars on the sensor. Charge only spills along columns, so any strip of columns can be
// exposed by itself, and the whole sensor is never in memory.
part proofs/sensor

import parallel
import ./charge { Charge, Fraction, StarCharge, exact_share, share, small_share }
import ./spill
import ./stamp { Position, Stamp, StampSet, charge_grows, none_between }

pub const max_side = 65_536

// A strip should fit in a core's cache.
const strip_width = 32

pub type Side = Int where 1 <= it <= max_side
pub data Sensor { width: Side, height: Side, capacity: Charge }

pub data Source { position: Position, charge: StarCharge }

// One shape that every star makes, such as its blur or one spike. It gets the part of each star's
// light between two fractions, and the next layer starts where it ends.
pub data Layer { stamps: Frozen<StampSet>, from: Fraction, to: Fraction } where from <= to

inline fn Layer.charge_of(self, source: Source) -> StarCharge {
  claim result == @part_of(source)

  StarCharge(share(source.charge, @to) - share(source.charge, @from))
}

spec fn Layer.part_of(self, source: Source) -> Int {
  claim result >= 0 by { charge.shares_add_up(source.charge, @from, @to) }

  exact_share(source.charge, @to) - exact_share(source.charge, @from)
}

// How much of this layer of a star falls to the left of one of the sensor's columns.
spec fn Layer.charge_left_of(self, source: Source, column: Int) -> Int {
  stamp = @stamps.stamp_at(source.position)
  stamp.charge_left_of(@part_of(source), column - source.position.column())
}

// How much of it falls in the columns from `left` up to `right`, or above or below them.
spec fn Layer.charge_between(self, source: Source, left: Int, right: Int) -> Int {
  claim if left <= right { 0 <= result <= @part_of(source) } by {
    column = source.position.column()
    charge_grows(@stamps.stamp_at(source.position), @part_of(source), left - column, right - column)
  }

  @charge_left_of(source, right) - @charge_left_of(source, left)
}

// How much of it falls on one of the sensor's pixels.
spec fn Layer.charge_on(self, source: Source, column: Int, row: Int) -> Int {
  stamp = @stamps.stamp_at(source.position)
  stamp.charge_on(@part_of(source), column - source.position.column(), row - source.position.row())
}

// The same four amounts, added up over some stars.
spec fn Layer.part_of_all(self, sources: [Source]) -> Int {
  claim result >= 0

  sources.sum(source => @part_of(source))
}

spec fn Layer.all_left_of(self, sources: [Source], column: Int) -> Int {
  sources.sum(source => @charge_left_of(source, column))
}

spec fn Layer.all_between(self, sources: [Source], left: Int, right: Int) -> Int {
  sources.sum(source => @charge_between(source, left, right))
}

spec fn Layer.all_on(self, sources: [Source], column: Int, row: Int) -> Int {
  sources.sum(source => @charge_on(source, column, row))
}

// Between them, the layers have all of a star's light, and none of it twice.
pub spec fn divide_light(layers: [Layer]) -> Bool {
  layers.size > 0
    and layers[0].from == 0
    and layers[layers.size - 1].to == charge.whole
    and every i in 1..layers.size { layers[i - 1].to == layers[i].from }
}

pub spec fn total_of(sources: [Source]) -> Int { sources.sum(source => source.charge) }

// Stars on the plane of a sensor, ordered from left to right.
pub type Scene {
  pub readonly sensor: Sensor,
  pub readonly layers: List<Layer>,
  pub readonly sources: List<Source>,
}
  claim divide_light(@layers) and total_of(@sources) <= charge.max_charge
  claim @sources.sorted((a, b) => a.position.column() < b.position.column())

pub fn Scene.new(sensor: Sensor, take layers: List<Layer>, take sources: List<Source>) -> Scene {
  require layers.first()?.from == 0 and layers.last()?.to == charge.whole
  require every i in 1..layers.size { layers[i - 1].to == layers[i].from }
  require sources.sum(source => source.charge) <= charge.max_charge
  proved require divide_light(layers) and total_of(sources) <= charge.max_charge
  claim result.sensor == sensor and identical(result.layers, old layers)
  claim is_permutation(result.sources, old sources)
  claim total_of(result.sources) == total_of(old sources)

  sources.sort_by_int(source => source.position.column())
  Scene { sensor, layers, sources }
}

// All that falls to the left of a column, on the sensor or off it.
pub spec fn Scene.charge_left_of(self, column: Int) -> Int {
  @layers.sum(layer => layer.all_left_of(@sources, column))
}

// All that falls on a pixel, from every layer of every star.
spec fn Scene.charge_on(self, column: Int, row: Int) -> Int {
  @layers.sum(layer => layer.all_on(@sources, column, row))
}

spec fn Scene.before_spilling(self, column: Int) -> List<Int> {
  range_list(0, @sensor.height).map(row => @charge_on(column, row))
}

// What a column of the sensor holds at the end of the exposure. It knows nothing of strips.
pub spec fn Scene.exposed_column(self, column: Int) -> List<Int> {
  fallen = @before_spilling(column)
  range_list(0, fallen.size).map(row => spill.settled(fallen, @sensor.capacity, row))
}

// All that the columns from `left` up to `right` hold then.
pub spec fn Scene.held_between(self, left: Int, right: Int) -> Int {
  range_list(left, right).sum(column => @exposed_column(column).sum())
}

// The strip is the columns from `left` up to `right`. Each unit that fell between those two edges
// is in one of its pixels or is counted as lost, and no pixel is above capacity.
pub spec fn Scene.has_strip(self, strip: Strip, left: Int, right: Int) -> Bool {
  strip.left == left
    and strip.columns.size == right - left
    and (every x, pixels in strip.columns { pixels == @exposed_column(left + x) })
    and charge_in(strip.columns) == @held_between(left, right)
    and charge_in(strip.columns) + strip.lost == @charge_left_of(right) - @charge_left_of(left)
    and is_within(strip.columns, @sensor.capacity)
}

pub spec fn is_within(columns: [List<Charge>], limit: Int) -> Bool {
  every pixels in columns {
    every pixel in pixels { pixel <= limit }
  }
}

// Some adjacent columns at the end of an exposure.
pub type Strip {
  pub readonly left: Int,
  pub readonly columns: List<List<Charge>>,

  // The charge that fell or spilled past the top or the bottom of these columns.
  pub readonly lost: Charge,
}

// The column where a strip starts, and the one before it ends.
pub spec fn strip_edge(left: Int, right: Int, index: Int) -> Int {
  min(left + index * strip_width, right)
}

// Exposes the columns from `left` up to `right` on all cores, and returns what `summarize` makes of
// each strip of them, in order.
pub fn Scene.map_strips<T: Owned>(
  self,
  left: Int,
  right: Int,
  summarize: pure fn(Strip) -> T,
) -> List<T> {
  require 0 <= left <= right <= @sensor.width
  claim strip_edge(left, right, result.size) == right
  claim every index, summary in result {
    any strip: Strip {
      @has_strip(strip, strip_edge(left, right, index), strip_edge(left, right, index + 1))
        and identical(summary, summarize(strip))
    }
  }

  parallel.filled_by((right - left).ceil_div(strip_width), index => {
    start = left + index * strip_width
    summarize(@expose(start, min(start + strip_width, right)))
  })
}

fn Scene.expose(self, left: Int, right: Int) -> Strip {
  require 0 <= left <= right <= @sensor.width
  claim @has_strip(result, left, right)

  var columns = List.filled(right - left, List.filled(@sensor.height, Charge(0)))
  missed = @deposit_all(edit columns, left)
  spilled = spill_all(edit columns, @sensor.capacity)
  proof columns_add_up(self, columns, left)
  Strip { left, columns, lost: missed + spilled }
}

// Fills the columns that start at `left`. Returns the charge that fell above or below them.
fn Scene.deposit_all(self, edit columns: [List<Charge>], left: Int) -> Charge {
  proved require is_within(columns, 0)
  claim have_same_shape(columns, old columns)
  claim every x, pixels in columns {
    every y, pixel in pixels { pixel == @charge_on(left + x, y) }
  }

  claim charge_in(columns) + result == @charge_left_of(left + columns.size) - @charge_left_of(left)

  right = left + columns.size
  proof layers_add_up(@layers, @sources)
  prove every pixels in columns { pixels.sum() == 0 }
  var lost: Charge = 0
  for at, layer in @layers {
    invariant every x, pixels in columns {
      every y, pixel in pixels {
        pixel == @layers[..at].sum(done => done.all_on(@sources, left + x, y))
      }
    }

    invariant charge_in(columns) + lost
      == @layers[..at].sum(done => done.all_left_of(@sources, right))
        - @layers[..at].sum(done => done.all_left_of(@sources, left))
    invariant charge_in(columns) + @layers[at..].sum(next => next.part_of_all(@sources))
      <= charge.max_charge

    proof between_edges(layer, @sources, left, right)
    prove @layers[at + 1..].sum(next => next.part_of_all(@sources)) >= 0
    lost += deposit_layer(edit columns, left, layer, @sources_in_reach(layer, left, right))
  }

  lost
}

// Returns the charge that ran off the columns' ends.
fn spill_all(edit columns: [List<Charge>], capacity: Charge) -> Charge {
  claim have_same_shape(columns, old columns) and is_within(columns, capacity)
  claim charge_in(columns) + result == charge_in(old columns)
  claim every x, pixels in columns {
    every y, pixel in pixels { pixel == spill.settled((old columns)[x], capacity, y) }
  }

  var lost: Charge = 0
  for x in 0..columns.size {
    run_off = spill.spill(edit columns[x], capacity)
    lost += run_off.top + run_off.bottom
  }

  lost
}

// Returns the charge that falls to the left or the right of the sensor, which no strip counts.
pub fn Scene.lost_past_sides(self) -> Charge {
  claim result == @charge_left_of(0) + total_of(@sources) - @charge_left_of(@sensor.width)

  proof layers_add_up(@layers, @sources)
  var lost: Charge = 0
  for at, layer in @layers {
    invariant lost
      == @layers[..at].sum(done => done.all_left_of(@sources, 0))
        + @layers[..at].sum(done => done.part_of_all(@sources))
        - @layers[..at].sum(done => done.all_left_of(@sources, @sensor.width))

    lost += layer.lost_past_sides(@sources, @sensor.width)
  }

  lost
}

fn Layer.lost_past_sides(self, sources: [Source], width: Side) -> Charge {
  claim result == @all_left_of(sources, 0) + @part_of_all(sources) - @all_left_of(sources, width)

  var lost: Charge = 0
  for source in sources {
    stamp = @stamps.stamp_at(source.position)
    total = @charge_of(source)
    column = source.position.column()
    lost += share(total, stamp.light_left_of(-column))
    lost += total - share(total, stamp.light_left_of(width - column))
  }

  lost
}

// The stars that are left out give nothing to the columns from `left` up to `right`.
fn Scene.sources_in_reach(self, layer: Layer, left: Int, right: Int) -> [Source] {
  proved require left <= right
  claim layer.part_of_all(result) <= layer.part_of_all(@sources)
  claim layer.all_between(result, left, right) == layer.all_between(@sources, left, right)
  claim every column in left..right {
    every row: Int {
      layer.all_on(result, column, row) == layer.all_on(@sources, column, row)
    }
  }

  reach = layer.stamps.reach
  start = @sources.partition_point(source => source.position.column() < left - reach)
  end = @sources.partition_point(source => source.position.column() < right + reach)
  proof out_of_reach(layer, @sources[..start], left, right)
  proof out_of_reach(layer, @sources[end..], left, right)
  @sources[start..end]
}

// Adds one layer of every star to the columns that start at `left`. Returns the charge that fell
// above or below them.
simd fn deposit_layer(
  edit columns: [List<Charge>],
  left: Int,
  layer: Layer,
  sources: [Source],
) -> Charge {
  proved require charge_in(columns) + layer.part_of_all(sources) <= charge.max_charge
  claim have_same_shape(columns, old columns)
  claim every x, pixels in columns {
    every y, pixel in pixels {
      pixel == (old columns)[x][y] + layer.all_on(sources, left + x, y)
    }
  }

  claim charge_in(columns) + result - charge_in(old columns)
    == layer.all_between(sources, left, left + columns.size)

  var lost: Charge = 0
  for at, source in sources {
    invariant have_same_shape(columns, old columns)
    invariant every x, pixels in columns {
      every y, pixel in pixels {
        pixel == (old columns)[x][y] + layer.all_on(sources[..at], left + x, y)
      }
    }

    invariant charge_in(columns) + lost - charge_in(old columns)
      == layer.all_between(sources[..at], left, left + columns.size)
    invariant charge_in(columns) + layer.part_of_all(sources[at..]) <= charge.max_charge

    prove layer.charge_between(source, left, left + columns.size) <= layer.part_of(source)
    stamp = layer.stamps.stamp_at(source.position)
    (column, row) = (source.position.column() - left, source.position.row())
    lost += deposit(edit columns, stamp, column, row, layer.charge_of(source))
  }

  lost
}

pub spec fn charge_in(columns: [List<Charge>]) -> Int { columns.sum(pixels => pixels.sum()) }

spec fn have_same_shape(columns: [List<Charge>], others: [List<Charge>]) -> Bool {
  columns.size == others.size and every x in 0..columns.size { columns[x].size == others[x].size }
}

// Most stars are faint, and have no whole unit of charge in most of their stamp. So this skips any
// strip or column across which the star's share doesn't grow.
inline fn deposit(
  edit columns: [List<Charge>],
  stamp: Stamp,
  column: Int,
  row: Int,
  total: StarCharge,
) -> Charge {
  proved require charge_in(columns) + total <= charge.max_charge
  claim have_same_shape(columns, old columns)
  claim every x, pixels in columns {
    every y, pixel in pixels {
      pixel == (old columns)[x][y] + stamp.charge_on(total, x - column, y - row)
    }
  }

  claim charge_in(columns) + result - charge_in(old columns)
    == stamp.charge_left_of(total, columns.size - column) - stamp.charge_left_of(total, -column)

  var given = share(total, stamp.light_left_of(-column)), lost: Charge = 0
  given_at_end = share(total, stamp.light_left_of(columns.size - column))
  first_column = column + stamp.left
  var at = max(first_column, 0)
  proof charge_grows(stamp, total, -column, columns.size - column)
  while given < given_at_end {
    invariant given == stamp.charge_left_of(total, at - column) and given <= given_at_end
    invariant charge_in(columns) + lost - charge_in(old columns)
      == given - stamp.charge_left_of(total, -column)
    invariant every x, pixels in columns {
      every y, pixel in pixels {
        pixel - (old columns)[x][y]
          == if x < at { stamp.charge_on(total, x - column, y - row) } else { 0 }
      }
    }

    proof charge_grows(stamp, total, at - column, at + 1 - column)
    proof charge_grows(stamp, total, at + 1 - column, columns.size - column)
    run = stamp.runs[at - first_column]
    given_after = share(total, run.light_after)
    if given_after > given {
      light_before = stamp.light_before[run.first_cell..][..Int(run.size) + 1]
      lost += deposit_run(edit columns[at], row + run.top, light_before, total)
      given = given_after
    } else {
      prove every y in 0..columns[at].size {
        stamp.charge_on(total, at - column, y - row) == 0
      } by {
        none_between(stamp, total, at - column, at + 1 - column, at - column, y - row)
      }
    }

    at += 1
  }

  // The loop stops once the share is all given, so the columns that it didn't reach are owed
  // nothing.
  prove every x in at..columns.size {
    every y in 0..columns[x].size { stamp.charge_on(total, x - column, y - row) == 0 }
  } by {
    none_between(stamp, total, at - column, columns.size - column, x - column, y - row)
  }

  lost
}

// The star's share where one of a run's cells starts. It doesn't change beyond the run's ends.
spec fn given_before(light_before: [Fraction], total: Int, cell: Int) -> Int {
  require light_before.size > 0

  exact_share(total, light_before[cell.clamp(0, light_before.size - 1)])
}

// The run's first cell is in row `top`. Returns the charge of the cells that miss the column.
inline fn deposit_run(
  edit pixels: [Charge],
  top: Int,
  light_before: [Fraction],
  total: StarCharge,
) -> Charge {
  proved require light_before.size > 0 and charge.never_shrinks(light_before)
  proved require pixels.sum() + total <= charge.max_charge
  claim every y, pixel in pixels {
    pixel - (old pixels)[y]
      == given_before(light_before, total, y + 1 - top) - given_before(light_before, total, y - top)
  }

  claim pixels.sum() + result - (old pixels).sum()
    == given_before(light_before, total, light_before.size) - given_before(light_before, total, 0)

  size = light_before.size - 1
  if 0 <= top and top + size <= pixels.size {
    add_cells(edit pixels[top..top + size], light_before, total)
    return 0
  }

  (start, end) = ((-top).clamp(0, size), (pixels.size - top).clamp(0, size))
  if start < end {
    add_cells(edit pixels[top + start..top + end], light_before[start..end + 1], total)
  }

  above = share(total, light_before[start]) - share(total, light_before[0])
  below = share(total, light_before[size]) - share(total, light_before[end])
  above + below
}

inline fn add_cells(edit pixels: [Charge], light_before: [Fraction], total: StarCharge) {
  require light_before.size == pixels.size + 1
  proved require charge.never_shrinks(light_before)
  proved require every pixel in pixels { pixel <= charge.max_charge }
  claim every k, pixel in pixels {
    pixel - (old pixels)[k]
      == exact_share(total, light_before[k + 1]) - exact_share(total, light_before[k])
  }

  claim pixels.sum() - (old pixels).sum()
    == exact_share(total, light_before[pixels.size]) - exact_share(total, light_before[0])

  // Shares only grow, and a whole scene has at most max_charge, so nothing below wraps.
  prove every k in 0..pixels.size {
    0 <= exact_share(total, light_before[k]) <= exact_share(total, light_before[k + 1]) <= total
  }

  // The guards of the plain operators would keep the loop from being vectorized.
  if u32.of(total) is some(small) {
    for k in 0..pixels.size {
      pixels[k] +%= small_share(small, light_before[k + 1]) -% small_share(small, light_before[k])
    }
  } else {
    for k in 0..pixels.size {
      pixels[k] +%= share(total, light_before[k + 1]) -% share(total, light_before[k])
    }
  }

  // Each cell starts at the share where the one before it ended, so the roundings cancel.
  prove every k in 0..pixels.size + 1 {
    pixels[..k].sum() - (old pixels)[..k].sum()
      == exact_share(total, light_before[k]) - exact_share(total, light_before[0])
  }
}
