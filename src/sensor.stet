// Deposits stars on the sensor. Charge only spills along columns, so any strip of columns can be
// exposed by itself, and the whole sensor is never in memory.
part deposit, model, proofs/sensor

import parallel
import splitmix
import ./charge { Charge, Dither, Fraction, StarCharge, Supply, exact_share, share, small_share }
import ./spill
import ./stamp { Phase, Position, Stamp, StampSet, charge_grows, none_between }

pub const max_side = 65_536

// A strip should fit in a core's cache.
const strip_width = 32

pub type Side = Int where 1 <= it <= max_side
pub data Sensor { width: Side, height: Side, capacity: Charge }

pub data Source { position: Position, charge: StarCharge }

// A star's charge is divided twice. With one dither for both, a layer that was rounded up would
// tend to have its extra electron on its left.
pub type Division = among_layers | among_pixels

// If all stars rounded alike, a crowd's errors would add up, and draw ghosts or hide its wings. So
// each has dithers of its own. They look random, but depend only on its position and its charge.
pub inline fn Source.dither(self, division: Division) -> Dither {
  place = (u64(u32.wrap(@position.x)) << 32) | u64(u32.wrap(@position.y))
  draw = 2 * u64(@charge) + u64(Int(division))
  Dither(splitmix.mix(splitmix.mix(place) +% draw *% splitmix.increment) % charge.whole)
}

inline fn Source.supply(self) -> Supply {
  Supply { total: @charge, dither: @dither(:among_layers) }
}

// One shape that every star makes, such as its blur or one spike. It gets the part of each star's
// light between two fractions, and the next layer starts where it ends.
pub data Layer { stamps: Frozen<StampSet>, from: Fraction, to: Fraction } where from <= to

inline fn Layer.supply_of(self, source: Source) -> Supply {
  claim result == @for_stamp(source)

  star = source.supply()
  Supply {
    total: StarCharge(share(star, @to) - share(star, @from)),
    dither: source.dither(:among_pixels),
  }
}

// Stars on the plane of a sensor, ordered from left to right.
pub type Scene {
  pub readonly sensor: Sensor,
  pub readonly layers: List<Layer>,
  pub readonly sources: List<Source>,

  // The charge that the sky gives each pixel. It takes up room, so it's there before any spills.
  pub readonly sky: StarCharge,
}
  claim divide_light(@layers) and can_count(@sensor, total_of(@sources), @sky)
  claim have_stamps(@layers, @sources)
  claim @sources.sorted((a, b) => a.position.column() < b.position.column())

// Every caller has to prove what the Scene claims, so nothing is checked here as it runs.
pub fn Scene.new(
  sensor: Sensor,
  take layers: List<Layer>,
  take sources: List<Source>,
  sky: StarCharge,
) -> Scene {
  proved require divide_light(layers) and can_count(sensor, total_of(sources), sky)
  proved require have_stamps(layers, sources)
  claim result.sensor == sensor and identical(result.layers, old layers) and result.sky == sky
  claim is_permutation(result.sources, old sources)
  claim total_of(result.sources) == total_of(old sources)

  sources.sort_by_int(source => source.position.column())
  Scene { sensor, layers, sources, sky }
}

// Some adjacent columns at the end of an exposure.
pub type Strip {
  pub readonly left: Int,
  pub readonly columns: List<List<Charge>>,

  // The charge that fell or spilled past the top or the bottom of these columns.
  pub readonly lost: Charge,
}

// The column where a strip starts, and the one before it ends.
pub spec fn strip_edge(left: Int, right: Int, index: Int) -> Int {
  min(left + index * strip_width, right)
}

// Exposes the columns from `left` up to `right` on all cores, and returns what `summarize` makes of
// each strip of them, in order.
pub fn Scene.map_strips<T: Owned>(
  self,
  left: Int,
  right: Int,
  summarize: pure fn(Strip) -> T,
) -> List<T> {
  require 0 <= left <= right <= @sensor.width
  claim strip_edge(left, right, result.size) == right
  claim every index, summary in result {
    any strip: Strip {
      @has_strip(strip, strip_edge(left, right, index), strip_edge(left, right, index + 1))
        and identical(summary, summarize(strip))
    }
  }

  parallel.filled_by((right - left).ceil_div(strip_width), index => {
    start = left + index * strip_width
    summarize(@expose(start, min(start + strip_width, right)))
  })
}

fn Scene.expose(self, left: Int, right: Int) -> Strip {
  require 0 <= left <= right <= @sensor.width
  claim @has_strip(result, left, right)

  var columns = List.filled(right - left, List.filled(@sensor.height, Charge(@sky)))
  missed = @deposit_all(edit columns, left)
  spilled = spill_all(edit columns, @sensor.capacity)
  proof columns_add_up(self, columns, left)
  Strip { left, columns, lost: missed + spilled }
}

// Adds the stars to the columns that start at `left`, which have only the sky's charge. Returns the
// charge that fell above or below them.
fn Scene.deposit_all(self, edit columns: [List<Charge>], left: Int) -> Charge {
  proved require charge_in(columns) + total_of(@sources) <= charge.max_charge
  proved require every pixels in columns {
    every pixel in pixels { pixel == @sky }
  }

  claim have_same_shape(columns, old columns)
  claim every x, pixels in columns {
    every y, pixel in pixels { pixel == @sky + @charge_on(left + x, y) }
  }

  claim charge_in(columns) + result - charge_in(old columns)
    == @charge_left_of(left + columns.size) - @charge_left_of(left)

  right = left + columns.size
  proof layers_add_up(@layers, @sources)
  var lost: Charge = 0
  for at, layer in @layers {
    invariant every x, pixels in columns {
      every y, pixel in pixels {
        pixel == @sky + @layers[..at].sum(done => done.all_on(@sources, left + x, y))
      }
    }

    invariant charge_in(columns) + lost - charge_in(old columns)
      == @layers[..at].sum(done => done.all_left_of(@sources, right))
        - @layers[..at].sum(done => done.all_left_of(@sources, left))
    invariant charge_in(columns) + @layers[at..].sum(next => next.part_of_all(@sources))
      <= charge.max_charge

    proof between_edges(layer, @sources, left, right)
    prove @layers[at + 1..].sum(next => next.part_of_all(@sources)) >= 0
    lost += deposit_layer(edit columns, left, layer, @sources_in_reach(layer, left, right))
  }

  lost
}

// Returns the charge that ran off the columns' ends.
fn spill_all(edit columns: [List<Charge>], capacity: Charge) -> Charge {
  claim have_same_shape(columns, old columns) and is_within(columns, capacity)
  claim charge_in(columns) + result == charge_in(old columns)
  claim every x, pixels in columns {
    every y, pixel in pixels { pixel == spill.settled((old columns)[x], capacity, y) }
  }

  var lost: Charge = 0
  for x in 0..columns.size {
    run_off = spill.spill(edit columns[x], capacity)
    lost += run_off.top + run_off.bottom
  }

  lost
}

// Returns the charge that falls to the left or the right of the sensor, which no strip counts.
pub fn Scene.lost_past_sides(self) -> Charge {
  claim result == @charge_left_of(0) + total_of(@sources) - @charge_left_of(@sensor.width)

  proof layers_add_up(@layers, @sources)
  var lost: Charge = 0
  for at, layer in @layers {
    invariant lost
      == @layers[..at].sum(done => done.all_left_of(@sources, 0))
        + @layers[..at].sum(done => done.part_of_all(@sources))
        - @layers[..at].sum(done => done.all_left_of(@sources, @sensor.width))

    lost += layer.lost_past_sides(@sources, @sensor.width)
  }

  lost
}

fn Layer.lost_past_sides(self, sources: [Source], width: Side) -> Charge {
  claim result == @all_left_of(sources, 0) + @part_of_all(sources) - @all_left_of(sources, width)

  var lost: Charge = 0
  for source in sources {
    stamp = @stamps.stamp_at(source.position)
    supply = @supply_of(source)
    column = source.position.column()
    lost += share(supply, stamp.light_left_of(-column))
    lost += supply.total - share(supply, stamp.light_left_of(width - column))
  }

  lost
}

// The stars that are left out give nothing to the columns from `left` up to `right`.
fn Scene.sources_in_reach(self, layer: Layer, left: Int, right: Int) -> [Source] {
  proved require left <= right
  claim layer.part_of_all(result) <= layer.part_of_all(@sources)
  claim layer.all_between(result, left, right) == layer.all_between(@sources, left, right)
  claim every column in left..right {
    every row: Int {
      layer.all_on(result, column, row) == layer.all_on(@sources, column, row)
    }
  }

  reach = layer.stamps.reach
  start = @sources.partition_point(source => source.position.column() < left - reach)
  end = @sources.partition_point(source => source.position.column() < right + reach)
  proof out_of_reach(layer, @sources[..start], left, right)
  proof out_of_reach(layer, @sources[end..], left, right)
  @sources[start..end]
}
