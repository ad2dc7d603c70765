// What an exposure should be, a star and a pixel at a time. Only claims use this, so it's never
// built.
part of sensor

// How much of a star's charge is in this layer.
spec fn Layer.part_of(self, source: Source) -> Int {
  claim result >= 0 by { charge.shares_add_up(source.supply(), @from, @to) }

  exact_share(source.supply(), @to) - exact_share(source.supply(), @from)
}

// Rounding never gives a layer a whole electron more than its light does, or one less.
pub proof fn layer_is_close(layer: Layer, source: Source) {
  claim charge.is_rounded_part(layer.part_of(source), source.charge, layer.to - layer.from)
}

// That charge, as the layer's stamp is to divide it.
spec fn Layer.for_stamp(self, source: Source) -> Supply {
  Supply { total: StarCharge(@part_of(source)), dither: source.dither(:among_pixels) }
}

// How much of this layer of a star falls to the left of one of the sensor's columns.
spec fn Layer.charge_left_of(self, source: Source, column: Int) -> Int {
  stamp = @stamps.stamp_at(source.position)
  stamp.charge_left_of(@for_stamp(source), column - source.position.column())
}

// How much of it falls in the columns from `left` up to `right`, or above or below them.
spec fn Layer.charge_between(self, source: Source, left: Int, right: Int) -> Int {
  claim if left <= right { 0 <= result <= @part_of(source) } by {
    column = source.position.column()
    charge_grows(
      @stamps.stamp_at(source.position),
      @for_stamp(source),
      left - column,
      right - column,
    )
  }

  @charge_left_of(source, right) - @charge_left_of(source, left)
}

// How much of it falls on one of the sensor's pixels.
spec fn Layer.charge_on(self, source: Source, column: Int, row: Int) -> Int {
  stamp = @stamps.stamp_at(source.position)
  stamp.charge_on(
    @for_stamp(source),
    column - source.position.column(),
    row - source.position.row(),
  )
}

// The same four amounts, added up over some stars.
spec fn Layer.part_of_all(self, sources: [Source]) -> Int {
  claim result >= 0

  sources.sum(source => @part_of(source))
}

spec fn Layer.all_left_of(self, sources: [Source], column: Int) -> Int {
  sources.sum(source => @charge_left_of(source, column))
}

spec fn Layer.all_between(self, sources: [Source], left: Int, right: Int) -> Int {
  sources.sum(source => @charge_between(source, left, right))
}

spec fn Layer.all_on(self, sources: [Source], column: Int, row: Int) -> Int {
  sources.sum(source => @charge_on(source, column, row))
}

// Between them, the layers have all of a star's light, and none of it twice.
pub spec fn divide_light(layers: [Layer]) -> Bool {
  layers.size > 0
    and layers[0].from == 0
    and layers[layers.size - 1].to == charge.whole
    and every i in 1..layers.size { layers[i - 1].to == layers[i].from }
}

// Each layer's stamp for this phase was drawn, and isn't a placeholder.
pub spec fn are_drawn_for(layers: [Layer], phase: Phase) -> Bool {
  every layer in layers { layer.stamps.phases.has(phase) }
}

pub spec fn have_stamps(layers: [Layer], sources: [Source]) -> Bool {
  every source in sources { are_drawn_for(layers, source.position.phase()) }
}

pub spec fn total_of(sources: [Source]) -> Int { sources.sum(source => source.charge) }

// What a sky that gives each pixel this much gives some of the sensor's columns.
pub spec fn Sensor.sky_on(self, columns: Int, sky: Int) -> Int { columns * (@height * sky) }

// The stars' charge and the sky's are within an exposure's limit together.
pub spec fn can_count(sensor: Sensor, stars: Int, sky: Int) -> Bool {
  stars + sensor.sky_on(sensor.width, sky) <= charge.max_charge
}

// All of the stars' charge that falls to the left of a column, on the sensor or off it.
pub spec fn Scene.charge_left_of(self, column: Int) -> Int {
  @layers.sum(layer => layer.all_left_of(@sources, column))
}

// All that falls on a pixel, from every layer of every star.
spec fn Scene.charge_on(self, column: Int, row: Int) -> Int {
  @layers.sum(layer => layer.all_on(@sources, column, row))
}

spec fn Scene.before_spilling(self, column: Int) -> List<Int> {
  range_list(0, @sensor.height).map(row => @sky + @charge_on(column, row))
}

// What a column of the sensor holds at the end of the exposure. It knows nothing of strips.
pub spec fn Scene.exposed_column(self, column: Int) -> List<Int> {
  fallen = @before_spilling(column)
  range_list(0, fallen.size).map(row => spill.settled(fallen, @sensor.capacity, row))
}

// A pixel only ends with less than the sky gave it if the sky alone overfills it.
pub spec fn above_sky(pixel: Int, sky: Int) -> Int { max(pixel - sky, 0) }

// All that the columns from `left` up to `right` hold at the end.
pub spec fn Scene.held_between(self, left: Int, right: Int) -> Int {
  range_list(left, right).sum(column => @exposed_column(column).sum())
}

// All that the stars and the sky gave those columns, or put above or below them.
pub spec fn Scene.fallen_between(self, left: Int, right: Int) -> Int {
  @charge_left_of(right) - @charge_left_of(left) + @sensor.sky_on(right - left, @sky)
}

// The strip is the columns from `left` up to `right`. Each unit that fell between those two edges
// is in one of its pixels or is counted as lost, and no pixel is above capacity.
pub spec fn Scene.has_strip(self, strip: Strip, left: Int, right: Int) -> Bool {
  strip.left == left
    and strip.columns.size == right - left
    and (every x, pixels in strip.columns { pixels == @exposed_column(left + x) })
    and charge_in(strip.columns) == @held_between(left, right)
    and charge_in(strip.columns) + strip.lost == @fallen_between(left, right)
    and is_within(strip.columns, @sensor.capacity)
}

pub spec fn is_within(columns: [List<Charge>], limit: Int) -> Bool {
  every pixels in columns {
    every pixel in pixels { pixel <= limit }
  }
}

pub spec fn charge_in(columns: [List<Charge>]) -> Int { columns.sum(pixels => pixels.sum()) }

spec fn have_same_shape(columns: [List<Charge>], others: [List<Charge>]) -> Bool {
  columns.size == others.size and every x in 0..columns.size { columns[x].size == others[x].size }
}
