// Lemmas about sums over layers and stars.
part of sensor

// The first few layers have each star's share up to where they end.
proof fn first_layers_add_up(layers: [Layer], sources: [Source], count: Int) {
  require divide_light(layers), 1 <= count <= layers.size
  decreases count
  claim layers[..count].sum(layer => layer.part_of_all(sources))
    == sources.sum(source => exact_share(source.supply(), layers[count - 1].to))

  last = layers[count - 1]
  prove last.part_of_all(sources)
    == sources.sum(source => exact_share(source.supply(), last.to))
      - sources.sum(source => exact_share(source.supply(), last.from))
  if count > 1 { first_layers_add_up(layers, sources, count - 1) }
}

proof fn layers_add_up(layers: [Layer], sources: [Source]) {
  require divide_light(layers)
  claim layers.sum(layer => layer.part_of_all(sources)) == total_of(sources)

  first_layers_add_up(layers, sources, layers.size)
}

proof fn between_edges(layer: Layer, sources: [Source], left: Int, right: Int) {
  require left <= right
  claim layer.all_between(sources, left, right)
    == layer.all_left_of(sources, right) - layer.all_left_of(sources, left)
  claim layer.all_between(sources, left, right) <= layer.part_of_all(sources)
}

proof fn out_of_reach(layer: Layer, sources: [Source], left: Int, right: Int) {
  require left <= right
  require every source in sources {
    not (left - layer.stamps.reach <= source.position.column() < right + layer.stamps.reach)
  }

  claim layer.all_between(sources, left, right) == 0
  claim every column in left..right {
    every row: Int { layer.all_on(sources, column, row) == 0 }
  }
}

proof fn columns_add_up(scene: Scene, columns: [List<Charge>], left: Int) {
  require every x, pixels in columns { pixels == scene.exposed_column(left + x) }
  claim charge_in(columns) == scene.held_between(left, left + columns.size)

  if columns.size > 0 { columns_add_up(scene, columns[..columns.size - 1], left) }
}

// The two scenes differ only in their stars, and the first has just one of the second's.
pub spec fn Scene.is_one_star_of(self, group: Scene) -> Bool {
  @sensor == group.sensor
    and @sky == group.sky
    and identical(@layers, group.layers)
    and @sources.size == 1
    and group.sources.has(@sources[0])
}

pub proof fn group_fills_more(alone: Scene, group: Scene, column: Int) {
  require alone.is_one_star_of(group)
  claim spill.is_nowhere_above(alone.exposed_column(column), group.exposed_column(column))

  (less, more) = (alone.before_spilling(column), group.before_spilling(column))
  prove every row in 0..less.size { less[row] <= more[row] } by {
    group_gives_more(group.layers, alone.sources, group.sources, column, row)
  }

  prove every row in 0..less.size {
    spill.settled(less, group.sensor.capacity, row)
      <= spill.settled(more, group.sensor.capacity, row)
  } by {
    spill.more_settles_higher(less, more, group.sensor.capacity, row)
  }
}

proof fn group_gives_more(
  layers: [Layer],
  alone: [Source],
  group: [Source],
  column: Int,
  row: Int,
) {
  require alone.size == 1, group.has(alone[0])
  claim layers.sum(layer => layer.all_on(alone, column, row))
    <= layers.sum(layer => layer.all_on(group, column, row))

  prove every layer in layers {
    layer.all_on(alone, column, row) <= layer.all_on(group, column, row)
  } by {
    prove every source in group { layer.charge_on(source, column, row) >= 0 }
  }
}

// `dark` has the same stars on a sensor of the same size, under a black sky.
pub spec fn Scene.has_stars_of(self, dark: Scene) -> Bool {
  dark.sky == 0
    and dark.sensor.width == @sensor.width
    and dark.sensor.height == @sensor.height
    and identical(dark.layers, @layers)
    and dark.sources == @sources
}

// The dark sensor's pixels hold just what the sky leaves room for.
pub proof fn sky_takes_room(scene: Scene, dark: Scene, column: Int) {
  require scene.has_stars_of(dark),
    dark.sensor.capacity == max(scene.sensor.capacity - scene.sky, 0)
  claim every row in 0..scene.sensor.height {
    above_sky(scene.exposed_column(column)[row], scene.sky)
      == above_sky(dark.exposed_column(column)[row], 0)
  } by {
    spill.even_charge_takes_room(
      scene.before_spilling(column),
      dark.before_spilling(column),
      scene.sky,
      scene.sensor.capacity,
      row,
    )
  }
}

// No pixel of the column is given more than it can hold.
pub spec fn Scene.has_room_in(self, column: Int) -> Bool {
  every row in 0..@sensor.height { @sky + @charge_on(column, row) <= @sensor.capacity }
}

// Where there's room for it, the sky adds its charge to each pixel and does nothing else.
pub proof fn sky_adds_evenly(scene: Scene, dark: Scene, column: Int) {
  require scene.has_stars_of(dark), dark.sensor == scene.sensor, scene.has_room_in(column)
  claim spill.is_raised(scene.exposed_column(column), dark.exposed_column(column), scene.sky)

  spill.stays_if_it_fits(scene.before_spilling(column), scene.sensor.capacity)
  spill.stays_if_it_fits(dark.before_spilling(column), scene.sensor.capacity)
}

pub proof fn none_above_empty_sky(scene: Scene, column: Int) {
  require scene.sources.is_empty()
  claim every pixel in scene.exposed_column(column) { pixel <= scene.sky }

  prove every row in 0..scene.sensor.height { scene.charge_on(column, row) == 0 }
}
