// The inner loops, which add stamps to a strip's columns.
part of sensor

// Adds one layer of every star to the columns that start at `left`. Returns the charge that fell
// above or below them.
simd fn deposit_layer(
  edit columns: [List<Charge>],
  left: Int,
  layer: Layer,
  sources: [Source],
) -> Charge {
  proved require charge_in(columns) + layer.part_of_all(sources) <= charge.max_charge
  claim have_same_shape(columns, old columns)
  claim every x, pixels in columns {
    every y, pixel in pixels {
      pixel == (old columns)[x][y] + layer.all_on(sources, left + x, y)
    }
  }

  claim charge_in(columns) + result - charge_in(old columns)
    == layer.all_between(sources, left, left + columns.size)

  var lost: Charge = 0
  for at, source in sources {
    invariant have_same_shape(columns, old columns)
    invariant every x, pixels in columns {
      every y, pixel in pixels {
        pixel == (old columns)[x][y] + layer.all_on(sources[..at], left + x, y)
      }
    }

    invariant charge_in(columns) + lost - charge_in(old columns)
      == layer.all_between(sources[..at], left, left + columns.size)
    invariant charge_in(columns) + layer.part_of_all(sources[at..]) <= charge.max_charge

    prove layer.charge_between(source, left, left + columns.size) <= layer.part_of(source)
    stamp = layer.stamps.stamp_at(source.position)
    (column, row) = (source.position.column() - left, source.position.row())
    lost += deposit(edit columns, stamp, column, row, layer.supply_of(source))
  }

  lost
}

// Most stars are faint, and have no whole unit of charge in most of their stamp. So this skips any
// strip or column across which the star's share doesn't grow.
inline fn deposit(
  edit columns: [List<Charge>],
  stamp: Stamp,
  column: Int,
  row: Int,
  supply: Supply,
) -> Charge {
  proved require charge_in(columns) + supply.total <= charge.max_charge
  claim have_same_shape(columns, old columns)
  claim every x, pixels in columns {
    every y, pixel in pixels {
      pixel == (old columns)[x][y] + stamp.charge_on(supply, x - column, y - row)
    }
  }

  claim charge_in(columns) + result - charge_in(old columns)
    == stamp.charge_left_of(supply, columns.size - column) - stamp.charge_left_of(supply, -column)

  var given = share(supply, stamp.light_left_of(-column)), lost: Charge = 0
  given_at_end = share(supply, stamp.light_left_of(columns.size - column))
  first_column = column + stamp.left
  var at = max(first_column, 0)
  proof charge_grows(stamp, supply, -column, columns.size - column)
  while given < given_at_end {
    invariant given == stamp.charge_left_of(supply, at - column) and given <= given_at_end
    invariant charge_in(columns) + lost - charge_in(old columns)
      == given - stamp.charge_left_of(supply, -column)
    invariant every x, pixels in columns {
      every y, pixel in pixels {
        pixel - (old columns)[x][y]
          == if x < at { stamp.charge_on(supply, x - column, y - row) } else { 0 }
      }
    }

    proof charge_grows(stamp, supply, at - column, at + 1 - column)
    proof charge_grows(stamp, supply, at + 1 - column, columns.size - column)
    run = stamp.runs[at - first_column]
    given_after = share(supply, run.light_after)
    if given_after > given {
      light_before = stamp.light_before[run.first_cell..][..Int(run.size) + 1]
      lost += deposit_run(edit columns[at], row + run.top, light_before, supply)
      given = given_after
    } else {
      prove every y in 0..columns[at].size {
        stamp.charge_on(supply, at - column, y - row) == 0
      } by {
        none_between(stamp, supply, at - column, at + 1 - column, at - column, y - row)
      }
    }

    at += 1
  }

  // The loop stops once the share is all given, so the columns that it didn't reach are owed
  // nothing.
  prove every x in at..columns.size {
    every y in 0..columns[x].size { stamp.charge_on(supply, x - column, y - row) == 0 }
  } by {
    none_between(stamp, supply, at - column, columns.size - column, x - column, y - row)
  }

  lost
}

// The star's share where one of a run's cells starts. It doesn't change beyond the run's ends.
spec fn given_before(light_before: [Fraction], supply: Supply, cell: Int) -> Int {
  require light_before.size > 0

  exact_share(supply, light_before[cell.clamp(0, light_before.size - 1)])
}

// The run's first cell is in row `top`. Returns the charge of the cells that miss the column.
inline fn deposit_run(
  edit pixels: [Charge],
  top: Int,
  light_before: [Fraction],
  supply: Supply,
) -> Charge {
  proved require light_before.size > 0 and charge.never_shrinks(light_before)
  proved require pixels.sum() + supply.total <= charge.max_charge
  claim every y, pixel in pixels {
    pixel - (old pixels)[y]
      == given_before(light_before, supply, y + 1 - top)
        - given_before(light_before, supply, y - top)
  }

  claim pixels.sum() + result - (old pixels).sum()
    == given_before(light_before, supply, light_before.size) - given_before(light_before, supply, 0)

  size = light_before.size - 1
  if 0 <= top and top + size <= pixels.size {
    add_cells(edit pixels[top..top + size], light_before, supply)
    return 0
  }

  (start, end) = ((-top).clamp(0, size), (pixels.size - top).clamp(0, size))
  if start < end {
    add_cells(edit pixels[top + start..top + end], light_before[start..end + 1], supply)
  }

  above = share(supply, light_before[start]) - share(supply, light_before[0])
  below = share(supply, light_before[size]) - share(supply, light_before[end])
  above + below
}

inline fn add_cells(edit pixels: [Charge], light_before: [Fraction], supply: Supply) {
  require light_before.size == pixels.size + 1
  proved require charge.never_shrinks(light_before)
  proved require every pixel in pixels { pixel <= charge.max_charge }
  claim every k, pixel in pixels {
    pixel - (old pixels)[k]
      == exact_share(supply, light_before[k + 1]) - exact_share(supply, light_before[k])
  }

  claim pixels.sum() - (old pixels).sum()
    == exact_share(supply, light_before[pixels.size]) - exact_share(supply, light_before[0])

  // Shares only grow, and a whole scene has at most max_charge, so nothing below wraps.
  prove every k in 0..pixels.size {
    0
      <= exact_share(supply, light_before[k])
      <= exact_share(supply, light_before[k + 1])
      <= supply.total
  }

  // The guards of the plain operators would keep the loop from being vectorized.
  if u32.of(supply.total) is some(small) {
    for k in 0..pixels.size {
      pixels[k] +%= small_share(small, supply.dither, light_before[k + 1])
        -% small_share(small, supply.dither, light_before[k])
    }
  } else {
    for k in 0..pixels.size {
      pixels[k] +%= share(supply, light_before[k + 1]) -% share(supply, light_before[k])
    }
  }

  // Each cell starts at the share where the one before it ended, so the roundings cancel.
  prove every k in 0..pixels.size + 1 {
    pixels[..k].sum() - (old pixels)[..k].sum()
      == exact_share(supply, light_before[k]) - exact_share(supply, light_before[0])
  }
}
