// Draws an exposure: the whole sensor on the left, and a close-up of the target on the right.
import parallel
import ./aperture { Aperture }
import ./charge { Charge }
import ./png { Color, Picture }
import ./rehearsal { Exposure }
import ./sensor { Scene }
import ./stamp { steps_per_pixel }

const close_up_side = 512
const max_zoom = 4
const gap = 8

// The palette has the shades from empty to almost full, and then three colors of its own.
const shade_count = 253
const full: u8 = 253
const marker: u8 = 254
const off_sensor: u8 = 255

const palette: List<Color> = List.filled_by(shade_count, shade => shade_color(shade))
  + [[255, 96, 64], [64, 255, 128], [56, 56, 56]]

// Goes from black through blue to white.
fn shade_color(shade: Int) -> Color {
  level = F64(shade) / F64(shade_count - 1)
  [channel(level.pow(1.5)), channel(level.pow(1.1)), channel(level.pow(0.7))]
}

fn channel(level: F64) -> u8 { u8((255.0 * level).to_int_clamped(0, 255)) }

pub fn png_file(exposure: Exposure) -> List<u8> { png.encode(draw(exposure), palette) }

fn draw(exposure: Exposure) -> Picture {
  overview = draw_overview(exposure)
  close_up_left = overview.width + gap
  var picture = blank(close_up_left + close_up_side, max(overview.height, close_up_side))
  paste(edit picture, overview, 0)
  if exposure.aperture is some(target) {
    paste(edit picture, draw_close_up(exposure.scene, target), close_up_left)
  }

  picture
}

fn draw_overview(exposure: Exposure) -> Picture {
  overview = exposure.overview
  shades = shade_columns(overview.columns, exposure.scene.sensor.capacity, exposure.scene.sky)
  var picture = blank(shades.size, shades[0].size)
  for y in 0..picture.height {
    for x in 0..picture.width { picture.pixels[y * picture.width + x] = shades[x][y] }
  }

  if exposure.aperture is some(target) {
    // The ring stands clear of the aperture, which may be smaller than a block.
    scale = 1.0 / F64(steps_per_pixel * overview.block_size)
    (x, y) = (F64(target.center.x) * scale, F64(target.center.y) * scale)
    draw_ring(edit picture, x, y, F64(target.radius) * scale + 8.0)
  }

  picture
}

fn draw_close_up(scene: Scene, target: Aperture) -> Picture {
  // The aperture takes up at most half of the width, unless it's too large for that.
  zoom = (close_up_side * steps_per_pixel / (4 * target.radius)).clamp(1, max_zoom)
  span = close_up_side.ceil_div(zoom)
  (left, top) = (target.center.column() - span / 2, target.center.row() - span / 2)

  // These are the columns and rows in view that are on the sensor.
  (width, height) = (scene.sensor.width, scene.sensor.height)
  (first_column, end_column) = (left.clamp(0, width), (left + span).clamp(0, width))
  (first_row, end_row) = (top.clamp(0, height), (top + span).clamp(0, height))
  strips = scene.map_strips(first_column, end_column, strip => {
    strip.columns.map(pixels => copy pixels[first_row..end_row])
  })

  var picture = blank(close_up_side, close_up_side)
  for i, shades in shade_columns(
    strips.flat_map(columns => columns),
    scene.sensor.capacity,
    scene.sky,
  ) {
    for j, shade in shades {
      fill_square(
        edit picture,
        (first_column + i - left) * zoom,
        (first_row + j - top) * zoom,
        zoom,
        shade,
      )
    }
  }

  scale = F64(zoom) / F64(steps_per_pixel)
  x = F64(target.center.x - left * steps_per_pixel) * scale
  y = F64(target.center.y - top * steps_per_pixel) * scale
  draw_ring(edit picture, x, y, F64(target.radius) * scale)
  picture
}

// The scale is logarithmic, so that a faint target shows beside a star that fills its pixels. It
// shows the charge above the sky, but the sky's counts toward filling a pixel.
fn shade_columns(columns: [List<Charge>], capacity: Charge, sky: Charge) -> List<List<u8>> {
  shades_per_log = F64(shade_count - 1) / F64(capacity).log1p()
  parallel.map(columns, pixels => pixels.map(pixel => {
    if pixel == capacity { return full }
    if pixel == sky { return u8(0) }
    u8((F64(pixel - sky).log1p() * shades_per_log).ceil().to_int_clamped(1, shade_count - 1))
  }))
}

fn blank(width: Size, height: Size) -> Picture {
  Picture { width, height, pixels: List.filled(width * height, off_sensor) }
}

// Puts the panel halfway down the picture.
fn paste(edit picture: Picture, panel: Picture, left: Int) {
  top = (picture.height - panel.height) / 2
  for y in 0..panel.height {
    start = (top + y) * picture.width + left
    picture.pixels[start..start + panel.width].copy_from(
      panel.pixels[y * panel.width..][..panel.width]
    )
  }
}

fn fill_square(edit picture: Picture, left: Int, top: Int, side: Int, color: u8) {
  for y in top..min(top + side, picture.height) {
    for x in left..min(left + side, picture.width) { picture.pixels[y * picture.width + x] = color }
  }
}

// Draws just outside the circle, so that the ring hides nothing in it.
fn draw_ring(edit picture: Picture, center_x: F64, center_y: F64, radius: F64) {
  outer = radius + 1.5
  (left, right) = pixels_within(center_x, outer, picture.width)
  (top, bottom) = pixels_within(center_y, outer, picture.height)
  for y in top..bottom {
    for x in left..right {
      distance = (F64(x) + 0.5 - center_x).hypot(F64(y) + 0.5 - center_y)
      if radius < distance <= outer { picture.pixels[y * picture.width + x] = marker }
    }
  }
}

fn pixels_within(center: F64, distance: F64, size: Size) -> (Int, Int) {
  ((center - distance).to_int_clamped(0, size), (center + distance + 1.0).to_int_clamped(0, size))
}
