// The town at dusk outside, as it looks through clear glass and through mist. It keeps to blues and
// pinks, so that the players' colors stand out.
import browser
import random { Rng }
import ./pen { Pen, fade, fill_circle, glass_height, glow, new_layer, paint, width }

const lamp_colors: List<Text> = ["255 214 190", "255 120 160", "150 170 255", "214 150 255"]

pub fn clear_view(scale: F64) -> HTMLCanvasElement {
  pen = new_layer(width, glass_height, scale)
  var rng = random.new(7)
  pen.fill_style = fade(pen, 0.0, glass_height, ["#0a1030", "#1c2458", "#553673", "#b3587a"])
  pen.fill_rect(0, 0, width, glass_height)
  paint_skyline(pen, 190.0, "#232257", edit rng)
  paint_skyline(pen, 340.0, "#0c0e2b", edit rng)
  pen.canvas
}

fn paint_skyline(pen: Pen, highest: F64, color: Str, edit rng: Rng) {
  var left = -20.0
  while left < width {
    (across, top) = (46.0 + 60.0 * rng.float(), highest + 150.0 * rng.float())
    pen.fill_style = color
    pen.fill_rect(left, top, across, glass_height - top)
    light_windows(pen, left, top, across, edit rng)
    left += across - 1.0
  }
}

fn light_windows(pen: Pen, left: F64, top: F64, across: F64, edit rng: Rng) {
  columns = ((across - 8.0) / 12.0).to_int_clamped(1, 10)
  for index in 0..columns * 24 {
    if not rng.chance(0.22) { continue }
    (x, y) = (left + 9.0 + F64(index % columns) * 12.0, top + 14.0 + F64(index / columns) * 17.0)
    glow(pen, x, y, 7.0, lamp_colors[0], 0.3 + 0.7 * rng.float())
  }
}

pub fn misted_view(street: HTMLCanvasElement, scale: F64) -> HTMLCanvasElement {
  pen = new_layer(width, glass_height, scale)
  var rng = random.new(11)
  pen.draw_image(blurred(street), 0, 0, width, glass_height)
  pen.fill_style =
    fade(pen, 0.0, glass_height, ["rgb(132 156 214 / 0.3)", "rgb(160 160 214 / 0.26)"])
  pen.fill_rect(0, 0, width, glass_height)
  pen.global_composite_operation = :screen
  for _ in 0..46 { paint_lamp(pen, edit rng) }
  pen.global_composite_operation = :source_over
  for _ in 0..9000 {
    pen.fill_style = if rng.chance(0.55) { "rgb(230 236 255 / 0.12)" } else { "rgb(8 10 40 / 0.1)" }
    fill_circle(pen, width * rng.float(), glass_height * rng.float(), 0.4 + 0.7 * rng.float())
  }

  pen.canvas
}

// Not every browser has a blur filter, so this shrinks the picture and enlarges it again by steps.
fn blurred(sharp: HTMLCanvasElement) -> HTMLCanvasElement {
  var picture = sharp
  for scale in [0.5, 0.25, 0.125, 0.0625, 0.11, 0.2, 0.4] {
    pen = new_layer(width, glass_height, scale)
    pen.draw_image(picture, 0, 0, F64(pen.canvas.width) / scale, F64(pen.canvas.height) / scale)
    picture = pen.canvas
  }

  picture
}

// A light that's out of focus is a soft disk. Most of them are down near the road.
fn paint_lamp(pen: Pen, edit rng: Rng) {
  (x, y) = (width * rng.float(), glass_height * (1.0 - 0.62 * rng.float() * rng.float().sqrt()))
  (radius, strength) = (14.0 + 24.0 * rng.float(), 0.1 + 0.22 * rng.float())
  color = lamp_colors[rng.below(lamp_colors.size)]
  glow(pen, x, y, radius * 2.6, color, strength * 0.5)
  disk = pen.create_radial_gradient(x, y, radius * 0.7, x, y, radius)
  disk.add_color_stop(0, paint(color, strength))
  disk.add_color_stop(1, paint(color, 0.0))
  pen.fill_style = disk
  fill_circle(pen, x, y, radius)
}

// Cars go by, with white lights one way and red the other.
pub fn paint_traffic(pen: Pen, seconds: F64) {
  lap = width * 2.4
  for car in 0..4 {
    traveled = (seconds * (46.0 + 13.0 * F64(car)) + 530.0 * F64(car)) % lap - 120.0
    (x, color) = if car % 2 == 0 {
      (traveled, "255 240 220")
    } else {
      (width - traveled, "255 90 120")
    }

    for lamp in [0.0, 46.0] {
      glow(pen, x + lamp, 520.0 + 14.0 * F64(car), 50.0, color, 0.26)
    }
  }
}

// Rain falls past the window. `strength` is from 0 to 1.
pub fn paint_shower(pen: Pen, seconds: F64, strength: F64) {
  var rng = random.new(3)
  pen.begin_path()
  for _ in 0..70 {
    (start, length) = ((width + 120.0) * rng.float(), 24.0 + 30.0 * rng.float())
    y = (rng.float() * 4000.0 + seconds * length * 22.0) % (glass_height + 60.0) - 60.0
    pen.move_to(start - y * 0.16, y)
    pen.line_to(start - (y + length) * 0.16, y + length)
  }

  pen.line_width = 1.6
  pen.stroke_style = paint("214 224 255", 0.16 * strength)
  pen.stroke()
}
