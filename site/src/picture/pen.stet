// What every part of the picture shares. The picture is measured in the glass's pixels, however
// large it is on the screen.
import browser
import math { tau }
import ../rules/drop { Player }
import ../rules/glass

pub type Pen = CanvasRenderingContext2D

pub const width = pixels(glass.width)
pub const glass_height = pixels(glass.height)
pub const height = glass_height + 110.0

pub const typeface = "ui-rounded, system-ui, sans-serif"

// Converts one of the rules' lengths.
pub fn pixels(length: Int) -> F64 { F64(length) / F64(glass.pixel) }

// Each of these is the red, green and blue of a color, to be given an opacity by `paint`.
pub data Dye { bright: Text, body: Text, deep: Text }

pub fn dye_of(owner: Player?) -> Dye {
  match owner {
    some(:amber) => Dye { bright: "255 226 150", body: "255 164 36", deep: "150 62 0" }
    some(:teal) => Dye { bright: "186 255 240", body: "30 214 190", deep: "0 92 104" }
    none => Dye { bright: "236 242 255", body: "170 190 228", deep: "12 16 40" }
  }
}

pub fn paint(color: Str, opacity: F64) -> Text { "rgb({color} / {opacity.to_fixed(3)})" }

// A canvas that's off the screen, for what doesn't have to be painted afresh on every frame.
// `scale` is how many of its pixels there are to each of the picture's.
pub fn new_layer(across: F64, down: F64, scale: F64) -> Pen {
  canvas = document.create_element("canvas")
  canvas.width = (across * scale).ceil()
  canvas.height = (down * scale).ceil()
  pen_for(canvas, scale) else panic("a new canvas has a 2D context")
}

// When its graphics restart, a browser wipes some or all of its canvases, and resets their pens. So
// each pen is marked by a setting that's too near its default of 10 to be seen.
const marked_miter_limit = 11.0

pub fn pen_for(canvas: HTMLCanvasElement, scale: F64) -> Pen? {
  pen = try canvas.get_context("2d")
  pen.scale(scale, scale)
  pen.miter_limit = marked_miter_limit
  pen
}

pub fn was_wiped(canvas: HTMLCanvasElement) -> Bool {
  canvas.get_context("2d")?.miter_limit != marked_miter_limit
}

// Whether the browser has taken a canvas away, and has still to give it back.
pub fn is_lost(canvas: HTMLCanvasElement) -> Bool {
  canvas.get_context("2d") is some(pen) and pen.supports("isContextLost") and pen.is_context_lost()
}

pub fn fill_circle(pen: Pen, x: F64, y: F64, radius: F64) {
  pen.begin_path()
  pen.arc(x, y, radius, 0, tau)
  pen.fill()
}

// A round light that fades to nothing at its edge.
pub fn glow(pen: Pen, x: F64, y: F64, radius: F64, color: Str, opacity: F64) {
  light = pen.create_radial_gradient(x, y, 0, x, y, radius)
  light.add_color_stop(0, paint(color, opacity))
  light.add_color_stop(0.45, paint(color, opacity * 0.4))
  light.add_color_stop(1, paint(color, 0.0))
  pen.fill_style = light
  fill_circle(pen, x, y, radius)
}

// A gradient through evenly spaced colors, from one height down to another.
pub fn fade(pen: Pen, top: F64, bottom: F64, colors: [Str]) -> CanvasGradient {
  gradient = pen.create_linear_gradient(0, top, 0, bottom)
  for index, color in colors {
    gradient.add_color_stop(F64(index) / F64(colors.size - 1), color)
  }

  gradient
}
