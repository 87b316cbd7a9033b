// How a drop looks. It's a lens, so it shows the street upside down, with a dark rim above and a
// crescent of light below.
import browser
import math { pi, tau }
import ../rules/drop { Drop, Player }
import ./pen { Dye, Pen, dye_of, fade, glow, new_layer, paint, pixels }

// Clear drops with less water than this are all stamped from one picture.
const smallest_painted = 21

// The stamp is a drop of radius 1, with room around it for its shadow.
const stamp_reach = 1.5

// It's painted at twice this radius. A finer stamp would sparkle when it's shrunk for a speck.
const stamp_radius = 3.5

pub fn bead_stamp(street: HTMLCanvasElement, scale: F64) -> HTMLCanvasElement {
  pen = new_layer(2.0 * stamp_reach, 2.0 * stamp_reach, (stamp_radius * scale).ceil() * 2.0)
  pen.translate(stamp_reach, stamp_reach)
  paint_lens(pen, none, 0.0, street)
  pen.canvas
}

pub data Lenses { street: HTMLCanvasElement, stamp: HTMLCanvasElement }

pub fn paint_drop(pen: Pen, drop: Drop, lenses: Lenses) {
  (x, y, radius) = (pixels(drop.at.x), pixels(drop.at.y), pixels(drop.radius()))
  if drop.owner is none and drop.water < smallest_painted {
    // No two beads sag quite alike.
    (across, down) = (radius * stamp_reach, radius * stamp_reach * (1.0 + F64(drop.id % 5) * 0.04))
    pen.draw_image(lenses.stamp, x - across, y - down, 2.0 * across, 2.0 * down)
    return
  }

  pen.save()
  pen.translate(x, y)
  if drop.owner is not none {
    glow(pen, 0.0, 0.0, radius + 20.0, dye_of(drop.owner).body, 0.5)
  }

  pen.rotate(-F64(drop.lean) / 220.0)
  pen.scale(radius, radius)
  paint_lens(pen, drop.owner, min(F64(drop.speed) / 130.0, 1.0), lenses.street)
  pen.restore()
}

// Paints a drop of radius 1. `haste` is from 0 to 1, and draws its top out into a tail.
fn paint_lens(pen: Pen, owner: Player?, haste: F64, street: HTMLCanvasElement) {
  dye = dye_of(owner)
  glow(pen, 0.05, 0.25, 1.25, "4 6 24", 0.8)
  pen.save()
  outline(pen, haste)
  pen.clip()
  pen.scale(-1, -1)
  pen.draw_image(street, -1.2, -1.1, 2.4, 3.3)
  pen.scale(-1, -1)
  pen.fill_style = paint(dye.body, if owner is none { 0.26 } else { 0.88 })
  pen.fill()
  shade(pen, dye, haste)
  pen.restore()

  pen.fill_style = "rgb(255 255 255 / 0.9)"
  pen.begin_path()
  pen.ellipse(-0.36, -0.44, 0.23, 0.13, -0.7, 0, tau)
  pen.fill()
}

fn shade(pen: Pen, dye: Dye, haste: F64) {
  pen.fill_style = fade(pen, -1.0 - haste, 0.3, [paint(dye.deep, 0.62), paint(dye.deep, 0.0)])
  pen.fill()
  pen.line_width = 0.2
  pen.stroke_style = paint(dye.deep, 0.6)
  pen.stroke()
  glow(pen, 0.12, 0.78, 0.95, dye.bright, 0.95)
}

fn outline(pen: Pen, haste: F64) {
  (top, shoulder) = (-1.04 - 1.1 * haste, 0.54 - 0.36 * haste)
  pen.begin_path()
  pen.arc(0, 0, 1, 0, pi)
  pen.bezier_curve_to(-1, -0.56 - 0.2 * haste, -shoulder, top + 0.7 * haste, -0.12 * haste, top)
  pen.line_to(0.12 * haste, top)
  pen.bezier_curve_to(shoulder, top + 0.7 * haste, 1, -0.56 - 0.2 * haste, 1, 0)
}
