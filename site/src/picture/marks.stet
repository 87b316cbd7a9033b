// What's drawn over the glass to help the players: the starting line, and each drop's weight.
import browser
import math { tau }
import ../rules/derby { elbow_room, starting_line }
import ../rules/drop { Drop, Player }
import ../rules/forecast { Preview }
import ../rules/glass { Spot }
import ./pen { Pen, dye_of, fade, fill_circle, paint, pixels, typeface, width }

pub fn paint_starting_line(pen: Pen, player: Player) {
  (dye, y) = (dye_of(player), pixels(starting_line))
  pen.fill_style = fade(pen, y - 70.0, y, [paint(dye.bright, 0.0), paint(dye.bright, 0.09)])
  pen.fill_rect(0, y - 70.0, width, 70)
  pen.begin_path()
  pen.move_to(5, y)
  pen.line_to(width, y)
  stroke_dots(pen, paint(dye.bright, 0.8), 2.5)
}

// This is for someone who has just opened the page.
pub fn paint_invitation(pen: Pen, player: Player, type_size: F64) {
  pen.text_align = :center
  write(
    pen,
    "Flick a drop up here",
    width / 2.0,
    pixels(starting_line) / 2.0,
    type_size * 1.6,
    player,
  )
}

pub fn paint_elbow_room(pen: Pen, at: Spot, owner: Player) {
  pen.fill_style = "rgb(8 10 34 / 0.25)"
  fill_circle(pen, pixels(at.x), pixels(at.y), pixels(elbow_room))
  stroke_dots(pen, paint(dye_of(owner).bright, 0.6), 2.0)
}

// Marks an aim that can't be flicked at.
pub fn paint_cross(pen: Pen, at: Spot) {
  (x, y) = (pixels(at.x), pixels(at.y))
  pen.begin_path()
  for slant in [-6.0, 6.0] {
    pen.move_to(x - 6.0, y - slant)
    pen.line_to(x + 6.0, y + slant)
  }

  pen.line_width = 3
  pen.stroke_style = paint(dye_of(none).bright, 1.0)
  pen.stroke()
}

fn stroke_dots(pen: Pen, color: Str, thickness: F64) {
  pen.save()
  pen.set_line_dash([0.0, thickness * 3.4])
  pen.line_cap = :round
  pen.line_width = thickness
  pen.stroke_style = color
  pen.stroke()
  pen.restore()
}

// The tag starts with its owner's initial, for anyone who can't tell the colors apart.
pub fn paint_weight(pen: Pen, drop: Drop, type_size: F64) {
  player = drop.owner else return
  (x, reach) = (pixels(drop.at.x), pixels(drop.radius()) + 10.0)
  is_on_left = x > width - 110.0
  pen.text_align = if is_on_left { :right } else { :left }
  text = "{player.name.upper_ascii().first_bytes(1)} {drop.water}"
  write(
    pen,
    text,
    if is_on_left { x - reach } else { x + reach },
    pixels(drop.at.y),
    type_size,
    player,
  )
}

// Writes in a player's color, with a dark edge so that it can be read over anything.
pub fn write(pen: Pen, text: Str, x: F64, y: F64, size: F64, player: Player?) {
  pen.font = "700 {size.to_fixed(1)}px {typeface}"
  pen.text_baseline = :middle
  pen.line_join = :round
  pen.line_width = size / 4.0
  pen.stroke_style = "rgb(10 12 36 / 0.75)"
  pen.stroke_text(text, x, y)
  pen.fill_style = paint(dye_of(player).bright, 1.0)
  pen.fill_text(text, x, y)
}

// The drop that a flick would make, and the first stretch of its run.
pub fn paint_preview(pen: Pen, preview: Preview, type_size: F64) {
  (drop, dye) = (preview.drop, dye_of(preview.drop.owner))
  pen.begin_path()
  for at in preview.path { pen.line_to(pixels(at.x), pixels(at.y)) }
  stroke_dots(pen, paint(dye.bright, 0.9), 3.0)

  pen.fill_style = paint(dye.body, 0.5)
  fill_circle(pen, pixels(drop.at.x), pixels(drop.at.y), pixels(drop.radius()))
  pen.line_width = 1.5
  pen.stroke_style = paint(dye.bright, 1.0)
  pen.stroke()
  paint_gauge(pen, drop, preview.shortfall)

  // This is well clear of the drop, so that a finger doesn't hide it.
  above = pixels(drop.at.y - drop.radius()) - type_size * 1.9
  y = if above > type_size { above } else { pixels(drop.at.y + drop.radius()) + type_size * 1.9 }
  x = pixels(drop.at.x).clamp(type_size * 3.5, width - type_size * 3.5)
  pen.text_align = :center
  fate = if preview.shortfall == 0 { "runs" } else { "clings" }
  write(pen, "{drop.water} · {fate}", x, y, type_size, drop.owner)
}

// A ring around a drop, which closes when it's heavy enough to run.
pub fn paint_gauge(pen: Pen, drop: Drop, shortfall: Int) {
  (x, y, radius) = (pixels(drop.at.x), pixels(drop.at.y), pixels(drop.radius()) + 5.0)
  share = F64(drop.water) / F64(drop.water + shortfall)
  pen.line_width = 2
  for (part, opacity) in [(1.0, 0.2), (share, 0.95)] {
    pen.stroke_style = paint(dye_of(drop.owner).bright, opacity)
    pen.begin_path()
    pen.arc(x, y, radius, -tau / 4.0, tau * (part - 0.25))
    pen.stroke()
  }
}
