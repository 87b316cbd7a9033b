// What's drawn over the glass to help the players: the starting line, and each drop's weight.
import browser
import ../rules/derby { starting_line }
import ../rules/drop { Drop, Player }
import ./pen { Pen, dye_of, fade, paint, pixels, typeface, width }

pub fn paint_starting_line(pen: Pen, player: Player) {
  (dye, y) = (dye_of(player), pixels(starting_line))
  pen.fill_style = fade(pen, y - 70.0, y, [paint(dye.body, 0.0), paint(dye.body, 0.13)])
  pen.fill_rect(0, y - 70.0, width, 70)
  pen.begin_path()
  pen.move_to(5, y)
  pen.line_to(width, y)
  stroke_dots(pen, paint(dye.bright, 0.8), 2.5)
}

fn stroke_dots(pen: Pen, color: Str, thickness: F64) {
  pen.save()
  pen.set_line_dash([0.0, thickness * 3.4])
  pen.line_cap = :round
  pen.line_width = thickness
  pen.stroke_style = color
  pen.stroke()
  pen.restore()
}

// The tag starts with its owner's initial, for anyone who can't tell the colors apart.
pub fn paint_weight(pen: Pen, drop: Drop, type_size: F64) {
  player = drop.owner else return
  (x, reach) = (pixels(drop.at.x), pixels(drop.radius()) + 6.0)
  is_on_left = x > width - 110.0
  pen.text_align = if is_on_left { :right } else { :left }
  text = "{player.name.upper_ascii().first_bytes(1)} {drop.water}"
  write(
    pen,
    text,
    if is_on_left { x - reach } else { x + reach },
    pixels(drop.at.y),
    type_size,
    player,
  )
}

// Writes in a player's color, with a dark edge so that it can be read over anything.
pub fn write(pen: Pen, text: Str, x: F64, y: F64, size: F64, player: Player?) {
  pen.font = "700 {size.to_fixed(1)}px {typeface}"
  pen.text_baseline = :middle
  pen.line_join = :round
  pen.line_width = size / 4.0
  pen.stroke_style = "rgb(10 12 36 / 0.75)"
  pen.stroke_text(text, x, y)
  pen.fill_style = paint(dye_of(player).bright, 1.0)
  pen.fill_text(text, x, y)
}
