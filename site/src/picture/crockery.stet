// The sill and its cups.
import browser
import ../rules/sill { Cup }
import ../rules/scoring { Delivery }
import ./marks { write }
import ./pen { Pen, dye_of, fade, glass_height, height, paint, pixels, width }

const rim = glass_height + 26.0
const base = height - 24.0
const area_per_unit = 22.0

pub fn paint_sill(pen: Pen) {
  pen.fill_style = fade(pen, glass_height, height, ["#171426", "#33263a", "#4a3442"])
  pen.fill_rect(0, glass_height, width, height - glass_height)
  pen.fill_style = fade(pen, height - 12.0, height, ["#6b4c58", "#2a1d2a", "#1a121c"])
  pen.fill_rect(0, height - 12.0, width, 12)
  pen.fill_style = "#0b0b18"
  pen.fill_rect(0, glass_height, width, 8)
}

// A cup slides to its place, so `left` may not be where it stands in the rules yet.
pub fn paint_cup(pen: Pen, cup: Cup, left: F64, deliveries: [Delivery]) {
  right = left + pixels(cup.vessel.width)
  shine = 0.1 + 0.13 * F64(cup.vessel.worth)
  mark_glass(pen, left, right, shine)
  fill_cup(pen, left, right, deliveries.filter(delivery => cup.catches(delivery.x)))
  outline(pen, left, right)
  pen.fill_style = fade(pen, rim, base, ["rgb(200 210 255 / 0.05)", "rgb(200 210 255 / 0.18)"])
  pen.fill()
  pen.line_width = 2
  pen.stroke_style = paint("226 232 255", shine + 0.3)
  pen.stroke()

  pen.text_align = :center
  write(pen, "×{cup.vessel.worth}", (left + right) / 2.0, rim + 22.0, 22.0, none)
}

// Each drop that a cup has caught is a layer of its own color.
fn fill_cup(pen: Pen, left: F64, right: F64, caught: [Delivery]) {
  pen.save()
  outline(pen, left, right)
  pen.clip()
  var level = base
  for delivery in caught {
    (dye, depth) = (dye_of(delivery.player), F64(delivery.water) * area_per_unit / (right - left))
    level -= depth
    pen.fill_style = paint(dye.body, 0.9)
    pen.fill_rect(left, level, right - left, depth)
    pen.fill_style = paint(dye.bright, 0.9)
    pen.fill_rect(left, level, right - left, 1.5)
  }

  pen.restore()
}

// Lights the foot of the glass above a cup, to show exactly where a drop has to come down.
fn mark_glass(pen: Pen, left: F64, right: F64, shine: F64) {
  top = glass_height - 46.0
  pen.fill_style =
    fade(pen, top, glass_height, ["rgb(255 244 230 / 0)", paint("255 244 230", shine)])
  pen.fill_rect(left, top, right - left, glass_height - top)
  pen.fill_style = paint("255 244 230", shine + 0.45)
  pen.fill_rect(left, glass_height, right - left, 4)
}

fn outline(pen: Pen, left: F64, right: F64) {
  pen.begin_path()
  pen.move_to(left, rim)
  pen.arc_to(left + 5.0, base, right, base, 18)
  pen.arc_to(right - 5.0, base, right, rim, 18)
  pen.line_to(right, rim)
}
