// The sill and its cups.
import browser
import ../rules/sill { Cup }
import ./pen { Pen, fade, glass_height, glow, height, paint, pixels, typeface, width }

const rim = glass_height + 26.0
const base = height - 24.0

pub fn paint_sill(pen: Pen) {
  pen.fill_style = fade(pen, glass_height, height, ["#171426", "#33263a", "#4a3442"])
  pen.fill_rect(0, glass_height, width, height - glass_height)
  pen.fill_style = fade(pen, height - 12.0, height, ["#6b4c58", "#2a1d2a", "#1a121c"])
  pen.fill_rect(0, height - 12.0, width, 12)
  pen.fill_style = "#0b0b18"
  pen.fill_rect(0, glass_height, width, 8)
}

pub fn paint_cup(pen: Pen, cup: Cup) {
  (left, right) = (pixels(cup.left), pixels(cup.right()))
  shine = 0.1 + 0.13 * F64(cup.vessel.worth)
  mark_glass(pen, left, right, shine)
  outline(pen, left, right)
  pen.fill_style = fade(pen, rim, base, ["rgb(200 210 255 / 0.05)", "rgb(200 210 255 / 0.18)"])
  pen.fill()
  pen.line_width = 2
  pen.stroke_style = paint("226 232 255", shine + 0.3)
  pen.stroke()

  pen.font = "700 {18 + 3 * cup.vessel.worth}px {typeface}"
  pen.text_align = :center
  pen.text_baseline = :middle
  pen.fill_style = "#f4f1ff"
  pen.fill_text("×{cup.vessel.worth}", (left + right) / 2.0, (rim + base) / 2.0)
}

// Lights the foot of the glass above a cup, to show exactly where a drop has to come down.
fn mark_glass(pen: Pen, left: F64, right: F64, shine: F64) {
  top = glass_height - 46.0
  pen.fill_style =
    fade(pen, top, glass_height, ["rgb(255 244 230 / 0)", paint("255 244 230", shine)])
  pen.fill_rect(left, top, right - left, glass_height - top)
  pen.fill_style = paint("255 244 230", shine + 0.45)
  pen.fill_rect(left, glass_height, right - left, 4)
}

fn outline(pen: Pen, left: F64, right: F64) {
  pen.begin_path()
  pen.move_to(left, rim)
  pen.arc_to(left + 5.0, base, right, base, 18)
  pen.arc_to(right - 5.0, base, right, rim, 18)
  pen.line_to(right, rim)
}
