// The brief flourishes that mark an event. Each is drawn from its age alone.
import browser
import math { tau }
import ../news { News }
import ../rules/drop { Drop }
import ./marks { write }
import ./pen { Pen, dye_of, fill_circle, glass_height, paint, pixels, width }

// No effect lasts longer than this many seconds.
pub const longest = 2.0

// `age` is in seconds.
pub data Effect { event: News, age: F64 = 0.0 }

pub fn paint_effect(pen: Pen, effect: Effect, type_size: F64) {
  age = effect.age
  match effect.event {
    :flicked(_, _, drop) => splash(pen, drop, age / 0.6)
    :swallowed(bead, merged) => draw_in(pen, bead, merged, age / 0.18)
    :captured(loser, merged) => {
      draw_in(pen, loser, merged, age / 0.25)
      splash(pen, merged, age / 0.8)
      shout(pen, "Taken!", merged, age / 1.5, type_size * 1.5)
    }
    :tied(merged) => {
      splash(pen, merged, age / 0.8)
      shout(pen, "A tie!", merged, age / 1.5, type_size * 1.5)
    }
    :arrived(drop, worth) => {
      fall(pen, drop, age / 0.3)
      if drop.owner is none { return }
      splash(pen, drop, age / 0.7)
      words = if worth == 0 { "Missed" } else { "+{drop.water * worth}" }
      shout(pen, words, drop, age / longest, type_size * (1.4 + 0.35 * F64(worth)))
    }
    :won_race(_) => {}
  }
}

// In each of these, `progress` goes from 0 to 1, after which there's nothing to draw.
fn splash(pen: Pen, drop: Drop, progress: F64) {
  if progress >= 1.0 { return }
  (x, y) = (pixels(drop.at.x), pixels(drop.at.y))
  reach = pixels(drop.radius()) + 38.0 * eased_out(progress)
  color = paint(dye_of(drop.owner).bright, 0.85 * (1.0 - progress))
  pen.stroke_style = color
  pen.line_width = 2.5 * (1.0 - progress)
  pen.begin_path()
  pen.arc(x, y, reach * 0.8, 0, tau)
  pen.stroke()
  pen.fill_style = color
  for spoke in 0..9 {
    (angle, distance) = (F64(spoke) * tau / 9.0 + x, reach * (1.0 + F64(spoke % 3) * 0.14))
    fill_circle(pen, x + distance * angle.cos(), y + distance * angle.sin(), 2.8 * (1.0 - progress))
  }
}

// A bead shrinks as it's pulled into the drop that swallowed it.
fn draw_in(pen: Pen, bead: Drop, merged: Drop, progress: F64) {
  if progress >= 1.0 { return }
  x = pixels(bead.at.x) + pixels(merged.at.x - bead.at.x) * progress
  y = pixels(bead.at.y) + pixels(merged.at.y - bead.at.y) * progress
  pen.fill_style = paint(dye_of(merged.owner).bright, 0.75 * (1.0 - progress))
  fill_circle(pen, x, y, pixels(bead.radius()) * (1.15 - progress * 0.6))
}

// A drop stretches as it falls off the foot of the glass.
fn fall(pen: Pen, drop: Drop, progress: F64) {
  if progress >= 1.0 { return }
  (radius, y) = (pixels(drop.radius()), glass_height + 70.0 * progress * progress)
  pen.fill_style = paint(dye_of(drop.owner).body, 0.9 * (1.0 - progress * progress))
  pen.begin_path()
  pen.ellipse(pixels(drop.at.x), y, radius * (1.0 - 0.55 * progress), radius, 0, 0, tau)
  pen.fill()
}

fn shout(pen: Pen, words: Str, drop: Drop, progress: F64, size: F64) {
  if progress >= 1.0 { return }
  x = pixels(drop.at.x).clamp(size * 2.2, width - size * 2.2)
  y = max(pixels(drop.at.y) - 30.0 - 50.0 * eased_out(progress), size)
  pen.global_alpha = min(4.0 * (1.0 - progress), 1.0)
  pen.text_align = :center
  write(pen, words, x, y, size, drop.owner)
  pen.global_alpha = 1
}

fn eased_out(progress: F64) -> F64 { 1.0 - (1.0 - progress) * (1.0 - progress) * (1.0 - progress) }
