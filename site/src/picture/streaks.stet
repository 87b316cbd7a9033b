// Trails, which are drawn as streaks wiped through the mist.
import browser
import ../rules/drop { Player }
import ../rules/trails { Mark, Trails, height_of, line_count, line_gap, link_reach }
import ./pen { Pen, dye_of, glass_height, paint, pixels, width }

// Paints the whole glass without its drops.
pub fn paint_glass(pen: Pen, trails: Trails, street: HTMLCanvasElement, mist: HTMLCanvasElement) {
  pen.draw_image(mist, 0, 0, width, glass_height)
  pen.line_cap = :round
  pen.global_composite_operation = :destination_out
  trace_marks(pen, trails, _ => true)
  stroke(pen, 15.0, "rgb(0 0 0 / 0.22)")
  stroke(pen, 10.0, "rgb(0 0 0 / 0.55)")
  pen.global_composite_operation = :destination_over
  pen.draw_image(street, 0, 0, width, glass_height)
  pen.global_composite_operation = :source_over

  for tint in [none, some(Player.amber), some(Player.teal)] {
    dye = dye_of(tint)
    trace_marks(pen, trails, mark => mark.tint == tint)
    stroke(pen, 7.0, paint(dye.body, if tint is none { 0.14 } else { 0.24 }))
    stroke(pen, 3.5, paint(dye.body, if tint is none { 0.06 } else { 0.3 }))

    // The light catches the left side of the water.
    pen.save()
    pen.translate(-2.2, 0)
    trace_marks(pen, trails, mark => mark.tint == tint)
    stroke(pen, 1.0, paint(dye.bright, if tint is none { 0.3 } else { 0.55 }))
    pen.restore()
  }
}

fn stroke(pen: Pen, thickness: F64, color: Str) {
  pen.line_width = thickness
  pen.stroke_style = color
  pen.stroke()
}

// Each mark is a curve that bends toward the marks above and below it. Where trails fork or join,
// the neighbor's curve goes another way, so this one has to reach all the way to it.
fn trace_marks(pen: Pen, trails: Trails, includes: fn(Mark) -> Bool) {
  pen.begin_path()
  for line, marks in trails.lines {
    for mark in marks {
      if not includes(mark) { continue }
      (start_x, start_y) = end_toward(trails, line, mark, -1)
      (end_x, end_y) = end_toward(trails, line, mark, 1)
      pen.move_to(start_x, start_y)
      pen.quadratic_curve_to(pixels(mark.x), pixels(height_of(line)), end_x, end_y)
    }
  }
}

fn end_toward(trails: Trails, line: Int, mark: Mark, step: Int) -> (F64, F64) {
  halfway = pixels(height_of(line) + step * line_gap / 2)
  if not (0 <= line + step < line_count) { return (pixels(mark.x), halfway) }
  neighbor = trails.nearest(line + step, mark.x, link_reach) else return (pixels(mark.x), halfway)
  if trails.nearest(line, neighbor, link_reach) == mark.x {
    (pixels(mark.x + neighbor) / 2.0, halfway)
  } else {
    (pixels(neighbor), pixels(height_of(line + step)))
  }
}
