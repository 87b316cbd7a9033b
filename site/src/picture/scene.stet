// Puts the whole picture together.
import browser
import ../rules/derby { Derby }
import ../rules/trails { Trails }
import ../rules/drop { Drop }
import ../rules/glass { Spot }
import ../rules/forecast { Preview }
import ../rules/motion { shortfall }
import ../rules/pane { Pane }
import ./crockery
import ./marks
import ./pen { Pen, glass_height, height, new_layer, width }
import ./streaks
import ./street
import ./water { Lenses }

// A painter suits one size of canvas. It keeps the layers that are slow to paint.
pub type Painter {
  pen: Pen,
  lenses: Lenses,
  mist: HTMLCanvasElement,
  backdrop: Pen,
  type_size: F64,

  // These are the trails that `backdrop` shows.
  trails: Trails?,
}

// Gives the canvas this many pixels across, which wipes it.
pub fn Painter.fitting(canvas: HTMLCanvasElement, pixels_across: Int) -> Painter? {
  scale = F64(pixels_across) / width
  canvas.width = pixels_across
  canvas.height = (height * scale).floor()
  pen = try canvas.get_context("2d")
  pen.scale(scale, scale)
  view = street.clear_view(scale)
  Painter {
    pen,
    lenses: Lenses { street: view, stamp: water.bead_stamp(view) },
    mist: street.misted_view(view, scale),
    backdrop: new_layer(width, glass_height, scale),
    type_size: max(14.0, 11.0 * width / F64(max(canvas.client_width, 200))),
    trails: none,
  }
}

// All that's needed to paint one frame. `tick_fraction` is how far the race is toward its next
// tick.
pub data Scene { derby: read Derby, tick_fraction: F64, preview: Preview? }

pub fn Painter.paint(edit self, scene: Scene) {
  @paint_glass(scene.derby.pane.trails)
  if scene.derby.phase is :aiming(player) {
    marks.paint_starting_line(@pen, player)
    if scene.derby.opening is some(at) { marks.paint_elbow_room(@pen, at, player.rival()) }
  }

  crockery.paint_sill(@pen)
  for cup in scene.derby.sill.cups { crockery.paint_cup(@pen, cup) }
  @paint_drops(scene.derby.pane, scene.tick_fraction)
  if scene.preview is some(preview) { marks.paint_preview(@pen, preview, @type_size) }
}

fn Painter.paint_glass(edit self, trails: Trails) {
  if @trails != trails {
    streaks.paint_glass(@backdrop, trails, @lenses.street, @mist)
    @trails = trails
  }

  @pen.draw_image(@backdrop.canvas, 0, 0, width, glass_height)
}

fn Painter.paint_drops(self, pane: Pane, tick_fraction: F64) {
  for drop in pane.drops {
    if drop.owner is none { water.paint_drop(@pen, eased(drop, tick_fraction), @lenses) }
  }

  colored =
    pane.drops.filter(drop => drop.owner is not none).map(drop => eased(drop, tick_fraction))
  for drop in colored { water.paint_drop(@pen, drop, @lenses) }
  for drop in colored {
    needed = shortfall(drop, pane.trails)
    if needed > 0 { marks.paint_gauge(@pen, drop, needed) }
    marks.paint_weight(@pen, drop, @type_size)
  }
}

// Frames don't keep time with ticks, so a running drop is drawn part of the way to its next place.
fn eased(drop: Drop, tick_fraction: F64) -> Drop {
  ahead = (F64(drop.speed) * tick_fraction).to_int_clamped(0, drop.speed)
  Drop { ..drop, at: Spot { x: drop.at.x, y: drop.at.y + ahead } }
}
