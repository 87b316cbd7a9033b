// Puts the whole picture together.
import browser
import ../rules/derby { Derby }
import ../rules/trails { Trails }
import ./crockery
import ./pen { Pen, glass_height, height, new_layer, width }
import ./streaks
import ./street
import ./water { Lenses }

// A painter suits one size of canvas. It keeps the layers that are slow to paint.
pub type Painter {
  pen: Pen,
  lenses: Lenses,
  mist: HTMLCanvasElement,
  glass: Pen,

  // These are the trails that `glass` shows.
  trails: Trails?,
}

// Gives the canvas this many pixels across, which wipes it.
pub fn Painter.fitting(canvas: HTMLCanvasElement, pixels_across: Int) -> Painter? {
  scale = F64(pixels_across) / width
  canvas.width = pixels_across
  canvas.height = (height * scale).floor()
  pen = try canvas.get_context("2d")
  pen.scale(scale, scale)
  view = street.clear_view(scale)
  Painter {
    pen,
    lenses: Lenses { street: view, stamp: water.bead_stamp(view) },
    mist: street.misted_view(view, scale),
    glass: new_layer(width, glass_height, scale),
    trails: none,
  }
}

pub fn Painter.paint(edit self, derby: Derby) {
  if @trails != derby.pane.trails {
    streaks.paint_glass(@glass, derby.pane.trails, @lenses.street, @mist)
    @trails = derby.pane.trails
  }

  @pen.draw_image(@glass.canvas, 0, 0, width, glass_height)
  crockery.paint_sill(@pen)
  for cup in derby.sill.cups { crockery.paint_cup(@pen, cup) }
  for drop in derby.pane.drops { water.paint_drop(@pen, drop, @lenses) }
}
