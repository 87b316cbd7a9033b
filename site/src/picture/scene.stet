// Puts the whole picture together.
import browser
import ../rules/derby { Derby, leader_of }
import ../rules/drop { Drop }
import ../rules/forecast { Preview }
import ../rules/glass { Spot }
import ../rules/motion { shortfall }
import ../rules/pane { Pane }
import ../rules/trails { Trails }
import ../rules/weather { shower_ticks }
import ./crockery
import ./effects { Effect }
import ./marks
import ./pen { Pen, glass_height, height, new_layer, pen_for, pixels, was_wiped, width }
import ./streaks
import ./street
import ./water { Lenses }

const cup_briskness = 7.0

// A painter suits one size of canvas. It keeps the layers that are slow to paint.
pub type Painter {
  pen: Pen,
  lenses: Lenses,
  mist: HTMLCanvasElement,
  backdrop: Pen,
  type_size: F64,
  seconds: F64 = 0.0,
  cup_lefts: List<F64> = [],

  // These are the trails that `backdrop` shows.
  trails: Trails?,
}

// Gives the canvas this many pixels across, which wipes it.
pub fn Painter.fitting(canvas: HTMLCanvasElement, pixels_across: Int) -> Painter? {
  scale = F64(pixels_across) / width
  canvas.width = pixels_across
  canvas.height = (height * scale).floor()
  pen = try pen_for(canvas, scale)
  view = street.clear_view(scale)
  Painter {
    pen,
    lenses: Lenses { street: view, stamp: water.bead_stamp(view, scale) },
    mist: street.misted_view(view, scale),
    backdrop: new_layer(width, glass_height, scale),
    type_size: max(14.0, 11.0 * width / F64(max(canvas.client_width, 200))),
    trails: none,
  }
}

// Once it isn't, the picture needs a new painter.
pub fn Painter.is_intact(self) -> Bool {
  not [@pen.canvas, @lenses.street, @lenses.stamp, @mist, @backdrop.canvas].any(was_wiped)
}

// All that's needed to paint one frame.
pub data Scene {
  derby: read Derby,
  preview: Preview?,
  blocked_aim: Spot?,
  effects: [Effect],

  // How far the race is toward its next tick, from 0 to 1.
  tick_fraction: F64,

  // Whether to leave out the motion that's only decoration.
  is_calm: Bool,
}

// Paints the frame that comes `elapsed` seconds after the last one.
pub fn Painter.paint(edit self, scene: Scene, elapsed: F64) {
  derby = scene.derby
  @seconds += elapsed
  @paint_glass(derby.pane.trails)
  if not scene.is_calm { @paint_outdoors(derby) }
  if derby.phase is :aiming(player) {
    marks.paint_starting_line(@pen, player)
    if derby.opening is some(at) { marks.paint_elbow_room(@pen, at, player.rival()) }
  }

  @paint_sill(derby, if scene.is_calm { 1.0 } else { min(elapsed * cup_briskness, 1.0) })
  @paint_drops(derby.pane, scene.tick_fraction)
  for effect in scene.effects { effects.paint_effect(@pen, effect, @type_size) }
  if scene.preview is some(preview) {
    marks.paint_preview(@pen, preview, @type_size)
  } else if scene.blocked_aim is some(at) {
    marks.paint_cross(@pen, at)
  } else if derby.is_fresh() {
    marks.paint_invitation(@pen, leader_of(1), @type_size)
  }
}

fn Painter.paint_outdoors(self, derby: Derby) {
  street.paint_traffic(@pen, @seconds)
  if derby.phase == :racing and derby.ticks < shower_ticks {
    // The shower takes half a second to come on, and as long to pass.
    street.paint_shower(
      @pen,
      @seconds,
      F64(min(min(derby.ticks, shower_ticks - derby.ticks), 30)) / 30.0,
    )
  }
}

// Each cup is first moved by `slide`, which is the share of the way that it has left to go.
fn Painter.paint_sill(edit self, derby: Derby, slide: F64) {
  crockery.paint_sill(@pen)
  deliveries = derby.scorecard.deliveries.filter(delivery => delivery.heat == derby.heat)
  for index, cup in derby.sill.cups {
    if index == @cup_lefts.size { @cup_lefts.push(pixels(cup.left)) }
    @cup_lefts[index] += (pixels(cup.left) - @cup_lefts[index]) * slide
    crockery.paint_cup(@pen, cup, @cup_lefts[index], deliveries)
  }
}

fn Painter.paint_glass(edit self, trails: Trails) {
  if @trails != trails {
    streaks.paint_glass(@backdrop, trails, @lenses.street, @mist)
    @trails = trails
  }

  @pen.draw_image(@backdrop.canvas, 0, 0, width, glass_height)
}

fn Painter.paint_drops(self, pane: Pane, tick_fraction: F64) {
  for drop in pane.drops {
    if drop.owner is none { water.paint_drop(@pen, eased(drop, tick_fraction), @lenses) }
  }

  colored =
    pane.drops.filter(drop => drop.owner is not none).map(drop => eased(drop, tick_fraction))
  for drop in colored { water.paint_drop(@pen, drop, @lenses) }
  for drop in colored {
    needed = shortfall(drop, pane.trails)
    if needed > 0 { marks.paint_gauge(@pen, drop, needed) }
    marks.paint_weight(@pen, drop, @type_size)
  }
}

// Frames don't keep time with ticks, so a running drop is drawn part of the way to its next place.
fn eased(drop: Drop, tick_fraction: F64) -> Drop {
  ahead = (F64(drop.speed) * tick_fraction).to_int_clamped(0, drop.speed)
  Drop { ..drop, at: Spot { x: drop.at.x, y: drop.at.y + ahead } }
}
