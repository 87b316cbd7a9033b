// Paints the glass at every frame, and afresh whenever its size changes or the browser wipes it.
import browser
import ./aiming
import ./clock
import ./feed
import ./game
import ./picture/pen { is_lost }
import ./picture/scene { Painter, Scene }

// More pixels than this cost time, and can't be seen.
const most_pixels_across = 1600

// Whether the browser's graphics are away, so that the glass shows nothing, not even the aim.
pub var is_blank = false

pub fn animate(canvas: HTMLCanvasElement) {
  var last_frame = await Window.next_frame()
  loop {
    if is_lost(canvas) { last_frame = await wait_for_graphics(canvas) }
    size = pixels_across(canvas)
    var painter = Painter.fitting(canvas, size) else return
    var elapsed = 0.0
    loop {
      paint_frame(edit painter, elapsed)
      now = await Window.next_frame()
      (elapsed, last_frame) = ((now - last_frame) / 1000.0, now)
      if pixels_across(canvas) != size or not painter.is_intact() { break }
    }
  }
}

// Returns the time of the first frame at which they're back.
fn wait_for_graphics(canvas: HTMLCanvasElement) -> F64 {
  @is_blank = true
  var now = await Window.next_frame()
  while is_lost(canvas) { now = await Window.next_frame() }
  @is_blank = false
  now
}

fn paint_frame(edit painter: Painter, elapsed: F64) {
  feed.age_by(elapsed)
  scene = Scene {
    derby: game.current.derby,
    preview: aiming.preview,
    blocked_aim: aiming.blocked_aim,
    effects: feed.recent,
    tick_fraction: clock.tick_fraction,
    is_calm: Window.matches_media("(prefers-reduced-motion: reduce)"),
  }

  painter.paint(scene, elapsed)
}

fn pixels_across(canvas: HTMLCanvasElement) -> Int {
  (F64(canvas.client_width) * window.device_pixel_ratio).to_int_clamped(100, most_pixels_across)
}
