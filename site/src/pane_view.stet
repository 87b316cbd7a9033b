// The canvas that shows the window.
import browser
import ./aiming
import ./clock
import ./feed
import ./game
import ./keys
import ./picture/pen { is_lost }
import ./picture/scene { Painter, Scene }

// More pixels than this cost time, and can't be seen.
const most_pixels_across = 1600

// While the browser's graphics are away, the glass shows no aim, so a press on it mustn't flick.
var is_blank = false

pub view Glass() {
  <div class="frame">
    <canvas
      id="glass"
      role="application"
      aria-label="A misted window. Aim with the arrow keys, and flick with Enter."
      tabindex="0"
      autofocus
      class.aiming={aiming.preview is not none}
      on.mount={await animate(element)}
      on.keydown={keys.press(event)}
      on.pointermove={aiming.follow(event)}
      on.pointerdown={aiming.press(event)}
      on.pointerup={if @is_blank { aiming.lose(event) } else { aiming.release(event) }}
      on.pointerleave={aiming.lose(event)}
      on.pointercancel={aiming.lose(event)}
      on.touchmove={if aiming.is_dragging { event.prevent_default() }}
    ></canvas>
  </div>
}

fn animate(canvas: HTMLCanvasElement) {
  var last_frame = await Window.next_frame()
  loop {
    @is_blank = is_lost(canvas)
    if @is_blank {
      last_frame = await Window.next_frame()
      continue
    }

    size = pixels_across(canvas)
    var painter = Painter.fitting(canvas, size) else return
    var elapsed = 0.0
    loop {
      paint_frame(edit painter, elapsed)
      now = await Window.next_frame()
      (elapsed, last_frame) = ((now - last_frame) / 1000.0, now)
      if pixels_across(canvas) != size or not painter.is_intact() { break }
    }
  }
}

fn paint_frame(edit painter: Painter, elapsed: F64) {
  feed.age_by(elapsed)
  scene = Scene {
    derby: game.current.derby,
    preview: aiming.preview,
    blocked_aim: aiming.blocked_aim,
    effects: feed.recent,
    tick_fraction: clock.tick_fraction,
    is_calm: Window.matches_media("(prefers-reduced-motion: reduce)"),
  }

  painter.paint(scene, elapsed)
}

fn pixels_across(canvas: HTMLCanvasElement) -> Int {
  (F64(canvas.client_width) * window.device_pixel_ratio).to_int_clamped(100, most_pixels_across)
}
