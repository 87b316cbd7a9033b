// The canvas that shows the window.
import browser
import ./aiming
import ./game
import ./picture/scene { Painter, Scene }

// More pixels than this cost time, and can't be seen.
const most_pixels_across = 1600

pub view Glass() {
  <div class="frame">
    <canvas
      role="img"
      aria-label="A misted window"
      class.aiming={aiming.preview is not none}
      on.mount={await animate(element)}
      on.pointermove={aiming.follow(event)}
      on.pointerdown={aiming.press(event)}
      on.pointerup={aiming.release(event)}
      on.pointerleave={aiming.lose(event)}
      on.pointercancel={aiming.lose(event)}
    ></canvas>
  </div>
}

fn animate(canvas: HTMLCanvasElement) {
  loop {
    size = pixels_across(canvas)
    var painter = Painter.fitting(canvas, size) else return
    while pixels_across(canvas) == size {
      painter.paint(Scene {
        derby: game.derby,
        tick_fraction: game.tick_fraction,
        preview: aiming.preview,
      })

      _ = await Window.next_frame()
    }
  }
}

fn pixels_across(canvas: HTMLCanvasElement) -> Int {
  (F64(canvas.client_width) * window.device_pixel_ratio).to_int_clamped(100, most_pixels_across)
}
