// The canvas that shows the window.
import browser
import ./game
import ./picture/scene { Painter }

// More pixels than this cost time, and can't be seen.
const most_pixels_across = 1600

pub view Glass() {
  <div class="frame">
    <canvas role="img" aria-label="A misted window" on.mount={await animate(element)}></canvas>
  </div>
}

fn animate(canvas: HTMLCanvasElement) {
  loop {
    size = pixels_across(canvas)
    var painter = Painter.fitting(canvas, size) else return
    while pixels_across(canvas) == size {
      painter.paint(game.derby)
      _ = await Window.next_frame()
    }
  }
}

fn pixels_across(canvas: HTMLCanvasElement) -> Int {
  (F64(canvas.client_width) * window.device_pixel_ratio).to_int_clamped(100, most_pixels_across)
}
