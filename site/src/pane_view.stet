// The canvas that shows the window.
import browser
import ./aiming
import ./keys
import ./painting
import ./presses

pub view Glass() {
  <div class="frame">
    <canvas
      id="glass"
      role="application"
      aria-label="A misted window. Aim with the arrow keys, and flick with Enter."
      tabindex="0"
      autofocus
      class.aiming={aiming.preview is not none}
      on.mount={await painting.animate(element)}
      on.keydown={keys.press(event)}
      on.pointerdown={presses.begin(event)}
      on.pointermove={presses.follow(event)}
      on.pointerup={presses.release(event)}
      on.pointerleave={presses.lose(event)}
      on.pointercancel={presses.lose(event)}
      on.touchmove={if presses.is_dragging() { event.prevent_default() }}
    ></canvas>
  </div>
}
