// The canvas, and the controls under it.
import browser
import ./bench
import ./controls { Controls }
import ./input
import ./paint/picture { Picture }

pub view Stage() {
  <section class="stage" id="stage" aria-label="The pocket">
    <canvas
      id="cable"
      role="application"
      aria-label="An earphone cable. In the pocket, the arrow keys lead its earbud, or with Shift its plug. Once it’s taut, up and down turn it."
      tabindex="0"
      class.held={input.pointer is not none}
      on.pointerdown={input.press(event)}
      on.pointermove={input.drag(event)}
      on.pointerup={input.lift(event)}
      on.pointercancel={input.lift(event)}
      on.keydown={input.hold_key(event)}
      on.keyup={input.lift_key(event)}
      on.blur={input.let_go()}
      on.mount={await animate(element)}
    ></canvas>
    if bench.phase == :taut { <Hint/> }
    if bench.is_too_tight {
      <p class="hint" role="alert">"This tangle is too tight to pull apart."</p>
    }
    <Controls/>
  </section>
}

view Hint() {
  <p class="hint">
    if bench.borrowed is some(title) { <b>"From the board: {title}. "</b> }
    if bench.borrowed is none and bench.passes.is_empty() {
      <b>"It all fell out. "</b>
      "Pockets don’t tie a knot every time, so try a fresh cord."
    } else {
      "Tug the cord, or drag up and down beside it to turn it."
    }
  </p>
}

fn animate(canvas: HTMLCanvasElement) {
  var last_frame = await Window.next_frame()
  var painted: (Picture, F64)? = none
  loop {
    wanted = bench.picture_for(F64(canvas.client_width), F64(canvas.client_height))
    sharpness = min(window.device_pixel_ratio, 2.0)
    if painted != (wanted, sharpness) { repaint(canvas, wanted, sharpness) }
    painted = (wanted, sharpness)
    now = await Window.next_frame()

    // A hidden tab gets no frames, so a long gap counts as a short one.
    bench.advance(min(now - last_frame, 50.0) / 1000.0)
    last_frame = now
  }
}

fn repaint(canvas: HTMLCanvasElement, wanted: Picture, sharpness: F64) {
  pen = canvas.get_context("2d") else return
  (width, height) = (wanted.camera.width, wanted.camera.height)
  across = (width * sharpness).to_int_clamped(1, 8192)
  down = (height * sharpness).to_int_clamped(1, 8192)
  if canvas.width != across or canvas.height != down {
    canvas.width = across
    canvas.height = down
  }

  pen.set_transform(sharpness, 0, 0, sharpness, 0, 0)
  pen.clear_rect(0, 0, width, height)
  wanted.paint(pen)
}
