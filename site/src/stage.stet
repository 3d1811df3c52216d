// The canvas, and the controls under it.
import browser
import icons { Icon }
import ./bench
import ./paint/picture

pub view Stage() {
  <section class="stage" id="stage" aria-label="The pocket">
    <canvas
      id="cable"
      role="img"
      aria-label="An earphone cable"
      on.mount={await animate(element)}
    ></canvas>
    <Controls/>
  </section>
}

fn animate(canvas: HTMLCanvasElement) {
  var last_frame = await Window.next_frame()
  loop {
    repaint(canvas)
    now = await Window.next_frame()

    // A hidden tab gets no frames, so a long gap counts as a short one.
    bench.advance(min(now - last_frame, 50.0) / 1000.0)
    last_frame = now
  }
}

fn repaint(canvas: HTMLCanvasElement) {
  pen = canvas.get_context("2d") else return
  (width, height) = (F64(canvas.client_width), F64(canvas.client_height))
  sharpness = min(window.device_pixel_ratio, 2.0)
  across = (width * sharpness).to_int_clamped(1, 8192)
  down = (height * sharpness).to_int_clamped(1, 8192)
  if canvas.width != across or canvas.height != down {
    canvas.width = across
    canvas.height = down
  }

  pen.set_transform(sharpness, 0, 0, sharpness, 0, 0)
  pen.clear_rect(0, 0, width, height)
  picture.paint(pen, bench.current, width, height)
}

view Controls() {
  <div class="controls">
    <button
      class="primary"
      on.click={if bench.phase == :shaking { bench.stop_shaking() } else { bench.shake() }}
    >
      <Icon name={icons.vibrate}/>
      if bench.phase == :shaking { "Stop shaking" } else { "Shake the pocket" }
    </button>
    <button class="ghost" on.click={bench.start_over()}>
      <Icon name={icons.rotate_ccw}/>"Fresh cord"
    </button>
  </div>
}
