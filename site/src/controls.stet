// The buttons under the canvas.
import icons { Icon }
import ./bench

pub view Controls() {
  <div class="controls" tabindex="-1">
    if bench.phase is :pocketed | :shaking { <PocketButtons/> }
    <button class="ghost end" on.click={bench.start_over()}>
      <Icon name={icons.rotate_ccw}/>"Fresh cord"
    </button>
  </div>
}

view PocketButtons() {
  live is_shaking = bench.phase == :shaking

  <button
    class="primary shake"
    on.click={if @is_shaking { bench.stop_shaking() } else { bench.shake() }}
  >
    <Icon name={icons.vibrate}/>
    if @is_shaking { "Stop shaking" } else { "Shake the pocket" }
  </button>
  <button on.click={bench.draw_apart()}>
    <Icon name={icons.move_horizontal}/>"Pull the ends apart"
  </button>
}
