// The buttons under the canvas.
import icons { Icon }
import widgets/dialog
import ./bench
import ./motion/threader { Route }

pub view Controls() {
  <div class="controls" id="controls" tabindex="-1">
    match bench.phase {
      :pocketed | :shaking | :gliding => {
        <PocketButtons/>
        <RouteChoice/>
        <button disabled={not bench.can_undo} on.click={bench.undo()}>
          <Icon name={icons.undo_2}/>"Undo"
        </button>
      }
      :drawing => <p>"Pulling…"</p>
      :taut => <TautButtons/>
    }
    <button
      class={if bench.phase == :taut { "primary end" } else { "ghost end" }}
      on.click={if is_single(event) { await leave_cord() }}
    >
      <Icon name={icons.rotate_ccw}/>
      if bench.borrowed is none { "Fresh cord" } else { "Back to my cord" }
    </button>
  </div>
}

// Some buttons change their meaning when they're pressed, so a double click counts only once.
fn is_single(event: PointerEvent) -> Bool { event.click_count < 2 }

fn leave_cord() {
  if bench.borrowed is not none {
    bench.put_back()
  } else if not bench.has_unhung_tangle() or await may_discard() {
    bench.start_over()
  }
}

fn may_discard() -> Bool {
  await dialog.confirm(
    "Throw this tangle away?",
    detail: "It only hangs on the board once its ends have been pulled apart.",
    accept: "Throw it away",
    is_destructive: true,
  )
}

fn toggle_shaking() {
  if bench.phase == :shaking { bench.stop_shaking() } else { bench.shake() }
}

view TautButtons() {
  <button on.click={bench.wiggle()}><Icon name={icons.audio_waveform}/>"Wiggle it"</button>
  <button on.click={bench.yank()}><Icon name={icons.zap}/>"Yank it"</button>
}

view PocketButtons() {
  live is_shaking = bench.phase == :shaking
  live is_gliding = bench.phase == :gliding
  live is_ready = not @is_shaking and not bench.is_fresh

  <button
    class="shake"
    class.primary={not @is_ready}
    disabled={@is_gliding}
    on.click={if is_single(event) { toggle_shaking() }}
  >
    <Icon name={icons.vibrate}/>
    if @is_shaking { "Stop shaking" } else { "Shake the pocket" }
  </button>
  <button class.primary={@is_ready} disabled={@is_gliding} on.click={bench.draw_apart()}>
    <Icon name={icons.move_horizontal}/>"Pull the ends apart"
  </button>
}

view RouteChoice() {
  <div class="routes" role="group" aria-label="How a threaded end passes each strand">
    "Thread"
    <div class="segmented">
      for route in Route.all {
        <button aria-pressed={bench.route == route} on.click={bench.choose_route(route)}>
          {route.label}
        </button>
      }
    </div>
  </div>
}
