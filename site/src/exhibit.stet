// A knot's picture and its label.
import browser
import ./bench
import ./motion/specimens
import ./paint/portrait
import ./paint/strand { Look }
import ./rules/cord { Cord }
import ./rules/knots { Knot }

pub view Specimen(knot: Knot, is_ruled_out: Bool = false) {
  <button
    class="exhibit plain"
    class.dimmed={is_ruled_out}
    aria-label={
      if is_ruled_out { "Examine {knot.title}, ruled out" } else { "Examine {knot.title}" }
    }
    on.click={bench.borrow(knot.title, specimens.tie(knot))}
  >
    <canvas
      width="440"
      height="240"
      aria-hidden="true"
      on.mount={await paint_specimen(element, knot)}
    ></canvas>
    <span class="name">"{knot.title} " <small>{knot.symbol}</small></span>
    if is_ruled_out { <span class="stamp">"Ruled out"</span> }
  </button>
}

pub view Trophy(cord: Cord, times: Int, label: Str, description: Str) {
  <button
    class="exhibit plain"
    aria-label="Examine your {description}"
    on.click={bench.borrow("your cable", cord)}
  >
    <canvas
      key={cord.beads}
      width="440"
      height="240"
      aria-hidden="true"
      on.mount={paint(element, cord, strand.earphone)}
    ></canvas>
    <span class="tag">
      {label} if times > 1 { " ×{times}" }
    </span>
  </button>
}

// Tying all the specimens at once would hold up the first screen, so they take turns.
fn paint_specimen(canvas: HTMLCanvasElement, knot: Knot) {
  await sleep(20ms * (Int(knot) + 1))
  paint(canvas, specimens.tie(knot), strand.manila)
}

fn paint(canvas: HTMLCanvasElement, cord: Cord, look: Look) {
  pen = canvas.get_context("2d") else return
  portrait.paint(pen, cord, look, F64(canvas.width), F64(canvas.height))
}
