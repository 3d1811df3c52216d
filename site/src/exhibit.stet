// A knot's picture and its label.
import browser
import ./bench
import ./motion/specimens
import ./paint/portrait
import ./paint/strand { Look }
import ./rules/collection { Find }
import ./rules/cord { Cord }
import ./rules/knots { Knot }

pub view Specimen(knot: Knot) {
  live cord = specimens.tie(knot)

  <button
    class="exhibit plain"
    aria-label="Examine {knot.title}"
    on.click={bench.borrow(knot.title, @cord)}
  >
    <Portrait cord={@cord} look={strand.manila}/>
    <span class="name">"{knot.title} " <small>{knot.symbol}</small></span>
  </button>
}

pub view Trophy(find: Find, label: Str) {
  live saved_cord = Cord.through(find.beads)

  cord = @saved_cord else return

  <button
    class="exhibit plain"
    aria-label="Examine your cable with determinant {find.determinant}"
    on.click={bench.borrow("your cable", cord)}
  >
    <Portrait key="{find.determinant} {find.times}" cord={cord} look={strand.earphone}/>
    <span class="tag">
      {label} if find.times > 1 { " ×{find.times}" }
    </span>
  </button>
}

// This is painted once, so give it a key if its cord can change.
view Portrait(cord: Cord, look: Look) {
  <canvas
    width="440"
    height="240"
    aria-hidden="true"
    on.mount={
      if element.get_context("2d") is some(pen) { portrait.paint(pen, cord, look, 440, 240) }
    }
  ></canvas>
}
