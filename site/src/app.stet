import widgets/dialog
import widgets/shortcuts { Command }
import ./bench
import ./board { Board }
import ./logbook { Logbook }
import ./motion/threader { Route }
import ./saved
import ./stage { Stage }

// The board is only ever cleared once someone has said yes to it.
claim before saved.clear() { dialog.confirm returned true }

// Nor is a tangle that hasn't reached the board ever thrown away without a yes.
claim before bench.start_over() {
  dialog.confirm returned true or bench.has_unhung_tangle returned false
}

type Shortcut = route(Route) | undo

// The letters change the route in the middle of a drag, when the pointer can't reach the buttons.
const keys: List<Command<Shortcut>> = [
  Command { id: :route(:weave), label: "Weave", keys: "w" },
  Command { id: :route(:over), label: "Over", keys: "o" },
  Command { id: :route(:under), label: "Under", keys: "u" },
  Command { id: :undo, label: "Undo", keys: "mod+z" },
]

// There's no redo, so keys that are held a little too long take back just one stroke.
fn run(shortcut: Shortcut, event: KeyEvent) {
  match shortcut {
    :route(route) => bench.choose_route(route)
    :undo => if not event.repeat { bench.undo() }
  }
}

view Page() {
  var listener = shortcuts.Listener()

  <main
    class="dark"
    on.keydown={if @listener.press(event, keys) is some(shortcut) { run(shortcut, event) }}
  >
    <header class="masthead">
      <h1>"Pocket Knots"</h1>
      <p>"Shake an earphone cable, pull its ends apart, and see what it seems to have tied."</p>
    </header>
    <div class="bench">
      <Stage/>
      <Logbook/>
    </div>
    <Board/>
    <dialog.ConfirmDialog/>
  </main>
}
