import widgets/dialog
import widgets/shortcuts { Command }
import ./bench
import ./board { Board }
import ./logbook { Logbook }
import ./motion/threader { Route }
import ./saved
import ./stage { Stage }

// The board is only ever cleared once someone has said yes to it.
claim before saved.clear() { dialog.confirm returned true }

// Nor is a tangle that hasn't reached the board ever thrown away without a yes.
claim before bench.start_over() {
  dialog.confirm returned true or bench.has_unhung_tangle returned false
}

// These keys change the route in the middle of a drag, when the pointer can't reach the buttons.
const route_keys: List<Command<Route>> = [
  Command { id: Route.weave, label: "Weave", keys: "w" },
  Command { id: Route.over, label: "Over", keys: "o" },
  Command { id: Route.under, label: "Under", keys: "u" },
]

view Page() {
  var listener = shortcuts.Listener()

  <main
    class="dark"
    on.keydown={if @listener.press(event, route_keys) is some(route) { bench.choose_route(route) }}
  >
    <header class="masthead">
      <h1>"Pocket Knots"</h1>
      <p>"Shake an earphone cable, pull its ends apart, and see what it seems to have tied."</p>
    </header>
    <div class="bench">
      <Stage/>
      <Logbook/>
    </div>
    <Board/>
    <dialog.ConfirmDialog/>
  </main>
}
