import widgets/dialog
import ./board { Board }
import ./logbook { Logbook }
import ./stage { Stage }

view Page() {
  <main class="dark">
    <header class="masthead">
      <h1>"Pocket Knots"</h1>
      <p>"Shake an earphone cable, pull its ends apart, and see what it seems to have tied."</p>
    </header>
    <div class="bench">
      <Stage/>
      <Logbook/>
    </div>
    <Board/>
    <dialog.ConfirmDialog/>
  </main>
}
