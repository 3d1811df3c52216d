// The sailor's display board.
import widgets/dialog
import ./bench
import ./exhibit { Specimen, Trophy }
import ./rules/display { Panel }
import ./saved

pub view Board() {
  live panels = saved.board.panels()
  live found = @panels.count(panel => panel.find is not none)
  live pulls = saved.board.finds.sum(find => find.times)

  <section class="board felt" id="board" aria-label="The knot board" tabindex="-1">
    <header>
      <h2 class="plate">"The Knot Board"</h2>
      <p>
        "Every knot of up to seven crossings, in rope, under its determinant. Your cable hangs beside its possible matches. Choose any to examine it."
      </p>
    </header>
    <div class="panels">
      for panel in @panels { <NumberPanel panel={panel}/> }
      <UnnamedPanel/>
    </div>
    <footer>
      <p id="tally">
        "{@found} of {@panels.size} numbers found in {@pulls.with_noun("pull", "pulls")}"
      </p>
      <button class="ghost" disabled={@pulls == 0} on.click={await ask_to_clear()}>
        "Clear the board"
      </button>
    </footer>
  </section>
}

fn ask_to_clear() {
  question = "Take all your cables off the board?"
  if await dialog.confirm(question, accept: "Take them off", is_destructive: true) { saved.clear() }
}

view NumberPanel(panel: Panel) {
  <div
    class="panel"
    id="number-{panel.number}"
    class.current={bench.determinant?.to_int() == panel.number}
  >
    <h3 class="plate" class.tarnished={panel.find is none}>"{panel.number}"</h3>
    <div class="pegs">
      for knot in panel.matches { <Specimen knot={knot}/> }
      if panel.find is some(find) {
        <Trophy find={find} label="Yours"/>
      } else {
        <p class="vacant">"Not tied yet"</p>
      }
    </div>
  </div>
}

view UnnamedPanel() {
  live finds = saved.board.unnamed()

  <div
    class="panel"
    id="unnamed"
    class.current={@finds.any(it => bench.determinant == it.determinant)}
  >
    <h3 class="plate" class.tarnished={@finds.is_empty()}>"Unnamed"</h3>
    <div class="pegs wrapping">
      for i, find in @finds key i {
        <Trophy find={find} label="Determinant {find.determinant}"/>
      }
      if @finds.is_empty() { <p class="vacant">"For tangles with no match"</p> }
    </div>
  </div>
}
