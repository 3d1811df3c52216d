// The sailor's display board.
import widgets/dialog
import ./bench
import ./exhibit { Specimen, Trophy }
import ./rules/display { Panel, Peg }
import ./rules/knots { Knot }
import ./saved

pub view Board() {
  live panels = saved.board.panels()
  live matched = saved.board.knots_matched()
  live pulls = saved.board.cords.sum(hung => hung.times)

  <section class="board felt" id="board" aria-label="The knot board" tabindex="-1">
    <header>
      <h2 class="plate">"The Knot Board"</h2>
      <p>
        "Every knot of up to seven crossings, in rope, under its determinant. Your cable hangs under its possible match. Choose any to examine it."
      </p>
    </header>
    <div class="panels">
      for panel in @panels { <NumberPanel panel={panel}/> }
      <BeyondTablePanel/>
    </div>
    <footer>
      <p id="tally">
        "{@matched} of {Knot.all.size} knots matched in {@pulls.with_noun("pull", "pulls")}"
      </p>
      <button class="ghost" disabled={@pulls == 0} on.click={await ask_to_clear()}>
        "Clear the board"
      </button>
    </footer>
  </section>
}

fn ask_to_clear() {
  question = "Take all your cables off the board?"
  if await dialog.confirm(question, accept: "Take them off", is_destructive: true) { saved.clear() }
}

view NumberPanel(panel: Panel) {
  <div
    class="panel"
    id="number-{panel.number}"
    class.current={bench.determinant?.to_int() == panel.number}
  >
    <h3 class="plate" class.tarnished={panel.pegs.all(peg => peg.hung is none)}>
      "{panel.number}"
    </h3>
    <div class="pegs">
      for peg in panel.pegs { <PegPlace peg={peg} number={panel.number}/> }
    </div>
  </div>
}

view PegPlace(peg: Peg, number: Int) {
  (label, description) = match peg.verdict {
    :possible(knot) => ("Yours", "cable on the {knot.title} peg")
    :not_checked => ("Not checked", "unchecked cable with determinant {number}")
    :all_ruled_out | :beyond_table => ("Unnamed", "unnamed cable with determinant {number}")
  }

  <div class="peg" class.paired={peg.verdict is :possible(_)}>
    if peg.verdict is :possible(knot) { <Specimen knot={knot}/> }
    if peg.hung is some(hung) {
      <Trophy cord={hung.cord} times={peg.times} label={label} description={description}/>
    } else {
      <p class="vacant">"Not tied yet"</p>
    }
  </div>
}

// To a person this is "Unnamed", as is the peg on a number's panel whose names are all ruled out.
view BeyondTablePanel() {
  live cords = saved.board.beyond_table()

  <div
    class="panel"
    id="unnamed"
    class.current={@cords.any(it => bench.determinant == it.determinant)}
  >
    <h3 class="plate" class.tarnished={@cords.is_empty()}>"Unnamed"</h3>
    <div class="pegs">
      for i, hung in @cords key i {
        <Trophy
          cord={hung.cord}
          times={hung.times}
          label="Determinant {hung.determinant}"
          description="cable with determinant {hung.determinant}"
        />
      }
      if @cords.is_empty() { <p class="vacant">"For tangles with no match"</p> }
    </div>
  </div>
}
