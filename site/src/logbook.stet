// The sheet beside the canvas, which says what has been found.
import big { Integer }
import widgets/list_keys
import widgets/tabs
import ./bench
import ./exhibit { Specimen }
import ./rules/knots
import ./working { Working }

pub view Logbook() {
  <aside class="logbook light" aria-label="Logbook">
    <Determinant/>
    if bench.determinant is some(number) {
      <Verdict determinant={number}/>
    } else {
      <Instructions/>
    }
    <CrossingList/>
  </aside>
}

view Determinant() {
  <section class="reading" role="status">
    <div>
      <h2>"Knot determinant"</h2>
      <p>
        match bench.phase {
          :pocketed | :shaking
            | :gliding => "A loose end can still slip out, so pull the ends apart to get a number."
          :drawing => "Drawing the ends apart. Whatever isn’t a knot will fall out."
          :taut => "Worked out exactly from the crossing list. No wiggling will change it."
        }
      </p>
    </div>
    <strong class="plate" id="determinant">
      if bench.determinant is some(number) { "{number}" } else { "?" }
    </strong>
  </section>
}

view Instructions() {
  <section class="instructions">
    <h2>"Tie something"</h2>
    <p><b>"Shake"</b> " with the button, or grab the pocket and waggle it."</p>
    <p>
      <b>"Or thread"</b>
      " either end by dragging it. Weave takes it over and under by turns. On a fresh cord, the dotted line ties a first knot."
    </p>
    <p><b>"Then pull"</b> " the ends apart, and see what stays."</p>
    <p class="wide-only">
      "Keys: "
      <kbd>"W"</kbd> " "
      <kbd>"O"</kbd> " "
      <kbd>"U"</kbd>
      " choose how to thread, and Ctrl+Z or ⌘Z takes back a stroke. Tab to the pocket, and the arrows lead the earbud, or with Shift the plug. They also turn a taut knot, and pick a crossing in the list."
    </p>
  </section>
}

view Verdict(determinant: Integer) {
  <tabs.Tabs
    id="verdict"
    aria-label="About this knot"
    items={[false, true]}
    selected={bench.shows_working}
    on.select={bench.show_working(value)}
  >
    view label(is_working) {
      if is_working { "Show the working" } else { "What might it be?" }
    }
  </tabs.Tabs>
  <tabs.Panel id="verdict" class="verdict">
    if bench.shows_working {
      <Working determinant={determinant}/>
    } else {
      <Matches determinant={determinant}/>
    }
  </tabs.Panel>
}

view Matches(determinant: Integer) {
  live matches = knots.possible_matches(determinant)
  live verdict = knots.verdict_on(determinant, bench.jones)

  <section id="matches">
    <h2>
      match @verdict {
        :all_ruled_out | :beyond_table => "An unnamed tangle"
        :not_checked if @matches.size > 1 => "Possible matches"
        :not_checked | :possible(_) => "Possible match"
      }
    </h2>
    if not @matches.is_empty() {
      <div class="felt">
        for knot in @matches {
          <Specimen knot={knot} is_ruled_out={knots.is_ruled_out(knot, bench.jones)}/>
        }
      </div>
    }
    <p>
      match @verdict {
        :possible(
          :unknot
        ) => "It seems not to be knotted, though a bigger knot could pass both checks."
        :possible(
          _
        ) => "It’s truly knotted, but the name is only a guess: a bigger knot could pass both checks."
        :all_ruled_out => "It’s truly knotted, but the second check rules out every name with determinant {determinant}, so it gets no name here."
        :beyond_table => "It’s truly knotted, but no knot of seven crossings or fewer has determinant {determinant}, so it gets no name here."
        :not_checked => {
          if @matches.has(:unknot) {
            "It seems not to be knotted, though some intricate knots have determinant 1 too."
          } else {
            "It’s truly knotted, but a name is only a guess: different knots can share a number."
          }
          " The cord is too tangled for the second check, so no name is ruled out."
        }
      }
    </p>
    <button
      class="link"
      on.click={Window.scroll_to(
        if @matches.is_empty() { "unnamed" } else { "number-{determinant}" }
      )}
    >
      "See it on the board"
    </button>
  </section>
}

view CrossingList() {
  <section>
    <h2>
      "Crossing list "
      <small id="crossing-count">
        {(bench.passes.size / 2).with_noun("crossing", "crossings")}
      </small>
    </h2>
    if bench.survey_summary is some(summary) { <p id="survey">{summary}</p> }
    if bench.passes.is_empty() {
      <p>"The cord doesn’t cross itself anywhere."</p>
    } else {
      <p>"From the plug to the earbud, the cord goes:"</p>
    }
    <ol
      class="passes"
      aria-label="The crossing list. The left and right arrows pick a crossing."
      tabindex={if bench.passes.is_empty() { -1 } else { 0 }}
      on.keydown={pick_by_key(event)}
      on.blur={bench.pick(none)}
      on.pointerleave={bench.pick(none)}
    >
      for i, pass in bench.passes key i {
        <li
          class.over={pass.is_over}
          class.picked={bench.picked == pass.crossing}
          on.pointerenter={bench.pick(pass.crossing)}
        >
          if pass.is_over { "over " } else { "under " }
          <b>"{pass.crossing}"</b>
        </li>
      }
    </ol>
  </section>
}

fn pick_by_key(event: KeyEvent) {
  if event.alt or event.meta { return }
  move = list_keys.move_for(event.key, :row) else return
  event.prevent_default()
  numbers = List.filled_by(bench.passes.size / 2, i => i + 1)
  current = numbers.find_where(number => bench.picked == number)
  bench.pick(
    list_keys.item_after(move, current, numbers.size, :wrap, _ => true).map(i => numbers[i])
  )
}
