// Shows how the determinant and the Jones polynomial come from the crossing list.
import big { Integer }
import ./bench
import ./paint/arcs
import ./rules/chart { most_crossings_checked }
import ./rules/diagram

pub view Working(determinant: Integer) {
  live rows = diagram.full_matrix(bench.passes)

  <section id="working">
    if @rows.size < 2 {
      <p>"With fewer than two crossings there’s nothing to work out, and the determinant is 1."</p>
    } else {
      <p>
        "Going under cuts the cord into arcs. Each crossing gets a row: 2 for the arc on top, and −1 for each that ends beneath it."
      </p>
      <Matrix rows={@rows}/>
      <p>
        "Strike out one row and one column. What’s left has determinant "
        <b>"{determinant}"</b>
        ", ignoring its sign."
      </p>
    }
    <p id="ends">
      "Both ends of the cord are arc A. A knot is worked out as if its ends were joined round the outside, and the cord goes under nothing on the way, so they make one arc."
    </p>
    <h3>"The second check"</h3>
    if not bench.hands.is_empty() { <Hands/> }
    if bench.jones is some(jones) {
      <p>
        "Picture cutting each crossing and rejoining it, in either of two ways, until only loops are left. Each set of choices gets a score, from the hands and the number of loops. The scores add up to the Jones polynomial:"
      </p>
      <p id="polynomial">{jones.text()}</p>
      <p>
        "The t stands for nothing: what counts is the pattern, which no wiggling changes. A mirror image only flips the sign of each power. A name is ruled out if neither that knot nor its mirror image has this pattern."
      </p>
    } else {
      <p id="unchecked">
        "The cord is too tangled for the second check, the Jones polynomial. It had more than {most_crossings_checked} crossings as it came taut."
      </p>
    }
  </section>
}

view Hands() {
  <p>
    "Each crossing also has a hand. Follow both strands toward the earbud: it’s + if the lower passes from the upper’s right to its left, and − if it goes the other way."
  </p>
  <ol class="hands" aria-label="Each crossing’s hand" on.pointerleave={bench.pick(none)}>
    for i, hand in bench.hands key i {
      <li on.pointerenter={bench.pick(i + 1)}><span>"{i + 1}"</span> " {hand.symbol}"</li>
    }
  </ol>
}

view Matrix(rows: List<List<Int>>) {
  <div class="scroller" on.pointerleave={bench.pick(none)}>
    <table aria-label="A row for each crossing, and a column for each arc">
      <thead>
        <tr>
          <td></td>
          for arc in 0..rows.size {
            <th scope="col">
              <span style.background-color="hsl({arcs.hue(arc)} 80% 72%)">{arcs.letter(arc)}</span>
            </th>
          }
        </tr>
      </thead>
      <tbody>
        for i, row in rows key i {
          <tr on.pointerenter={bench.pick(i + 1)}>
            <th scope="row"><span>"{i + 1}"</span></th>
            for arc, number in row key arc {
              <td class.struck={arc == 0 or i == rows.size - 1}>{"{number}".replace("-", "−")}</td>
            }
          </tr>
        }
      </tbody>
    </table>
  </div>
}
