// Leading an end, as that's done through a scene.
import ./scene { End, Scene }
import ./scripted { lead_earbud, pull_taut, run }

test "an end passes each strand on the side that was chosen" {
  (route, sides) = each((Route.over, "ooo"), (Route.under, "uuu"), (Route.weave, "ouo"))
  var scene = Scene(1)
  lead_earbud(edit scene, route, [vec3(-20, -20, 0), vec3(215, -150, 0)])
  passes = crossings.record(scene.cable.cord).map(it => if it.pass.is_over { "o" } else { "u" })
  expect passes[3..].join("") == sides
}

test "an end that only ever goes over ties no knot" {
  var scene = Scene(1)
  lead_earbud(edit scene, :over, [vec3(215, -150, 0), vec3(100, 180, 0), vec3(-200, 0, 0)])
  expect pull_taut(edit scene) == "1"
}

test "weaving straight out of a coil makes only curls, which pull out" {
  var scene = Scene(1)
  lead_earbud(edit scene, :weave, [vec3(-20, -20, 0), vec3(215, -150, 0)])
  expect pull_taut(edit scene) == "1"
}

test "the first lesson ties an overhand" {
  var scene = Scene(1)
  lead_earbud(edit scene, :weave, pocket.first_lesson)
  expect pull_taut(edit scene) == "3"
}

// These are in tenths of a unit, from an end's center to a press, and from there to the pointer.
type Aim = Int where -260 <= it <= 260
type Slip = Int where -40 <= it <= 40
type Slips = List<(Slip, Slip)> where it.size <= 4

fn after_press(end: End, aim: (Aim, Aim), slips: [(Slip, Slip)]) -> Scene {
  var scene = Scene(1)
  center = space.flat(scene.cable.place(if end == :plug { 0 } else { scene.cable.last() }))
  pressed = center + vec3(F64(aim.0), F64(aim.1), 0) / 10.0
  scene.press(pressed)
  for (x, y) in slips { scene.drag(pressed + vec3(F64(x), F64(y), 0) / 10.0) }
  run(edit scene, 1)
  scene.release()
  scene
}

test "wherever an end is pressed, it's only led, and a stroke, if the pointer strays from there" (
  end: End,
  aim: (Aim, Aim),
  slips: Slips,
) {
  scene = after_press(end, aim, slips)
  furthest = slips.map(((x, y)) => x * x + y * y).max() else 0
  if furthest >= 35 * 35 { expect scene.can_undo() }
  if furthest <= 30 * 30 {
    expect not scene.can_undo() and scene.cable.cord == after_press(end, aim, []).cable.cord
  }
}
