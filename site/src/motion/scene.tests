import json
import math { tau }
import random
import vectors { vec3 }
import ./scripted { earbud, lead_earbud, pull_taut, reloaded, run, weave_in_circles }
import ./snapshot { Snapshot }
import ./specimens
import ../rules/chart
import ../rules/collection { Collection }
import ../rules/crossings
import ../rules/display { Display }
import ../rules/jones_model
import ../rules/knots { Knot }
import ../rules/space { Point }

test "a knot keeps its determinant in every frame, however it's teased" {
  set_time_limit(2m)
  var scene = Scene(1), rng = random.new(each(1, 2, 3)), most_passes = 0
  lead_earbud(edit scene, :weave, pocket.first_lesson)
  expect pull_taut(edit scene) == "3"
  for _ in 0..30 {
    match rng.below(6) {
      0 => scene.play.wiggle()
      1 => scene.play.yank()
      2 => scene.press(scene.cable.place(rng.below(scene.cable.last())))
      3 => scene.press(scene.cable.place(0))
      else => scene.drag(vec3(rng.normal(), rng.normal(), 0) * 2000.0)
    }

    for _ in 0..40 {
      run(edit scene, 1)
      expect chart.determinant_of(scene.cable.cord).to_int() == 3
      most_passes = max(most_passes, crossings.record(scene.cable.cord).size)
    }
  }

  expect most_passes > 6
}

test "an end that's dragged at the other one springs back" {
  set_time_limit(2m)
  var scene = Scene(1)
  expect pull_taut(edit scene) == "1"
  scene.press(scene.cable.place(0))
  scene.drag(scene.cable.place(0) * -2.0)
  run(edit scene, 900)
  scene.release()
  run(edit scene, 235)
  expect (scene.cable.place(0) - earbud(scene)).length() > 2000.0
}

test "a tug moves the knot, and a drag beside it turns it over" {
  set_time_limit(2m)
  var scene = Scene.holding(specimens.tie(:overhand)) else panic("its ends aren't clear")
  scene.press(scene.cable.place(75))
  scene.drag(vec3(0, -100, 0))
  run(edit scene, 120)
  expect scene.cable.place(75).y < -90.0 and crossings.record(scene.cable.cord)[0].pass.is_over

  scene.press(vec3(0, 500, 0))
  scene.drag(vec3(0, 375, 0))
  run(edit scene, 240)
  expect not crossings.record(scene.cable.cord)[0].pass.is_over
}

test "a specimen that's taken down is still the same knot" {
  for knot in Knot.all {
    specimen = specimens.tie(knot)
    scene = Scene.holding(specimen) else panic("its ends aren't clear")
    expect scene.phase() == :taut
    expect jones_model.polynomial_of(scene.cable.cord) == jones_model.polynomial_of(specimen)
  }
}

test "a shaken tangle keeps one number from when it's held, to the board and back" {
  set_time_limit(3m)
  var scene = Scene(each(0..4)), numbers = Set<Text>(), board = Collection {}
  scene.shake()
  run(edit scene, 300)
  scene.draw_apart()
  for _ in 0..240 {
    if scene.phase() == :taut { break }
    run(edit scene, 2)
    if scene.cable.cord.is_held { numbers.add("{chart.determinant_of(scene.cable.cord)}") }
  }

  expect scene.phase() == :taut
  board.hang(scene.cable.cord)
  shown = Display(json.decode<Collection>(json.encode(board))).cords
  expect shown.map(it => "{it.determinant}") == numbers.keys()

  var examined = Scene.holding(shown[0].cord) else panic("it can't be taken down")
  examined.play.wiggle()
  run(edit examined, 60)
  expect chart.determinant_of(examined.cable.cord) == shown[0].determinant
  expect chart.polynomial_of(examined.cable.cord) == chart.polynomial_of(scene.cable.cord)
}

test "a cord that's woven round and round a small circle can still be pulled taut" {
  set_time_limit(3m)
  var scene = Scene(1)
  weave_in_circles(edit scene, 40.0, 10)
  scene.release()
  number = pull_taut(edit scene)
  expect number != "1"

  found = chart.polynomial_of(scene.cable.cord) else panic("it has over 60 crossings")
  var at_minus_one = 0
  for coefficient in found.coefficients { at_minus_one = coefficient - at_minus_one }
  expect found.coefficients.sum() == 1 and "{at_minus_one.abs()}" == number
}

// Threads an end at random through one small patch, which makes a far denser tangle than a shake.
fn Scene.scribble(edit self, edit rng: random.Rng) {
  @press(@cable.place(rng.below(2) * @cable.last()))
  spread = 20.0 + rng.float() * 30.0
  for _ in 0..40 {
    @drag(vec3(rng.normal(), rng.normal(), 0) * spread)
    run(edit self, 15)
  }

  @release()
}

test "a dense tangle comes taut, and no part of it is stuck, even after a yank" {
  set_time_limit(10m)
  var scene = Scene(1), rng = random.new(each(0..10))
  for _ in 0..2 { scene.scribble(edit rng) }
  number = pull_taut(edit scene)
  scene.play.yank()
  run(edit scene, 200)

  for i in 0..scene.cable.last() {
    expect (scene.cable.place(i + 1) - scene.cable.place(i)).length() < 2.0 * cable.link_length
  }

  yanked = copy scene.cable.cord
  scene.play.wiggle()
  run(edit scene, 30)
  for i, bead in scene.cable.cord.beads { expect bead != yanked.beads[i] }
  expect "{chart.determinant_of(scene.cable.cord)}" == number
}

test "a threaded cord isn't fresh, though its earbud is back where it began" {
  var scene = Scene(1)
  lead_earbud(edit scene, :weave, pocket.first_lesson[..5] + [vec3(-20.0, -40, 0)])
  expect not scene.is_fresh
}

test "a cord that's left with a crossing isn't fresh, wherever it was led" {
  set_time_limit(2m)
  var scene = Scene(1), rng = random.new(each(0..6))
  angle = rng.float() * tau
  lead_earbud(edit scene, :weave, [
    vec3(angle.cos(), angle.sin(), 0) * 150.0,
    pocket.first_lesson[0],
  ])
  expect crossings.record(scene.cable.cord).is_empty() or not scene.is_fresh
}

test "a tangle of about 70 crossings comes taut in under five seconds" {
  set_time_limit(3m)
  var scene = Scene(1)
  weave_in_circles(edit scene, 60.0, 10)
  scene.release()
  expect 60 <= crossings.record(scene.cable.cord).size / 2 <= 80
  scene.draw_apart()
  run(edit scene, 299)
  expect scene.phase() == :taut
}

// No cord comes taut in a second, so with that patience any cord is too tight.
fn Scene.pull_in_vain(edit self) {
  @draw_apart(patience: 1.0)
  run(edit self, 59)
  expect @phase() == :drawing and not @is_too_tight
  run(edit self, 2)
  expect @phase() == :pocketed and @is_too_tight
}

type Doing = settling | shaking | waggling | threading

test "whatever was being done to a cord, a pull that gives up leaves it as it lay, and usable" {
  set_time_limit(3m)
  var scene = Scene(1)
  lead_earbud(edit scene, :weave, pocket.first_lesson)
  match each(Doing.all) {
    :settling => {}
    :shaking => scene.shake()
    :waggling => scene.press(vec3(0, 400, 0))
    :threading => scene.press(scene.cable.place(0))
  }

  scene.drag(vec3(-100, 0, 0))
  run(edit scene, 10)
  (before, offset, kept) = (scene.cable.cord, scene.pocket.offset, Snapshot(scene))
  scene.pull_in_vain()
  expect scene.cable.cord == before and Point.near(scene.pocket.offset) == Point.near(offset)
  expect scene.is_still() and not scene.can_undo() and scene.pocket_opacity() == 1.0
  expect Snapshot(scene).beads == kept.beads and reloaded(scene).is_too_tight
  _ = pull_taut(edit scene)
  expect not scene.is_too_tight
}

type Touch = click_end | click_cloth | drag | arrow | waggle | shake

test "a tangle is called too tight until it's next moved, and a click doesn't move it" {
  set_time_limit(2m)
  var scene = Scene(1)
  scene.pull_in_vain()
  touch = each(Touch.all)
  match touch {
    :click_end | :drag => scene.press(scene.cable.place(0))
    :click_cloth | :waggle => scene.press(vec3(0, 400, 0))
    :arrow => scene.steer(:earbud, vec3(1, 0, 0))
    :shake => scene.shake()
  }

  if touch is :drag | :waggle { scene.drag(vec3(0, 0, 0)) }
  run(edit scene, 2)
  scene.release()
  run(edit scene, 2)
  expect scene.is_too_tight == (touch is :click_end | :click_cloth)
  expect reloaded(scene).is_too_tight == scene.is_too_tight
}
