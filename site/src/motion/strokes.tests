// Undo, as it's used through a scene.
import math { tau }
import random
import vectors { vec3 }
import ../rules/space { Point }
import ./scene { End, Scene }
import ./scripted { drag_earbud, earbud, frame_seconds, run, weave_in_circles }
import ./snapshot { Snapshot }

// Lets a glide finish, and returns how far the cord went in each frame.
fn watch_glide(edit scene: Scene) -> List<F64> {
  var moves = List<F64>()
  while scene.phase() == :gliding {
    before = copy scene.cable.cord
    run(edit scene, 1)
    moves.push(track.distance(before, scene.cable.cord))
  }

  moves
}

test "a short stroke takes a second to take back, and the cord moves a little in every frame" {
  var scene = Scene(1)
  drag_earbud(edit scene, [earbud(scene) + vec3(each(10.0, 60.0), 0, 0)], 20)
  run(edit scene, 300)
  scene.undo()
  moves = watch_glide(edit scene)
  expect 60 <= moves.size <= 61 and moves[..59].all(it => 0.0 < it < moves.sum() / 40.0)
  expect scene.cable.cord == pocket.fresh_coil() and scene.is_still() and scene.is_fresh
}

test "a long stroke takes longer, and never jumps" {
  set_time_limit(2m)
  var scene = Scene(1)
  weave_in_circles(edit scene, 40.0, 10)
  scene.release()
  scene.undo()
  moves = watch_glide(edit scene)
  expect moves.size > 120 and moves.all(it => it < 10.1)
  expect scene.cable.cord == pocket.fresh_coil()
}

test "a stroke can be taken back while its trail is being finished, or before that has begun" {
  var scene = Scene(1)
  drag_earbud(edit scene, pocket.first_lesson, 0)
  run(edit scene, each(0, 20))
  scene.undo()
  _ = watch_glide(edit scene)
  run(edit scene, 60)
  expect scene.cable.cord == pocket.fresh_coil() and not scene.can_undo()
}

test "a spell of arrows is one stroke, however often they change or repeat" {
  var scene = Scene(1)
  for direction in [vec3(1.0, 0, 0), vec3(1.0, 0, 0), vec3(1.0, 1, 0), vec3(0.0, 1, 0)] {
    scene.steer(each(End.plug, End.earbud), direction)
    run(edit scene, 5)
  }

  scene.release()
  scene.undo()
  _ = watch_glide(edit scene)
  expect scene.cable.cord == pocket.fresh_coil() and not scene.can_undo()
}

test "a stroke that stops a shake goes back with its pocket, and is still kept for a reload" {
  var scene = Scene(1)
  scene.shake()
  run(edit scene, 30)
  (cord, offset, kept) = (scene.cable.cord, scene.pocket.offset, Snapshot(scene))
  expect offset.length() > 10.0
  drag_earbud(edit scene, [vec3(0.0, 0, 0)], 20)
  run(edit scene, 60)
  scene.undo()
  _ = watch_glide(edit scene)
  expect scene.cable.cord == cord
    and Point.near(scene.pocket.offset) == Point.near(offset)
    and Snapshot(scene) == kept
  expect kept.resumed(1) is not none
}

type Deed = drag | arrow | click_end | click_cloth | undo | undo_twice | waggle | shake

// The model is just a list of how the cord lay as each stroke began.
test "whatever came before, Undo brings back how the cord lay as each of the last ten strokes began" {
  set_time_limit(5m)
  seed = each(0..6)
  var scene = Scene(seed), rng = random.new(seed), model = List<(Cord, Bool)>()
  for turn in 0..40 {
    now = (scene.cable.cord, scene.is_fresh)
    deed = Deed.all[rng.below(if turn < 24 { 4 } else if turn < 36 { 6 } else { 8 })]
    (angle, pause) = (rng.float() * tau, rng.below(30))
    direction = vec3(angle.cos(), angle.sin(), 0)
    match deed {
      :drag => drag_earbud(edit scene, [direction * 120.0, direction * -30.0], 8)
      :arrow => {
        scene.steer(:plug, direction)
        run(edit scene, 6)
      }
      :click_end => drag_earbud(edit scene, [earbud(scene) + direction], 4)
      :click_cloth | :waggle => {
        scene.press(vec3(0, 400, 0))
        scene.drag(vec3(0.0, 400, 0) + direction * if deed == :waggle { 40.0 } else { 3.0 })
        run(edit scene, 4)
      }
      :shake => {
        scene.shake()
        run(edit scene, 4)
        scene.stop_shaking()
      }
      :undo | :undo_twice => {
        var expected = now, pressed = false
        for _ in 0..if deed == :undo { 1 } else { 2 } {
          scene.undo()
          if model.pop() is some(earlier) { (expected, pressed) = (earlier, true) }
          if pressed { run(edit scene, pause) }
        }

        expect watch_glide(edit scene).all(it => it < 10.1)
        expect (scene.cable.cord, scene.is_fresh) == expected
      }
    }

    scene.release()
    run(edit scene, pause)
    if deed is :drag | :arrow { model.push(now) }
    if deed is :waggle | :shake { model.clear() }
    if model.size > 10 { _ = model.remove(0) }
    expect scene.can_undo() == not model.is_empty()
  }
}

test "a click doesn't cost the oldest of ten strokes" {
  var scene = Scene(1)
  for i in 0..10 {
    drag_earbud(edit scene, [vec3(-40.0, F64(i % 2) * 20.0 - 20.0, 0)], 8)
  }

  drag_earbud(edit scene, [earbud(scene)], 8)
  for _ in 0..10 { scene.undo() }
  _ = watch_glide(edit scene)
  expect scene.cable.cord == pocket.fresh_coil()
}

test "nothing that's done to a gliding cord turns it aside" {
  var scene = Scene(1)
  drag_earbud(edit scene, pocket.first_lesson, 10)
  scene.undo()
  run(edit scene, 10)
  match each(0..5) {
    0 => scene.shake()
    1 => scene.draw_apart()
    2 => scene.steer(:plug, vec3(1, 0, 0))
    3 => scene.press(scene.cable.place(0))
    else => scene.press(vec3(0, 400, 0))
  }

  scene.drag(vec3(100, 100, 0))
  expect Snapshot(scene) == Snapshot(Scene(1))
  expect Snapshot(scene).beads == pocket.fresh_coil().beads and Snapshot(scene).is_fresh
  run(edit scene, 120)
  expect scene.cable.cord == pocket.fresh_coil() and scene.phase() == :pocketed
}

test "when there's no more room, the oldest strokes go whole, and the rest still go back exactly" {
  (last_steps, left) = each((20, 3), (500, 1), (1500, 0))
  var rope = Cable(pocket.fresh_coil())
  var cloth = Pocket(0)
  var memory = Strokes()
  var starts = List<Cord>()
  for i, steps in [200, 200, last_steps] {
    var hand = Threader { end: rope.last() }
    starts.push(rope.cord)
    memory.grab(Pose(rope, cloth, false))
    for step in 0..steps {
      angle = F64(200 * i + step) / 100.0
      hand.trail = [vec3(angle.cos(), angle.sin(), 0) * 150.0]
      memory.notice(hand)
      hand.step(edit rope, cloth)
      memory.record(Pose(rope, cloth, false), room: 44)
    }
  }

  expect memory.count() == left
  for start in starts.reversed()[..left] {
    memory.undo()
    while memory.is_gliding() { _ = memory.glide_back(edit rope, edit cloth, frame_seconds) }
    expect rope.cord == start
  }
}
