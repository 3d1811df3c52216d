// Taking hold of an end and letting it go, as that's done through a scene.
import ./scene { End, Scene }

fn run(edit scene: Scene, frames: Int) {
  for _ in 0..frames {
    if not scene.is_still() { scene.advance(1.0 / 60.0, :weave) }
  }
}

fn bead_of(scene: Scene, end: End) -> Int {
  if end == :plug { 0 } else { scene.cable.last() }
}

fn within_pocket(scene: Scene, bead: Int) -> Vector {
  space.flat(scene.cable.place(bead) - scene.pocket.offset)
}

type Catch = in_mid_shake | just_after_shake | by_arrow_after_stop

test "an end that's caught from a shake stays where it's let go" {
  set_time_limit(2m)
  (how, end) = (each(Catch.all), each(End.all))
  var scene = Scene(1)
  bead = bead_of(scene, end)
  scene.shake()
  run(edit scene, if how == :just_after_shake { 372 } else { 120 })
  if how == :by_arrow_after_stop {
    scene.stop_shaking()
    scene.steer(end, space.flat(-scene.cable.place(bead)).normalize_or_zero())
    run(edit scene, 60)
  } else {
    scene.press(scene.cable.place(bead), 5.0)
    scene.drag(vec3(0, 0, 0))
    run(edit scene, 360)
  }

  held_at = within_pocket(scene, bead)
  scene.release()
  run(edit scene, 300)
  expect (within_pocket(scene, bead) - held_at).length() < 10.0
}
