// A pocket that has been stopped, as by taking hold of an end, stays stopped when that's let go.
import random
import vectors { vec3 }
import ../rules/space { Vector }
import ./scene { End, Scene }
import ./scripted { run }
import ./snapshot { Snapshot }

fn bead_of(scene: Scene, end: End) -> Int {
  if end == :plug { 0 } else { scene.cable.last() }
}

fn within_pocket(scene: Scene, bead: Int) -> Vector {
  space.flat(scene.cable.place(bead) - scene.pocket.offset)
}

type Catch = in_mid_shake | just_after_shake | by_arrow_after_stop

test "an end that's caught from a shake stays where it's let go" {
  set_time_limit(2m)
  (how, end) = (each(Catch.all), each(End.all))
  var scene = Scene(1)
  bead = bead_of(scene, end)
  scene.shake()
  run(edit scene, if how == :just_after_shake { 372 } else { 120 })
  if how == :by_arrow_after_stop {
    scene.stop_shaking()
    scene.steer(end, space.flat(-scene.cable.place(bead)).normalize_or_zero())
    run(edit scene, 60)
  } else {
    scene.press(scene.cable.place(bead))
    scene.drag(vec3(0, 0, 0))
    run(edit scene, 360)
  }

  held_at = within_pocket(scene, bead)
  scene.release()
  run(edit scene, 300)
  expect (within_pocket(scene, bead) - held_at).length() < 10.0
}

// Every way that a pocket can have been moving, and then have stopped.
type Upset = shake_caught | shake_stopped | shake_ended | shake_clicked | waggle | undone_to_shake

fn upset_pocket(edit scene: Scene, upset: Upset, edit rng: random.Rng) {
  cloth = vec3(0.0, 400, 0)
  if upset == :waggle { scene.press(cloth) } else { scene.shake() }
  for _ in 0..if upset == :shake_ended { 36 } else { 3 + rng.below(6) } {
    scene.drag(cloth + vec3(rng.normal(), rng.normal(), 0) * 200.0)
    run(edit scene, 10)
  }

  match upset {
    :shake_stopped => scene.stop_shaking()
    :shake_clicked => scene.press(cloth)
    :undone_to_shake => {
      scene.press(scene.cable.place(0))
      scene.drag(vec3(0, 0, 0))
      run(edit scene, 10)
      scene.release()
      scene.undo()
      while scene.phase() == :gliding { run(edit scene, 1) }
    }
    :shake_caught | :shake_ended | :waggle => {}
  }

  scene.release()
  run(edit scene, rng.below(4))
}

// Lets go, and returns the furthest that any bead then gets from where it lay in the pocket.
fn disturbance(take scene: Scene) -> F64 {
  laid = List.filled_by(scene.cable.last() + 1, bead => within_pocket(scene, bead))
  var most = 0.0
  scene.release()
  for _ in 0..90 {
    run(edit scene, 1)
    for bead, place in laid {
      most = max(most, (within_pocket(scene, bead) - place).length())
    }
  }

  expect scene.pocket.offset.length() < 0.01
  most
}

type Handling = tap | drag | arrow

test "however a pocket was stopped, letting go disturbs the cord no more than in one at rest" {
  set_time_limit(5m)
  (upset, handling) = (each(Upset.all), each(Handling.all))
  seed = Int(upset) * Handling.all.size + Int(handling)
  var scene = Scene(seed), rng = random.new(seed)
  end = End.all[rng.below(2)]
  bead = bead_of(scene, end)
  upset_pocket(edit scene, upset, edit rng)
  if handling == :arrow {
    scene.stop_shaking()
    scene.steer(end, vec3(1, 0, 0))
  } else {
    scene.press(scene.cable.place(bead))
  }

  if handling == :drag { scene.drag(vec3(0, 0, 0)) }
  if handling != :tap { run(edit scene, 90) }

  // The same cord is put in a pocket that has never moved, and held by the same end.
  var twin = Snapshot(scene).resumed(seed) else panic("it was refused")
  twin.press(twin.cable.place(bead))
  expect disturbance(scene) < disturbance(twin) + 0.5
}
