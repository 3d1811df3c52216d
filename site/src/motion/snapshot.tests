import random
import vectors { vec3 }
import ../helpers { dense_tangle }
import ../rules/diagram { Pass }
import ./scripted { earbud, reloaded, run, settle }

fn passes(scene: Scene) -> List<Pass> { crossings.record(scene.cable.cord).map(it => it.pass) }

fn drag_with_reloads(edit scene: Scene, edit rng: random.Rng, spread: F64) {
  for _ in 0..40 {
    scene.drag(vec3(rng.normal(), rng.normal(), 0) * spread)
    run(edit scene, 10)
    expect passes(reloaded(scene)) == passes(scene)
  }
}

// It's shaken, then waggled by the cloth, and then threaded through one small patch.
test "however roughly a cord is handled, it comes back with its crossings, and at rest its shape" {
  set_time_limit(5m)
  seed = each(0..3)
  var scene = Scene(seed), rng = random.new(seed)
  scene.shake()
  drag_with_reloads(edit scene, edit rng, 0.0)
  scene.press(vec3(0, 0, 0))
  expect scene.threader() is none
  drag_with_reloads(edit scene, edit rng, 900.0)
  scene.press(earbud(scene))
  drag_with_reloads(edit scene, edit rng, 25.0)
  scene.release()
  settle(edit scene)
  expect reloaded(scene).cable.cord == scene.cable.cord and not reloaded(scene).is_fresh
}

test "the dotted line only comes back on a coil that's still fresh" {
  var scene = Scene(1)
  expect reloaded(scene).is_fresh
  scene.press(earbud(scene))
  scene.drag(pocket.first_lesson[1])
  run(edit scene, 40)
  expect scene.is_fresh and not reloaded(scene).is_fresh

  var shaken = Scene(1)
  shaken.shake()
  run(edit shaken, 3)
  expect passes(shaken).is_empty() and not shaken.is_fresh and not reloaded(shaken).is_fresh
}

test "a cord that's clear of itself is still refused if it couldn't be this pocket's" {
  coil = pocket.fresh_coil().places()
  places = each(
    coil[1..].map(it => it),
    coil + [coil[coil.size - 1] + vec3(0.0, 0, 16)],
    coil.map(it => it + vec3(150.0, 0, 0)),
    coil.map(it => it + vec3(0.0, 0, 150)),
    coil.map(it => it * 0.8),
    List.filled_by(coil.size, i => coil[i] + vec3(0, 0, F64(i % 2) * 20.0)),
    [vec3(0.0, 0, 40)] + coil[1..],
  )
  beads = places.map(Point.near)
  expect Cord.through(beads) is not none
  expect Snapshot { beads, is_fresh: false }.resumed(1) is none
}

fn densely_woven() -> Scene {
  json.decode<Snapshot>(dense_tangle).resumed(1) else panic("it was refused")
}

// If this text changed, the cords that earlier pages kept might not match their checksums.
test "a cord is kept as the same text as ever" {
  (beads, _) = dense_tangle.cut_text(`,"is_fresh"`)
  expect json.encode(Snapshot(densely_woven()))
    == "{beads}" + `,"is_fresh":false,"is_too_tight":false,"checksum":2207570627}`
}

test "a kept cord is refused if a bead has been moved by even one step of the grid" {
  kept = Snapshot(each(Scene(1), densely_woven()))
  expect kept.resumed(1)?.cable.cord.beads == kept.beads
  for step in [
    Point { x: 1, y: 0, z: 0 },
    Point { x: 0, y: -1, z: 0 },
    Point { x: 0, y: 0, z: 1 },
  ] {
    for i in [0, 80, kept.beads.size - 1] {
      var damaged = copy kept
      damaged.beads[i] = kept.beads[i].plus(step)
      expect Cord.through(damaged.beads) is not none and damaged.resumed(1) is none
    }
  }
}

test "a dense tangle with no checksum is still refused if it couldn't be this pocket's" {
  tangle = densely_woven().cable.cord.places()
  places = each(
    tangle[1..].map(it => it),
    tangle.map(it => it + vec3(300.0, 0, 0)),
    tangle.map(it => it * 2.0),
  )
  beads = places.map(Point.near)
  expect Cord.through(beads) is not none
  expect Snapshot { beads, is_fresh: false }.resumed(1) is none
}
