// Weaves for three minutes, then reloads and pulls the result. That takes some minutes, so the gate
// uses a kept copy of such a tangle. Build this with `stet build`, and run tmp/weave_densely.
import json
import math { tau }
import vectors { vec3 }
import ../site/src/motion/scene { Scene, Snapshot }
import ../site/src/rules/cord { Cord }
import ../site/src/rules/crossings

const frame = 1.0 / 60.0

fn woven() -> Scene {
  var scene = Scene(1)
  scene.press(scene.cable.place(scene.cable.last()), 5.0)
  for i in 0..240 * 60 {
    angle = F64(i) / 60.0 * tau
    if i < 180 * 60 { scene.drag(vec3(angle.cos(), angle.sin(), 0) * 60.0) }
    scene.advance(frame, :weave)
  }

  scene.release()
  while not scene.is_still() { scene.advance(frame, :weave) }
  scene
}

fn check_reload(scene: Scene, cord: Cord) {
  reloaded = Scene.resumed(json.decode<Snapshot>(json.encode(scene.snapshot())), 1)
  if reloaded?.cable.cord != cord { panic("a reload lost the tangle") }
}

fn main() {
  var scene = woven()
  tangle = copy scene.cable.cord
  Console.print("It came to rest with {crossings.record(tangle).size / 2} crossings.")
  check_reload(scene, tangle)

  scene.draw_apart()
  for _ in 0..20 * 60 { scene.advance(frame, :weave) }
  if scene.phase() == :taut { return Console.print("It came taut.") }
  if not scene.is_too_tight { panic("the pull didn't end") }
  check_reload(scene, tangle)
  Console.print("It was too tight, and was given back.")
}
