// Weaves for three minutes, then reloads and pulls the result. That takes some minutes, so the gate
// uses a kept copy of such a tangle. Build this with `stet build`, and run tmp/weave_densely.
import ../site/src/motion/scene { Scene }
import ../site/src/motion/scripted { reloaded, run, settle, weave_in_circles }
import ../site/src/rules/cord { Cord }
import ../site/src/rules/crossings

fn woven() -> Scene {
  var scene = Scene(1)
  weave_in_circles(edit scene, 60.0, 180)
  run(edit scene, 60 * 60)
  scene.release()
  settle(edit scene)
  scene
}

fn check_reload(scene: Scene, cord: Cord) {
  if reloaded(scene).cable.cord != cord { panic("a reload changed the tangle") }
}

fn main() {
  var scene = woven()
  tangle = copy scene.cable.cord
  Console.print("It came to rest with {crossings.record(tangle).size / 2} crossings.")
  check_reload(scene, tangle)

  scene.draw_apart()
  run(edit scene, 20 * 60)
  if scene.phase() == :taut { return Console.print("It came taut.") }
  if not scene.is_too_tight { panic("the pull didn't end") }
  check_reload(scene, tangle)
  Console.print("It was too tight, and was given back.")
}
