// Drives a scene as a person would, for the tests. The page doesn't use this. It's only a .stet
// file because the script in slow/ can't import a .tests file.
import json
import math { tau }
import vectors { vec3 }
import ../rules/chart
import ../rules/space { Vector }
import ./scene { Scene }
import ./snapshot { Snapshot }
import ./threader { Route }

pub const frame_seconds = 1.0 / 60.0

// As on the page, a scene that's still is left alone.
pub fn run(edit scene: Scene, frames: Int, route: Route = :weave) {
  for _ in 0..frames {
    if not scene.is_still() { scene.advance(frame_seconds, route) }
  }
}

pub fn settle(edit scene: Scene) {
  while not scene.is_still() { run(edit scene, 1) }
}

pub fn earbud(scene: Scene) -> Vector { scene.cable.place(scene.cable.last()) }

pub fn drag_earbud(edit scene: Scene, stops: [Vector], frames_each: Int, route: Route = :weave) {
  scene.press(earbud(scene))
  for stop in stops {
    scene.drag(stop)
    run(edit scene, frames_each, route: route)
  }

  scene.release()
}

// Drags the earbud so slowly that it reaches each stop, and gives it half a second to lie down.
pub fn lead_earbud(edit scene: Scene, route: Route, stops: [Vector]) {
  drag_earbud(edit scene, stops, 80, route: route)
  run(edit scene, 30)
}

// Weaves the earbud round the pocket's middle, once a second, and keeps hold of it.
pub fn weave_in_circles(edit scene: Scene, radius: F64, seconds: Int) {
  scene.press(earbud(scene))
  for frame in 0..60 * seconds {
    angle = F64(frame) / 60.0 * tau
    scene.drag(vec3(angle.cos(), angle.sin(), 0) * radius)
    run(edit scene, 1)
  }
}

// Pulls the ends apart, which may take up to ten seconds, and returns the determinant.
pub fn pull_taut(edit scene: Scene) -> Text {
  scene.draw_apart()
  for _ in 0..60 {
    if scene.phase() != :taut { run(edit scene, 10) }
  }

  if scene.phase() != :taut { panic("the cable never came taut") }
  "{chart.determinant_of(scene.cable.cord)}"
}

// The scene that a reload would give.
pub fn reloaded(scene: Scene) -> Scene {
  json.decode<Snapshot>(json.encode(Snapshot(scene))).resumed(1) else panic("it was refused")
}
