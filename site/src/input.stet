// Turns the pointer and the arrow keys into things done to the cable.
import math { pi }
import vectors { vec3 }
import ./bench
import ./motion/scene { End }

const turn_per_key = pi / 12.0

// Only the first finger counts, so that a second can't snatch the cable or drop it.
pub var pointer: Int? = none
var held_keys = Set<Text>()

// The first arrow chooses the end, so that letting go of Shift early doesn't move the other.
var steered = End.earbud

// The pointer and the keys never share the cable, and it's never held when neither has it.
tested claim @pointer is none or @held_keys.is_empty()
tested claim if bench.is_in_hand { @pointer is not none or not @held_keys.is_empty() }

pub fn press(event: PointerEvent) {
  if event.button != 0 or (@pointer is some(other) and other != event.id) { return }
  @pointer = event.id
  @held_keys.clear()
  lens = bench.camera_for(event.width, event.height)
  bench.press(lens.to_world(event.x, event.y), lens.zoom())
}

pub fn drag(event: PointerEvent) {
  if @pointer != event.id { return }
  bench.drag(bench.camera_for(event.width, event.height).to_world(event.x, event.y))
}

pub fn lift(event: PointerEvent) {
  if @pointer == event.id { let_go() }
}

pub fn let_go() {
  @pointer = none
  @held_keys.clear()
  bench.release()
}

pub fn hold_key(event: KeyEvent) {
  if not event.key.starts_with("Arrow") or event.alt or event.meta { return }
  event.prevent_default()
  if @pointer is not none { return }
  if bench.phase == :taut {
    if event.key == "ArrowUp" { bench.turn(turn_per_key) }
    if event.key == "ArrowDown" { bench.turn(-turn_per_key) }
    return
  }

  if @held_keys.is_empty() {
    @steered = if event.shift { :plug } else { :earbud }
  }

  @held_keys.add(event.key)
  steer()
}

pub fn lift_key(event: KeyEvent) {
  if not @held_keys.has(event.key) { return }
  @held_keys.swap_remove(event.key)
  if @held_keys.is_empty() { bench.release() } else { steer() }
}

fn steer() {
  bench.steer(@steered, vec3(axis("ArrowLeft", "ArrowRight"), axis("ArrowUp", "ArrowDown"), 0))
}

fn axis(backward: Str, forward: Str) -> F64 { weight(forward) - weight(backward) }

fn weight(key: Str) -> F64 {
  if @held_keys.has(key) { 1.0 } else { 0.0 }
}
