// The cable that's being worked on.
import ./motion/scene { Scene }

pub var current = fresh_scene()
pub live phase = @current.phase()

fn fresh_scene() -> Scene { Scene(Random.below(1_000_000_000)) }

pub fn start_over() { @current = fresh_scene() }
pub fn shake() { @current.shake() }
pub fn stop_shaking() { @current.stop_shaking() }

pub fn advance(seconds: F64) { @current.advance(seconds) }
