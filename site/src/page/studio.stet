// What the page knows, and the changes that a person can make to it.
import ../design/design { Design }
import ../festival { Festival }

pub var running = Festival()

pub fn advance(seconds: F64) { @running.advance(seconds) }
pub fn pause_or_play() { @running.pause_or_play() }
pub fn step() { @running.step() }
pub fn hurry() { @running.hurry() }

pub fn adopt(design: Design) {
  if design != @running.design { @running.redesign(design) }
}
