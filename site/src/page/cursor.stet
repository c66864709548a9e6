// The place in the scene that a person is pointing at. The pointers and the keys share it.
import shading { Vec2 }
import ../layout
import ./stroke { Input }

pub var at: Vec2? = none

// The keys have no arrow on the screen, so the cursor is drawn and kept in view while this is true.
pub var is_steered_by_keys = false

pub live window = if @at is some(at) { layout.spot_at(at)?.window() } else { none }
pub live doorway = if @at is some(at) { layout.doorway_at(at) } else { none }

// Moves to a point, or out of the scene. During a stroke, only its owner can, and it follows.
pub fn move(input: Input, to: Vec2?) {
  if stroke.shuts_out(input) { return }
  (@at, @is_steered_by_keys) = (to, input == :keys)
  if to is some(point) { stroke.extend(input, point) }
}

pub fn release_from_keys() { @is_steered_by_keys = false }
