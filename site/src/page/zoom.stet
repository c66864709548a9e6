// The part of the scene that's on the screen, as a person zooms and pans.
import shading { Vec2, vec2 }
import extra/gestures { Motion }
import ../viewpoint { Viewpoint }
import ./cursor

pub var viewpoint = Viewpoint(1, 1)

pub fn resize(width: Int, height: Int, controls_top: F64?) {
  @viewpoint.resize(width, height, controls_top)
}

pub fn point_under(x: F64, y: F64) -> Vec2 { @viewpoint.point_under(place(x, y)) }
pub fn look_at(point: Vec2) { @viewpoint.look_at(point) }

pub fn scale_by(scale: F32) {
  @viewpoint.zoom_by(scale)
  if cursor.is_steered_by_keys and cursor.at is some(at) { look_at(at) }
}

// Follows a drag, a pinch or a turn of the wheel.
pub fn follow(motion: Motion) {
  to = place(motion.x, motion.y)
  @viewpoint.follow(to - place(motion.dx, motion.dy), to, F32(motion.scale))
}

fn place(x: F64, y: F64) -> Vec2 { vec2(F32(x), F32(y)) }
