// Tests of whether a point is inside a shape, from which the gallery's pictures are made.
import shading { Vec2, abs, direction, noise, saturate, vec2 }

pub fn distance_to(at: Vec2, x: F32, y: F32) -> F32 { (at - vec2(x, y)).length() }

// This is 0.0 at an oval's center and 1.0 on its edge. The oval is turned counterclockwise.
pub fn across_oval(at: Vec2, center: Vec2, radii: Vec2, turn: F32 = 0) -> F32 {
  ((at - center).rotate(direction(-turn)) / radii).length()
}

pub fn is_on_line(at: Vec2, from: Vec2, to: Vec2, radius: F32) -> Bool {
  (at - from.mix(to, how_far_along(at, from, to))).length() < radius
}

// A leaf is pointed at both ends.
pub fn is_in_leaf(at: Vec2, from: Vec2, to: Vec2, radius: F32) -> Bool {
  along = how_far_along(at, from, to)
  is_on_line(at, from, to, radius * 4 * along * (1 - along))
}

fn how_far_along(at: Vec2, from: Vec2, to: Vec2) -> F32 {
  saturate((at - from).dot(to - from) / (to - from).length_squared())
}

pub fn is_star(at: Vec2) -> Bool { noise(at * 7) > 0.93 }

// Folds the left half of a picture onto the right.
pub fn mirrored(at: Vec2) -> Vec2 { vec2(abs(at.x), at.y) }
