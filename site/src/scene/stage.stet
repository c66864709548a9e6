// What every shader knows about the frame, and the shapes and colors that they share.
import shading { Rgb, Vec2, saturate, srgb, vec2 }
import ../rules/color { Color }

// `pixel` is the width of a pixel in the scene's units. `stride` goes from 0.0 to 1.0 as the
// lanterns cross from one window to the next.
pub data Stage { time: F32, pixel: F32, stride: F32, flare: F32 }

const lights: List<Rgb> = Color.all.map(color => srgb(color.hex))

pub fn light_of(color: Color) -> Rgb { lights[Int(color)] }

// How much of a pixel a shape covers, given the distance to its edge, which is negative inside.
pub fn Stage.cover(self, distance: F32) -> F32 { saturate(0.5 - distance / @pixel) }

// The distance to a box with round corners, whose center is at the origin.
pub fn to_box(at: Vec2, half_width: F32, half_height: F32, corner: F32 = 0) -> F32 {
  beyond = at.abs() - vec2(half_width, half_height) + corner
  beyond.max(Vec2.zero()).length() + min(max(beyond.x, beyond.y), 0) - corner
}
