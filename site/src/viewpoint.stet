// The part of the scene that the browser's window shows.
import shading { Camera2d, Vec2, vec2 }

// The whole city fits in a rectangle of this size, with some sky and some river.
const whole_size = vec2(82, 55)
const whole_center = vec2(0, -14.5)

// `window` is the window's size in CSS pixels.
pub type Viewpoint { window: Vec2 }

pub fn Viewpoint.new(width: F64, height: F64) -> Viewpoint {
  Viewpoint { window: vec2(F32(width), F32(height)).max(vec2(1, 1)) }
}

pub fn Viewpoint.camera(self) -> Camera2d {
  size = @window * (whole_size / @window).max_abs_component()
  Camera2d { top_left: whole_center - size / 2, size }
}

// x and y are CSS pixels from the window's top left corner.
pub fn Viewpoint.point_under(self, x: F64, y: F64) -> Vec2 {
  camera = @camera()
  camera.top_left + vec2(F32(x), F32(y)) / @window * camera.size
}
