// The part of the scene that the browser's window shows.
import shading { Camera2d, Vec2, vec2 }

// The whole city fits in a rectangle of this size, with some sky and some river.
const whole_size = vec2(82, 55)
const whole_center = vec2(0, -14.5)
const closest_zoom = 9

// `window` is the window's size. Like the places in it, that's measured in CSS pixels.
pub type Viewpoint {
  window: Vec2 = vec2(1, 1),
  pub readonly center: Vec2 = whole_center,
  pub readonly zoom: F32 = 1,
}

pub fn Viewpoint.new(width: Int, height: Int) -> Viewpoint {
  var whole = Viewpoint {}
  whole.resize(width, height)
  whole
}

pub fn Viewpoint.resize(edit self, width: Int, height: Int) {
  @window = vec2(F32(max(width, 1)), F32(max(height, 1)))
}

fn Viewpoint.pixel_size(self) -> F32 { (whole_size / @window).max_abs_component() / @zoom }

pub fn Viewpoint.camera(self) -> Camera2d {
  Camera2d { top_left: @point_under(Vec2.zero()), size: @window * @pixel_size() }
}

pub fn Viewpoint.point_under(self, place: Vec2) -> Vec2 {
  @center + (place - @window / 2) * @pixel_size()
}

// Zooms, and slides what was under one place to another, as far as the city's edges allow.
pub fn Viewpoint.follow(edit self, from: Vec2, to: Vec2, scale: F32) {
  held = @point_under(from)
  @zoom = (@zoom * scale).clamp(1, closest_zoom)
  @look_at(@center + held - @point_under(to))
}

// Brings this point to the middle, as far as the city's edges allow.
pub fn Viewpoint.look_at(edit self, point: Vec2) {
  slack = whole_size * (0.5 - 0.5 / @zoom)
  @center = point.max(whole_center - slack).min(whole_center + slack)
}

pub fn Viewpoint.zoom_by(edit self, scale: F32) { @follow(@window / 2, @window / 2, scale) }
