// The part of the scene that the browser's window shows.
import shading { Camera2d, Vec2, vec2 }
import ./layout
import ./rules/skyline

// The whole city fits in a rectangle of this size, with some sky and some river.
const whole_size = vec2(82, 55)
const whole_center = vec2(0, -14.5)
const closest_zoom = 9

// The windows and doors lie between these, with a little to spare.
const city_top: F32 = layout.y_of(skyline.floor_count) - 1
const city_bottom: F32 = layout.waterline

// On a short screen, the sky and the river are trimmed until windows are this many pixels apart.
const handy_pixels: F32 = 10

// `window` is the window's size, and the controls begin `clear_height` below its top. Like the
// places in it, those are measured in CSS pixels.
pub type Viewpoint {
  window: Vec2 = vec2(1, 1),
  clear_height: F32 = 1,
  pub readonly center: Vec2 = whole_center,
  pub readonly zoom: F32 = 1,
}

pub fn Viewpoint.new(width: Int, height: Int, controls_top: F64? = none) -> Viewpoint {
  var whole = Viewpoint {}
  whole.resize(width, height, controls_top)
  whole
}

// On a tiny screen, a city that's partly covered is better than none.
pub fn Viewpoint.resize(edit self, width: Int, height: Int, controls_top: F64?) {
  @window = vec2(F32(max(width, 1)), F32(max(height, 1)))
  @clear_height = max(controls_top.map(top => F32(top)) else @window.y, @window.y / 4)
}

fn Viewpoint.unzoomed_pixel_size(self) -> F32 {
  whole = whole_size / @window
  max(max(whole.x, min(whole.y, 1 / handy_pixels)), (city_bottom - city_top) / @clear_height)
}

fn Viewpoint.pixel_size(self) -> F32 { @unzoomed_pixel_size() / @zoom }

// Where `center` is drawn. That's as near the window's middle as leaves the whole city clear.
fn Viewpoint.middle(self) -> Vec2 {
  above = (whole_center.y - city_top) / @unzoomed_pixel_size()
  below = (city_bottom - whole_center.y) / @unzoomed_pixel_size()
  vec2(@window.x / 2, min(max(@window.y / 2, above), @clear_height - below))
}

pub fn Viewpoint.camera(self) -> Camera2d {
  Camera2d { top_left: @point_under(Vec2.zero()), size: @window * @pixel_size() }
}

pub fn Viewpoint.point_under(self, place: Vec2) -> Vec2 {
  @center + (place - @middle()) * @pixel_size()
}

// Zooms, and slides what was under one place to another, as far as the city's edges allow.
pub fn Viewpoint.follow(edit self, from: Vec2, to: Vec2, scale: F32) {
  held = @point_under(from)
  @zoom = (@zoom * scale).clamp(1, closest_zoom)
  @look_at(@center + held - @point_under(to))
}

// Brings this point to the middle, as far as the city's edges allow.
pub fn Viewpoint.look_at(edit self, point: Vec2) {
  slack = whole_size * (0.5 - 0.5 / @zoom)
  @center = point.max(whole_center - slack).min(whole_center + slack)
}

pub fn Viewpoint.zoom_by(edit self, scale: F32) { @follow(@middle(), @middle(), scale) }
