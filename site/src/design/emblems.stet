// The gallery's other pictures. Each lists its parts from the front to the back.
import shading { Vec2, abs, sin, vec2 }
import ../rules/color { Color }
import ./shapes { across_oval, distance_to, is_in_leaf, is_star, mirrored }

const spectrum: List<Color> = [:violet, :blue, :jade, :lime, :gold, :orange, :red]

pub fn sunrise(at: Vec2) -> Color {
  if at.y < 6.5 {
    if abs(at.x + sin(at.y * 2.4) * 2) < 2 + at.y { return :orange }
    return if sin(at.x * 0.5 + at.y * 2.1) > 0.4 { :blue } else { :midnight }
  }

  from_sun = at - vec2(0, 6.5)
  if from_sun.length() < 6.2 { return :white }
  if from_sun.length() < 9.7 { return :gold }
  is_ray = sin(from_sun.y.atan2(from_sun.x) * 17) > 0
  if from_sun.length() < 19 {
    return if is_ray { :gold } else { :red }
  }

  if is_ray { :orange } else { :violet }
}

pub fn lotus(point: Vec2) -> Color {
  (at, base) = (mirrored(point), vec2(0, 4))
  for tip in [vec2(0, 30), vec2(13, 25), vec2(22, 17), vec2(24, 7)] {
    if is_in_leaf(at, base, base.mix(tip, 0.35), 1.8) { return :gold }
    if is_in_leaf(at, base, base.mix(tip, 0.9), 3.2) { return :pink }
    if is_in_leaf(at, base, tip, 4.4) { return :white }
  }

  pad = across_oval(at, vec2(28, 3), vec2(8.5, 2.5))
  if pad < 1 {
    return if pad < 0.5 { :lime } else { :jade }
  }

  if at.y < 4.5 { return :blue }
  if is_star(point) { :gold } else { :midnight }
}

pub fn rainbow(point: Vec2) -> Color {
  at = mirrored(point)
  for puff in [vec2(13.5, 7), vec2(18.5, 8), vec2(23.5, 8), vec2(28, 6.5)] {
    if at.y > 4.5 and (at - puff).length() < 3.4 { return :white }
  }

  band = (across_oval(at, vec2(0, 4), vec2(1.1, 1)) - 10.5) / 1.75
  if at.y > 5.5 and 0 <= band < 7 { return spectrum[band.to_int_clamped(0, 6)] }
  if at.y < 1.6 + sin(point.x * 0.3) { return :jade }
  if is_star(point) { :sky } else { :midnight }
}

pub fn heart(point: Vec2) -> Color {
  at = mirrored(point)
  if across_oval(point, vec2(-8, 20.5), vec2(2.2, 1.1), turn: 0.8) < 1 { return :white }
  if is_in_heart(at, 1.3) { return :red }
  if is_in_heart(at, 0) { return :pink }
  for feather in 0..4 {
    tip = vec2(32 - F32(feather * feather), 20 - F32(feather) * 4.3)
    if is_in_leaf(at, vec2(9, 17), tip, 2.1) {
      return if feather % 2 == 0 { :white } else { :sky }
    }
  }

  if is_star(point) { :gold } else { :midnight }
}

fn is_in_heart(at: Vec2, inset: F32) -> Bool {
  distance_to(at, 6, 18) < 7.3 - inset or at.x + 1.7 + inset * 1.4 < at.y < 24 - at.x
}
