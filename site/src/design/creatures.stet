// The gallery's animals. Each lists its parts from the front to the back.
import shading { Vec2, abs, sin, vec2 }
import ../rules/color { Color }
import ./shapes { across_oval, distance_to, is_in_leaf, is_on_line, is_star, mirrored }

pub fn koi(at: Vec2) -> Color {
  if distance_to(at, 16, 15.5) < 1.1 { return :midnight }
  if across_oval(at, vec2(5, 14), vec2(16.5, 6.6)) < 1 {
    if distance_to(at, 20, 14) < 7.5 { return :white }
    stripe = sin(distance_to(at, 20, 14) * 0.75 + 0.7)
    return if stripe > 0.1 { :red } else if stripe > -0.6 { :orange } else { :white }
  }

  tail = vec2(at.x, abs(at.y - 14))
  if is_in_leaf(tail, vec2(-9, 0), vec2(-22, 6), 1.3) { return :red }
  if is_in_leaf(tail, vec2(-9, 0), vec2(-26, 8), 3.6) { return :orange }
  if is_in_leaf(at, vec2(10, 19), vec2(-5, 24.5), 2.8) { return :gold }
  if is_in_leaf(at, vec2(11, 10), vec2(3, 3), 2.1) { return :gold }
  if abs(distance_to(at, 26, 17.5) - 1.5) < 0.6 or distance_to(at, 24, 13.5) < 0.9 { return :sky }

  is_weed = sin(at.x * 1.5 + sin(at.y * 0.8) * 1.3) > 0.35 and at.y < abs(at.x) * 0.5 - 6
  if is_weed { :jade } else { :midnight }
}

pub fn butterfly(point: Vec2) -> Color {
  at = mirrored(point)
  if is_on_line(at, vec2(0, 6), vec2(0, 18), 1.2) or distance_to(at, 0, 20) < 2 { return :gold }
  if is_on_line(at, vec2(0, 21), vec2(4, 27), 0.55) { return :white }

  upper = across_oval(at, vec2(12, 17.5), vec2(12, 6.3), turn: 0.36)
  if distance_to(at, 17, 19.5) < 1.4 { return :midnight }
  if distance_to(at, 17, 19.5) < 2.8 { return :white }
  if upper < 1 {
    return if upper > 0.8 { :blue } else { :sky }
  }

  lower = across_oval(at, vec2(8.5, 7.5), vec2(9, 5), turn: -0.55)
  if distance_to(at, 10.5, 6) < 1.9 { return :white }
  if lower < 1 {
    return if lower > 0.74 { :violet } else { :pink }
  }

  flower(at - vec2(28.5, 9))
}

fn flower(at: Vec2) -> Color {
  if at.length() < 1.3 { return :gold }
  if at.length() < 3.2 + sin(at.y.atan2(at.x) * 5) { return :red }
  is_stem = at.y < 0 and abs(at.x) < 0.5
  if is_stem or is_in_leaf(mirrored(at), vec2(0, -9), vec2(6, -5), 1.1) { :jade } else { :midnight }
}

pub fn owl(point: Vec2) -> Color {
  at = mirrored(point)
  from_eye = distance_to(at, 4, 20)
  if from_eye < 1.3 { return :midnight }
  if from_eye < 3.7 {
    return if from_eye < 2.3 { :gold } else { :white }
  }

  if is_in_leaf(at, vec2(0, 19), vec2(0, 13.5), 1.6) { return :red }
  if is_on_line(at, vec2(3, 4), vec2(3, 2.5), 1.1) { return :gold }
  if across_oval(at, vec2(0, 9.5), vec2(5, 5)) < 1 {
    return if sin((at.y - at.x) * 2.1) > 0.4 { :orange } else { :white }
  }

  if across_oval(at, vec2(0, 19.5), vec2(9.5, 6)) < 1 { return :orange }
  if across_oval(at, vec2(0, 12), vec2(8, 8.5)) < 1 { return :orange }
  if is_in_leaf(at, vec2(4, 22), vec2(10, 27), 2) { return :orange }
  for feather in 0..5 {
    tip = vec2(31 - F32(feather * feather) * 0.8, 20 - F32(feather) * 3.8)
    if is_in_leaf(at, vec2(4, 13), tip, 2) {
      return if feather % 2 == 0 { :red } else { :gold }
    }
  }

  if abs(at.y - 1.6 - sin(point.x * 0.2) * 0.6) < 0.9 { return :jade }
  if is_star(point) { :sky } else { :midnight }
}

pub fn dragon(at: Vec2) -> Color {
  if distance_to(at, 15, 20) < 1.1 { return :white }
  if distance_to(at, 14, 18.5) < 3.7 { return :red }
  if is_on_line(at, vec2(15, 18.5), vec2(22, 19), 1.4) { return :red }
  if is_on_line(at, vec2(15, 16), vec2(20, 13.5), 0.9) { return :red }
  if is_on_line(at, vec2(13, 21), vec2(8, 25), 0.7) { return :gold }
  if is_on_line(at, vec2(15, 22), vec2(13, 27), 0.7) { return :gold }
  if is_in_leaf(at, vec2(19, 16.5), vec2(32, 12), 1.4) { return :gold }
  if is_in_leaf(at, vec2(21, 16), vec2(38, 9), 3.5) { return :orange }

  above_spine = at.y - 13 - sin(at.x * 0.25 - 1.7) * 5.5
  girth = min((at.x + 39) * 0.16, 3.5)
  if at.x < 13 {
    if abs(above_spine) < girth {
      return if above_spine < girth * -0.45 { :gold } else { :red }
    }

    if 0 < above_spine < girth + 0.9 + sin(at.x * 2) * 1.2 { return :jade }
  }

  for hip in [vec2(-20, 8), vec2(5, 8)] {
    if is_on_line(at, hip, hip + vec2(2, -5), 0.9) { return :red }
    if is_on_line(at, hip + vec2(2, -5), hip + vec2(5, -5), 0.8) { return :white }
  }

  if at.y < abs(sin(at.x * 0.4)) * 2.2 { :blue } else { :midnight }
}
