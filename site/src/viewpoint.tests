test "zooming keeps the same point under the pointer" {
  var seen = Viewpoint(960, 640)
  (place, before) = (vec2(200, 400), seen.point_under(vec2(200, 400)))
  seen.follow(place, place, 3)
  expect seen.zoom == 3 and (seen.point_under(place) - before).length() < 0.001
}

test "the city can't be dragged out of sight, and zooming out centers it again" {
  var seen = Viewpoint(960, 640)
  seen.follow(Vec2.zero(), vec2(99999, 0), 2)
  expect seen.center.x == -20.5
  seen.zoom_by(0.01)
  expect seen.camera() == Viewpoint(960, 640).camera()
}

type Pixels = Int where 320 <= it <= 5120
type Percent = Int where 25 <= it <= 100

test "the whole city is above the controls, and can still be reached when zoomed in" (
  width: Pixels,
  height: Pixels,
  clear: Percent,
) {
  controls_top = F32(height * clear) / 100
  var seen = Viewpoint(width, height, controls_top: F64(controls_top))
  corners = [vec2(-38.8, -35.85), vec2(38.8, 0)]
  for zoom in [1, 2, 9] {
    seen.zoom_by(F32(zoom) / seen.zoom)
    for corner in corners {
      seen.look_at(corner)
      first = seen.point_under(Vec2.zero())
      last = seen.point_under(vec2(F32(width), controls_top))
      expect corner.max(first).min(last) == corner
    }
  }
}

test "on a phone that's held sideways, the city takes all the room above the controls" {
  seen = Viewpoint(844, 390, controls_top: 300.0)
  expect -36.5 < seen.point_under(Vec2.zero()).y and seen.point_under(vec2(0, 300)).y < 1
}
