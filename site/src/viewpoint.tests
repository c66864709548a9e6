test "zooming keeps the same point under the pointer" {
  var seen = Viewpoint(960, 640)
  (place, before) = (vec2(200, 400), seen.point_under(vec2(200, 400)))
  seen.follow(place, place, 3)
  expect seen.zoom == 3 and (seen.point_under(place) - before).length() < 0.001
}

test "the city can't be dragged out of sight, and zooming out centers it again" {
  var seen = Viewpoint(960, 640)
  seen.follow(Vec2.zero(), vec2(99999, 0), 2)
  expect seen.center.x == -20.5
  seen.zoom_by(0.01)
  expect seen.camera() == Viewpoint(960, 640).camera()
}
