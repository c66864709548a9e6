import ./rules/helpers { all_in, at, shafts }

test "a journey runs from its door to its window" {
  var show = Show(shafts([0, 3]), all_in(:red))
  expect ending_at(show, at(3, 2))?.windows == [at(3, 0), at(3, 1), at(3, 2)]
  for _ in 0..27 { show.play_beat() }
  expect describe(show, at(3, 2)) == "This window's red lantern goes in at door 2 on beat 28."
  show.play_beat()
  expect describe(show, at(3, 2)) == "This window's red lantern went in at door 2 on beat 28."
  expect describe(show, at(2, 2)) == "No new lantern reaches this window in time."
}
