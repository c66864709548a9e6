import ./rules/helpers { all_in, at, shafts, snake }
import ./rules/routes { Routes }

test "a journey runs from its door to its window" {
  var show = Show(shafts([0, 3]), all_in(:red))
  expect ending_at(show, at(3, 2))?.windows == [at(3, 0), at(3, 1), at(3, 2)]
  for _ in 0..27 { show.play_beat() }
  expect describe(show, at(3, 2)) == "This window's red lantern goes in at door 2 on beat 28."
  show.play_beat()
  expect describe(show, at(3, 2)) == "This window's red lantern went in at door 2 on beat 28."
  expect describe(show, at(2, 2)) == "No new lantern reaches this window in time."
}

test "a journey has each beat on which its lantern waits for a merge" {
  var routes = shafts([0, 1])
  routes.lead(at(0, 0), :to(at(1, 1)))
  show = Show(routes, all_in(:red))
  journeys = [1, 2].filter_map(floor => ending_at(show, at(1, floor))?.windows)
  expect journeys == [[at(0, 0), at(0, 0), at(1, 1)], [at(1, 0), at(1, 0), at(1, 1), at(1, 2)]]
}

test "the longest journey can be traced" {
  var routes = Routes()
  routes.add_chain(snake)
  expect ending_at(Show(routes, all_in(:red)), snake[599])?.windows == snake[..600]
}
