import ./helpers { at, shafts, snake }

test "the higher a window is, the earlier its lantern comes in" {
  rehearsal = Rehearsal(shafts([2]), Traffic.empty())
  expect rehearsal.length() == 30
  expect rehearsal.trace_back(at(2, 0), 30) == Entry { door: 2, beat: 29 }
  expect rehearsal.trace_back(at(2, 13), 30) == Entry { door: 2, beat: 16 }
  expect rehearsal.trace_back(at(3, 0), 30) is none
}

test "a trace goes back through a merge to each door in turn" {
  var routes = shafts([0, 1])
  routes.lead(at(0, 2), :to(at(1, 3)))
  rehearsal = Rehearsal(routes, Traffic.empty())
  doors = [3, 4, 5, 6].filter_map(floor => rehearsal.trace_back(at(1, floor), 10)?.door)
  expect doors == [0, 1, 0, 1]
}

test "a rehearsal stops at its limit, however long the route is" {
  var routes = Routes()
  routes.add_chain(snake)
  rehearsal = Rehearsal(routes, Traffic.empty())
  expect rehearsal.length() == 600
  expect rehearsal.trace_back(snake[599], 600) == Entry { door: 0, beat: 0 }
  expect rehearsal.trace_back(snake[600], 600) is none
}

test "with no way in, a rehearsal still lasts 16 beats" {
  expect Rehearsal(Routes(), Traffic.empty()).length() == 16
}
