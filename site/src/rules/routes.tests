import ./helpers { at, shafts }

test "impossible ways and doors are refused" {
  var routes = Routes()
  routes.lead(at(0, 0), :to(at(2, 0)))
  routes.lead(at(0, 5), :roof_door)
  routes.fork(at(0, 13), :to(14 * 72))
  routes.set_street_door(at(0, 1), true)
  expect routes == Routes()
}

test "a chain runs from a street door to a roof door" {
  routes = shafts([0])
  expect routes.offices[0] == Office { even: :to(72), odd: :to(72), has_street_door: true }
  expect routes.offices[at(0, 13)] == Office { even: :roof_door, odd: :roof_door }
}

test "a fork keeps the old way on every other beat, until the office is led one way again" {
  var routes = shafts([0])
  routes.fork(at(0, 2), :to(at(1, 2)))
  expect routes.offices[at(0, 2)] == Office { even: :to(at(0, 3)), odd: :to(at(1, 2)) }
  routes.lead(at(0, 2), :to(at(0, 3)))
  expect routes == shafts([0])
}

test "a fork takes the beats that another fork has left free" {
  parity = each(Parity.even, Parity.odd)
  var routes = shafts([0, 1])
  routes.set_way(at(0, 2), parity, :to(at(1, 3)))
  routes.fork(at(1, 2), :to(at(0, 3)))
  expect routes.way(at(1, 2), parity) == :to(at(0, 3))
  expect routes.offices[at(1, 2)].is_fork()
}

test "a pair may share a window and the sky, but not a window and a dead end" {
  var routes = Routes()
  second_way = each(Way.to(at(1, 12)), Way.roof_door, Way.nowhere)
  for (column, parity) in [(0, Parity.even), (2, Parity.odd)] {
    routes.set_way(at(column, 13), parity, :to(at(1, 13)))
    routes.set_way(at(column, 13), parity.other(), second_way)
  }

  expect routes.is_paired(at(each(0, 2), 13)) == (second_way != :nowhere)
}

expect not shafts([0]).is_paired(at(0, 2))
