import ../design/design { Design }
import ../rules/helpers { at, motley, shafts }

fn comes_true(sheet: Sheet) -> Bool {
  var staging = Staging()
  staging.bears_out(sheet)
}

// The sheet for these routes, without the first few lanterns of each door.
fn shortened(routes: Routes, counts: [Size]) -> Sheet {
  var sheet = Sheet("", routes, motley())
  for k, count in counts { sheet.doors[k].lanterns.remove_range(0, count) }
  sheet
}

test "a whole sheet comes true" {
  expect comes_true(shortened(Design().routes, [])) and comes_true(shortened(Routes(), []))
}

test "a door with a route to itself can open late" {
  expect comes_true(shortened(shafts([0, 1]), [16, 3]))
}

test "a door that opens late before a merge has room on a beat that it doesn't list" {
  var routes = shafts([1]), staging = Staging()
  routes.add_chain([at(0, 0), at(0, 1), at(0, 2), at(1, 3)])
  expect not staging.bears_out(shortened(routes, [0, 1]))

  // The second door lists beats 2, 3 and 5, but its line hasn't reached the merge by beat 4.
  expect staging.length() == 4
}

test "a fork that misses a spare sends the picture's lanterns the wrong way" {
  // The second fork only gets every other lantern.
  var routes = shafts([0, 1, 2])
  for column in [1, 2] { routes.set_street_door(column, false) }
  routes.fork(at(0, 1), :to(at(1, 2)))
  routes.fork(at(1, 3), :to(at(2, 4)))
  expect [0, 4, 8].all(count => comes_true(shortened(routes, [count])))
  expect not [2, 6, 10].any(count => comes_true(shortened(routes, [count])))
}

test "a sheet doesn't come true if one of its spares is still indoors" {
  var sheet = shortened(shafts([0]), [])
  sheet.doors[0].lanterns[29].goal = none
  expect not comes_true(sheet)
}
