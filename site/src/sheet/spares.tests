import random
import ../design/design { Design }
import ../design/weaving
import ../rules/helpers { at, motley, shafts, tangle }
import ../rules/passing { Passing }
import ../rules/routes { Routes }
import ../rules/turns { Traffic }
import ./sheet { Door }

fn sheet_for(routes: Routes) -> Sheet { Sheet("", routes, motley()) }

fn early_count(door: Door) -> Size {
  var count = 0
  while count < door.lanterns.size and door.lanterns[count].goal is none { count += 1 }
  count
}

// How many early spares each door still has.
fn kept_by(sheet: Sheet) -> List<Size> { sheet.doors.map(early_count) }

// A plain model of the evening, in which each lantern is labeled with its door's number and its
// beat.
fn comes_true(sheet: Sheet) -> Bool {
  var routes = sheet.routes, traffic = Traffic.empty()
  var city: PerWindow<(Int, Int)?> = List.filled(grid_size, none), wanted = copy city
  for door in sheet.doors {
    routes.set_street_door(door.column, false)
    for lantern in door.lanterns {
      if lantern.goal is some(goal) { wanted[goal.window] = (door.number, lantern.beat) }
    }
  }

  for beat in 1..=sheet.beat {
    listed = sheet.doors.filter(door => door.lanterns.any(lantern => lantern.beat == beat))
    for door in listed { routes.set_street_door(door.column, true) }
    passing = Passing(routes, traffic)
    if passing.sources.count(source => source == :street) != listed.size { return false }
    city = passing.sources.map(source => if source is :window(from) { city[from] } else { none })
    for door in listed {
      if passing.sources[door.column] != :street { return false }
      city[door.column] = (door.number, beat)
    }

    traffic = passing.traffic_after(traffic)
  }

  city == wanted
}

// The sheet with fewer spares, once it's known to come true and to lack only early spares.
fn checked(routes: Routes, beats: Int = most_beats) -> Sheet {
  whole = sheet_for(routes)
  fewer = leave_out(whole, beats: beats)
  expect fewer.beat == whole.beat and fewer.out_of_reach == whole.out_of_reach
  expect fewer.doors.size == whole.doors.size and comes_true(fewer)
  expect fewer.left_out == whole.count_of(none) - fewer.count_of(none)
  for k, door in whole.doors {
    gone = door.lanterns.size - fewer.doors[k].lanterns.size
    expect gone <= early_count(door)
    expect fewer.doors[k] == Door { ..door, lanterns: door.lanterns[gone..] }
  }

  fewer
}

fn expect_no_door_to_open_later(fewer: Sheet) {
  for k, door in fewer.doors {
    var later = copy fewer
    for _ in 0..early_count(door) {
      _ = later.doors[k].lanterns.remove(0)
      expect not comes_true(later)
    }
  }
}

test "the ready-made chains need no early spares" {
  koi = checked(Design().routes)
  expect koi.left_out == 1658 and koi.lantern_count() == 2041 and koi.count_of(none) == 247
  expect koi.doors[..2].map(door => door.opening()) == [87, 92]

  straight = checked(weaving.straight())
  expect straight.left_out == 1734 and straight.count_of(none) == 0
}

test "with no doors or no spares, nothing is left out" {
  var routes = Routes()
  expect checked(routes).left_out == 0
  routes.add_chain(List.filled_by(5, floor => at(2, floor)))
  expect checked(routes).left_out == 0
}

test "two doors keep the spares that fill their lines to a merge, and their neighbors don't" {
  var routes = shafts([1, 2, 3])
  routes.add_chain([at(0, 0), at(0, 1), at(0, 2), at(1, 3)])
  fewer = checked(routes)
  expect kept_by(fewer) == [8, 8, 0, 0] and fewer.left_out == 32
}

test "a door keeps just the spares that set a fork's turn" {
  // The second fork only gets every other lantern. The far shaft is there to set the beat.
  var routes = shafts([0, 1, 2, 14])
  for column in [1, 2] { routes.set_street_door(column, false) }
  routes.fork(at(0, 1), :to(at(1, 2)))
  routes.fork(at(1, 3), :to(at(2, 4)))
  expect kept_by(sheet_for(routes)) == [31, 16] and kept_by(checked(routes)) == [2, 0]
}

test "two doors that can only open late together do" {
  var routes = shafts([0, 5])
  routes.add_chain([at(1, 0), at(0, 0)])
  expect kept_by(sheet_for(routes)) == [11, 10, 16] and kept_by(checked(routes)) == [1, 0, 0]
}

test "on tangled routes, the sheet comes true and no door could open later" (seed: u16) {
  set_time_limit(5m)
  var rng = random.new(seed)
  expect_no_door_to_open_later(checked(tangle(edit rng)))
}

test "that's so after a storm too" {
  set_time_limit(2m)
  var design = Design()
  design.raise_storm(5)
  fewer = checked(design.routes)
  expect fewer.left_out == 1241 and kept_by(fewer).sum() == 54
  expect_no_door_to_open_later(fewer)
}

test "a search that's cut short keeps more spares, and its sheet still comes true" {
  set_time_limit(2m)
  var design = Design()
  design.raise_storm(5)
  savings = [0, 300, 900].map(beats => checked(design.routes, beats: beats).left_out else 0)
  expect 0 == savings[0] < savings[1] < savings[2] < 1241
}

test "even the shortest search frees the doors whose routes meet no trouble" {
  var routes = shafts(List.filled_by(12, column => column))
  for column in [0, 3, 6, 9] { routes.lead(at(column + 1, 11), :to(at(column, 12))) }
  expect kept_by(checked(routes, beats: 1)).map(count => count == 0)
    == List.filled_by(12, column => column % 3 == 2)
}
