import ./helpers { at, shafts }

// A city whose first door takes red lanterns, its second gold ones, and the others blue ones.
data City { routes: Routes, lanterns: Lanterns, traffic: Traffic }

fn City.new(routes: Routes) -> City {
  City { routes, lanterns: List.filled(grid_size, none), traffic: Traffic.empty() }
}

fn City.play(edit self, beats: Int) {
  var load = List.filled(column_count, Color.blue)
  (load[0], load[1]) = (:red, :gold)
  for _ in 0..beats {
    passing = Passing(@routes, @traffic)
    @lanterns = passing.carry(@lanterns, load)
    @traffic = passing.traffic_after(@traffic)
  }
}

// The initials of the lanterns in these windows, with a dot for an empty one.
fn City.read(self, windows: [WindowId]) -> Text {
  windows.map(window => Text(@lanterns[window]?.name.first_bytes(1) else ".")).join("")
}

fn City.read_column(self, column: Int) -> Text {
  @read(List.filled_by(14, floor => at(column, floor)))
}

test "lanterns climb a floor on each beat, and leave by the roof" {
  var city = City(shafts([0]))
  city.play(3)
  expect city.read_column(0) == "rrr..........."
  city.routes.set_street_door(0, false)
  city.play(12)
  expect city.read_column(0) == "............rr"
}

test "lanterns line up at a dead end, and all move again once it's mended" {
  var city = City(shafts([0]))
  city.routes.lead(at(0, 4), :nowhere)
  city.play(20)
  expect city.read_column(0) == "rrrrr........."
  city.routes.lead(at(0, 4), :to(at(0, 5)))
  city.play(1)
  expect city.read_column(0) == "rrrrrr........"
}

test "a fork alternates" {
  var city = City(shafts([0, 1]))
  city.routes.set_street_door(1, false)
  city.routes.fork(at(0, 2), :to(at(1, 3)))
  city.play(10)
  expect city.read_column(0) == "rrr.r.r.r....."
  expect city.read_column(1) == "...r.r.r.r...."
}

test "a merge takes turns, and the lines behind it stay full" {
  var city = City(shafts([0, 1, 2]))
  city.routes.lead(at(0, 2), :to(at(1, 3)))
  city.routes.lead(at(2, 2), :to(at(1, 3)))
  city.play(10)
  expect city.read_column(0) == "rrr..........."
  expect city.read_column(1) == "gggrbgrbgr...."
  expect city.read_column(2) == "bbb..........."
}

test "a street door takes turns with a route that joins it" {
  var city = City(shafts([0, 1]))
  city.routes.lead(at(1, 0), :to(at(0, 0)))
  city.play(6)
  expect city.read_column(0) == "grgrgr........"
}

test "a merge that feeds another merge starves nobody" {
  var city = City(shafts([0, 1, 2]))
  city.routes.lead(at(0, 0), :to(at(1, 1)))
  city.routes.lead(at(2, 1), :to(at(1, 2)))
  city.play(40)
  expect city.read_column(1).contains("rbgbrbgb")
}

test "a full loop keeps turning" {
  loop_of_four = [at(0, 0), at(0, 1), at(1, 1), at(1, 0)]
  var city = City(shafts([0, 1]))
  city.play(2)
  city.routes = Routes()
  city.routes.lead_along(loop_of_four)
  city.routes.lead(at(1, 0), :to(at(0, 0)))
  expect city.read(loop_of_four) == "rrgg"
  city.play(1)
  expect city.read(loop_of_four) == "grrg"
}
