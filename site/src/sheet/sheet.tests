import random
import ../design/design { Design }
import ../design/gallery { Subject }
import ../design/weaving
import ../rules/helpers { at, motley, painting_of, shafts, snake, tangle }
import ../rules/passing { Load, Passing }
import ../rules/turns { Traffic }
import ./csv_file
import ./spares
import ./wording

fn words_of(door: Door) -> List<Text> {
  door.lines().map(line => "{wording.beats_of(line)}: {line.count()} {wording.name_of(line.paper)}")
}

// The beat, and the numbers of doors, lanterns, spares and windows out of reach.
pub fn figures_of(sheet: Sheet) -> List<Int> {
  [sheet.beat, sheet.doors.size, sheet.lantern_count(), sheet.count_of(none), sheet.out_of_reach]
}

pub fn gold_line() -> Sheet {
  Sheet(
    "Your Picture",
    weaving.straight(),
    painting_of(:gold, List.filled_by(16, k => at(30 + k, 10))),
  )
}

test "a gold line, on chains that go straight up" {
  sheet = gold_line()
  expect figures_of(sheet) == [49, 72, 3528, 1734, 0]
  expect sheet.count_of(:midnight) == 1778 and sheet.count_of(:gold) == 16
  expect sheet.doors[30].name == "Door 31, in column 31" and sheet.doors[30].lanterns.size == 49
  expect words_of(sheet.doors[30]) == [
    "Beats 1–20: 20 spare",
    "Beats 21–38: 18 midnight",
    "Beat 39: 1 gold",
    "Beats 40–49: 10 midnight",
  ]
}

test "with no doors, no color is counted" {
  sheet = Sheet("", Routes(), motley())
  expect figures_of(sheet) == [16, 0, 0, 0, 1794]
  expect Color.all.all(paper => sheet.count_of(paper) == 0)
}

test "a route that stops takes only the lanterns that fill it" {
  var routes = Routes()
  routes.add_chain(List.filled_by(5, floor => at(2, floor)))
  sheet = Sheet("", routes, painting_of(:red, [at(2, 4), at(2, 5)]))
  expect figures_of(sheet) == [21, 1, 5, 0, 1789]
  expect sheet.count_of(:midnight) == 4 and sheet.count_of(:red) == 1
  expect sheet.doors[0].name == "Door 1, in column 3"
  expect words_of(sheet.doors[0]) == ["Beat 1: 1 red", "Beats 2–5: 4 midnight"]
}

test "a beat on which a door waits for a merge ends a run" {
  var routes = shafts([1])
  routes.add_chain([at(0, 0), at(0, 1), at(0, 2), at(1, 3)])
  sheet = Sheet("", routes, painting_of(:red, [at(1, 13)]))
  expect figures_of(sheet) == [30, 2, 33, 16, 1777]
  expect sheet.count_of(:midnight) == 16 and sheet.count_of(:red) == 1
  expect sheet.doors.map(door => door.lanterns.size) == [17, 16]
  expect words_of(sheet.doors[0])
    == ["Beats 1–4: 4 spare"]
      + [6, 8, 10, 12].map(beat => "Beat {beat}: 1 spare")
      + ["Beat 14: 1 red"]
      + List.filled_by(8, k => "Beat {16 + 2 * k}: 1 midnight")
  expect words_of(sheet.doors[1])[..2] == ["Beats 1–3: 3 spare", "Beat 5: 1 spare"]
}

pub fn door_listing(beats: [Int]) -> Door {
  Door { number: 1, column: 0, name: "", lanterns: beats.map(beat => Lantern { beat, goal: none }) }
}

test "a door must wait if a beat is unlisted between its first line and the end" {
  expect door_listing([1, 2, 3]).must_wait(4) and door_listing([1, 3, 4]).must_wait(4)
  expect not door_listing([1, 2, 3, 4]).must_wait(4) and not door_listing([3, 4]).must_wait(4)
  expect not door_listing([]).must_wait(4)
}

// Plays the rules from an empty city, with no rehearsal, and with doorkeepers who have only their
// lines. They stay away until the first, and pick their spares at random.
fn staged(sheet: Sheet, routes: Routes, edit rng: random.Rng) -> Lanterns {
  lines = sheet.doors.map(door => door.lines())
  var traffic = Traffic.empty(), city: Lanterns = List.filled(skyline.grid_size, none)
  for beat in 1..=sheet.beat {
    var attended = copy routes
    for k, door in sheet.doors {
      attended.set_street_door(door.column, lines[k].any(line => line.first <= beat))
    }

    passing = Passing(attended, traffic)
    var load: Load = List.filled_by(column_count, _ => Color.all[rng.below(Color.all.size)])
    var listed = List<Column>()
    for k, door in sheet.doors {
      for line in lines[k].filter(line => line.first <= beat <= line.last) {
        listed.push(door.column)
        if line.paper is some(paper) { load[door.column] = paper }
      }
    }

    expect listed == skyline.windows.filter(window => passing.sources[window] == :street)
    (city, traffic) = (passing.carry(city, load), passing.traffic_after(traffic))
  }

  city
}

fn expect_to_form(routes: Routes, picture: Picture, edit rng: random.Rng) {
  whole = Sheet("", routes, picture)
  for sheet in [whole, spares.leave_out(whole)] {
    expect_sheet_to_form(sheet, routes, picture, edit rng)
  }
}

fn expect_sheet_to_form(sheet: Sheet, routes: Routes, picture: Picture, edit rng: random.Rng) {
  city = staged(sheet, routes, edit rng)
  lit = skyline.windows.filter(window => city[window] is not none)
  expect lit.all(window => city[window] == picture[window])
  expect sheet.out_of_reach == 1794 - lit.size
  expect sheet.count_of(none) == sheet.lantern_count() - lit.size
  for paper in Color.all {
    expect sheet.count_of(paper) == city.count(it => it == paper)
  }

  goals = sheet.doors.flat_map(door => door.lanterns.filter_map(lantern => lantern.goal?.window))
  expect goals.sorted() == lit

  // The file has the same lanterns as the lines, in the same order.
  var rows = List<Text>()
  for k, door in sheet.doors {
    for line in door.lines() {
      for beat in line.first..=line.last {
        rows.push("{k + 1},{door.column + 1},{beat},{wording.name_of(line.paper)}")
      }
    }
  }

  expect rows.size == sheet.lantern_count()
  expect csv_file.text_of(sheet).lines()[1..].map(row => row.split(',').list()[..4].join(","))
    == rows
}

test "doorkeepers who follow their lines form the picture, on tangled routes" (seed: u16) {
  set_time_limit(2m)
  var rng = random.new(seed)
  routes = tangle(edit rng)
  picture: Picture = List.filled_by(skyline.grid_size, _ => Color.all[rng.below(3)])
  expect_to_form(routes, picture, edit rng)
}

test "they do on the opening design too, and on a route that's too long to fill" {
  var rng = random.new(1), endless = Routes()
  endless.add_chain(snake)
  expect_to_form(Design().routes, Subject.koi.picture(), edit rng)
  expect_to_form(endless, motley(), edit rng)
}

// This is why a doorkeeper with nothing to put in has to wait.
test "a full loop keeps its picture only while its door is waiting" {
  var rng = random.new(1), routes = Routes()
  routes.add_chain([at(0, 0), at(0, 1), at(1, 0), at(0, 0)])
  expect_to_form(routes, motley(), edit rng)

  full = Show(routes, motley()).rehearsal.traffic[10]
  expect not Passing(routes, full).sends(at(0, 1))
  routes.set_street_door(0, false)
  expect Passing(routes, full).sends(at(0, 1))
}

// Doors that merge in twos and so wait on every other beat, while a slow route keeps the show
// going.
fn busiest_routes() -> Routes {
  var routes = shafts(List.filled_by(30, k => 2 * k) + [60, 61, 62])
  for k in 0..30 { routes.add_chain([at(2 * k + 1, 0), at(2 * k, 1)]) }
  for k in 0..3 { routes.fork(at(60 + k, k), :to(at(61 + k, k + 1))) }
  for column in [61, 62] { routes.set_street_door(column, false) }
  routes.lead_along(List.filled_by(90, k => {
    (floor, along) = (3 + k / 9, k % 9)
    at(if floor % 2 == 1 { 63 + along } else { 71 - along }, floor)
  }))

  routes
}

test "a sheet of 600 beats and 18,000 lines" {
  set_time_limit(2m)
  var rng = random.new(1)
  sheet = Sheet("", busiest_routes(), motley())
  expect sheet.beat == 600 and sheet.doors.sum(door => door.lines().size) > 18_000
  expect_to_form(busiest_routes(), motley(), edit rng)
}
