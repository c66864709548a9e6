// The loading sheet, as a person meets it. Its places count from 1, and `at` from 0.
import test_tabs { BrowserTab, TestFile, becomes_true, css, role, wait }
import ../design/design { Design }
import ../design/weaving
import ../layout { center_of, street_door }
import ../rules/helpers { at, motley }
import ../rules/routes { Routes }
import ../rules/skyline { WindowId }
import ../testing/hands { click_at, paint_gold_line, paint_line, point_at, route_from_the_street }
import ../testing/looking { sample_windows }
import ../testing/storing { saved_design, saved_text, store_design }
import ../testing/visiting { choose, open_city, reload }

with test_tabs

// The title, the totals and the papers, and then any windows that are out of reach.
fn summary(tab: BrowserTab) -> Text {
  tab.texts(css(".summary :is(h3, li, .unreachable)")).join(" | ")
}

// A door's heading, its number of lanterns and its lines.
fn door_page(tab: BrowserTab, number: Int) -> List<Text> {
  tab.texts(css("#door-{number} :is(h3, p, li)"))
}

// What a door's printed page has, apart from what's on the screen.
fn printed_notes(tab: BrowserTab, number: Int) -> List<Text> {
  tab.set_printing(true)
  wait(500ms)
  notes = tab.texts(css("#door-{number} :is(.caption, .reminder)"))
  tab.set_printing(false)
  wait(500ms)
  notes
}

fn wait_until(beat: Int) -> Text {
  "After the first line, wait at the door on each beat that isn't listed, up to beat {beat}. "
    + "Put nothing in, but stand as if with a lantern."
}

fn go_to_door(tab: BrowserTab, number: Int) {
  tab.type("Go to door", "{number}")
  tab.press("enter")
}

fn is_in_view(tab: BrowserTab, number: Int) -> Bool {
  (scroller, heading) =
    (tab.bounding_box(css(".scroller")), tab.bounding_box(css("#door-{number} h3")))
  scroller.y <= heading.y and heading.y + heading.height <= scroller.y + scroller.height
}

fn downloaded(tab: BrowserTab) -> TestFile {
  before = tab.downloads().size
  tab.click("Download")
  expect tab.downloads().size == before + 1
  tab.downloads()[before]
}

fn open_gold_line() -> BrowserTab {
  tab = open_city()
  choose(tab, "Chains", "Straight up")
  paint_gold_line(tab, brush_size: 1)
  tab.click("Loading sheet")
  tab
}

test "the sheet for a gold line, on chains that go straight up" {
  set_time_limit(5m)
  tab = open_gold_line()
  expect summary(tab)
    == "Your Picture | Forms on beat 49 | 72 doors | 3,528 lanterns | 1,734 spares | "
      + "1,778 midnight | 16 gold"
  expect tab.has_text(css(".summary"), "from an empty city, with beats counted from 1")
  expect door_page(tab, 31) == [
    "Door 31, in column 31",
    "49 lanterns",
    "Beats 1–20: 20 spare",
    "Beats 21–38: 18 midnight",
    "Beat 39: 1 gold",
    "Beats 40–49: 10 midnight",
  ]

  expect tab.count(css("#door-31 .sample")) == 3
  expect tab.attribute(css("#door-31 li:nth-of-type(3) .sample"), "style")
    == "background-color: rgb(255, 200, 40);"

  file = downloaded(tab)
  rows = file.text().lines()
  expect file.name == "Your Picture, beat 49.csv" and file.text().ends_with(",72,1\n")
  expect rows.size == 3529 and rows[0] == "door,column,beat,paper,window_column,window_floor"
  expect rows[1] == "1,1,1,spare,," and rows[36] == "1,1,36,midnight,1,14"
  expect rows.first_where(row => row.contains("gold")) == "31,31,39,gold,31,11"

  tab.click("Close")
  expect tab.count(role(:dialog)) == 0 and tab.is_focused("Loading sheet")
}

test "the sheet for no doors, and then for a route that stops" {
  set_time_limit(5m)
  tab = open_city()
  paint_line(tab, :red, at(2, 4), at(2, 4), brush_size: 1)
  choose(tab, "Chains", "Remove them all")
  tab.press("l")
  expect tab.is_visible("No doors are open.") and tab.count(css(".door")) == 0
  expect tab.is_disabled("Download") and tab.is_disabled("Print")
  expect summary(tab)
    == "Your Picture | Forms on beat 16 | 0 doors | 0 lanterns | 0 spares | "
      + "1,794 windows out of reach"
  tab.press("escape")

  route_from_the_street(tab, [at(2, 0), at(2, 4)])
  tab.press("l")
  expect not tab.is_visible("No doors are open.")
  expect summary(tab)
    == "Your Picture | Forms on beat 21 | 1 door | 5 lanterns | 0 spares | "
      + "4 midnight | 1 red | 1,789 windows out of reach"
  expect door_page(tab, 1)
    == ["Door 1, in column 3", "5 lanterns", "Beat 1: 1 red", "Beats 2–5: 4 midnight"]
  expect printed_notes(tab, 1) == ["Your Picture, beat 21", wait_until(21)]

  tab.click("Fewer spares")
  expect summary(tab)
    == "Your Picture | Forms on beat 21 | 1 door | 5 lanterns | 0 spares | 0 spares left out | "
      + "4 midnight | 1 red | 1,789 windows out of reach"
  expect door_page(tab, 1)[2..] == ["Beat 1: 1 red", "Beats 2–5: 4 midnight"]
  expect printed_notes(tab, 1) == ["Your Picture, beat 21, fewer spares", wait_until(21)]

  for label in ["Close", "Watch"] { tab.click(label) }
  point_at(tab, street_door(2))
  expect tab.texts(css(".hint")) == ["Door 1, in column 3"]
}

test "the sheet for chains that go straight up, once a street door has been cut" {
  set_time_limit(5m)
  tab = open_city()
  choose(tab, "Chains", "Straight up")
  choose(tab, "Picture", "Blank canvas")
  tab.click("Cut")
  click_at(tab, street_door(2))
  tab.click("Loading sheet")
  expect summary(tab)
    == "Your Picture | Forms on beat 49 | 71 doors | 3,479 lanterns | 1,699 spares | "
      + "1,780 midnight | 14 windows out of reach"
  expect door_page(tab, 3)
    == ["Door 3, in column 4", "49 lanterns", "Beats 1–35: 35 spare", "Beats 36–49: 14 midnight"]
}

test "the sheet for two routes that merge" {
  set_time_limit(5m)
  tab = open_city()
  paint_line(tab, :red, at(1, 13), at(1, 13), brush_size: 1)
  choose(tab, "Chains", "Remove them all")
  route_from_the_street(tab, [at(1, 0), at(1, 13)], leaves: true)
  route_from_the_street(tab, [at(0, 0), at(0, 2), at(1, 3)])
  tab.press("l")
  expect summary(tab)
    == "Your Picture | Forms on beat 30 | 2 doors | 33 lanterns | 16 spares | "
      + "16 midnight | 1 red | 1,777 windows out of reach"
  expect door_page(tab, 1)
    == ["Door 1, in column 1", "17 lanterns", "Beats 1–4: 4 spare"]
      + [6, 8, 10, 12].map(beat => "Beat {beat}: 1 spare")
      + ["Beat 14: 1 red"]
      + List.filled_by(8, k => "Beat {16 + 2 * k}: 1 midnight")
  expect door_page(tab, 2)[..4]
    == ["Door 2, in column 2", "16 lanterns", "Beats 1–3: 3 spare", "Beat 5: 1 spare"]

  // Both doors need all their spares, to fill their lines to the merge.
  pages = [1, 2].map(door => door_page(tab, door))
  tab.click("Fewer spares")
  expect summary(tab).contains("33 lanterns | 16 spares | 0 spares left out")
  expect [1, 2].map(door => door_page(tab, door)) == pages
}

test "opening the sheet doesn't end a stroke of the keys, which goes on afterward" {
  set_time_limit(5m)
  tab = open_city()
  choose(tab, "Chains", "Straight up")
  tab.click("Cut")
  tab.press_in(css("canvas"), "space")
  tab.press("l")
  expect summary(tab).starts_with("The Koi | Forms on beat 49 | 72 doors | 3,528 lanterns")
  expect saved_design(tab).routes == weaving.straight()

  for key in ["escape", "up", "space"] { tab.press(key) }
  var expected = weaving.straight()
  for floor in [12, 13] { expected.lead(at(35, floor), :nowhere) }
  expect saved_design(tab).routes == expected
}

test "any door can be gone to by its number, or picked from the list, again and again" {
  set_time_limit(5m)
  tab = open_gold_line()
  for number in [72, 7, 1, 31] {
    expect not is_in_view(tab, number)
    go_to_door(tab, number)
    expect is_in_view(tab, number) and tab.is_focused(css("#door-{number}"))
  }

  tab.type("Go to door", "73")
  expect tab.is_visible("No such door")
  tab.press("enter")
  expect is_in_view(tab, 31)
  tab.type("Go to door", "6")
  tab.click(role(:option, "Door 64, in column 64"))
  expect is_in_view(tab, 64)
}

test "the sheet keeps its picture and its place while the gallery moves on" {
  set_time_limit(5m)
  tab = open_city()
  tab.press("l")
  go_to_door(tab, 20)
  place = tab.bounding_box(css("#door-20"))
  expect becomes_true(30s, () => tab.has_text(css(".announcement"), "The Butterfly"))
  wait(1s)
  expect summary(tab).starts_with("The Koi | Forms on beat 137")
  expect tab.bounding_box(css("#door-20")) == place and is_in_view(tab, 20)
  expect downloaded(tab).name == "The Koi, beat 137.csv"

  for key in ["escape", "l"] { tab.press(key) }
  expect summary(tab).starts_with("The Butterfly | Forms on beat 137")
  expect saved_text(tab) is none
}

test "the sheet follows a change of design in another tab" {
  set_time_limit(5m)
  first = open_city()
  choose(first, "Picture", "Blank canvas")
  first.press("l")
  expect summary(first).starts_with("Your Picture | Forms on beat 137 | 27 doors")

  second = open_city()
  choose(second, "Chains", "Straight up")
  expect summary(first).starts_with("Your Picture | Forms on beat 49 | 72 doors")
  file = downloaded(first)
  expect file.name == "Your Picture, beat 49.csv" and file.text().lines().size == 3529
  choose(second, "Chains", "Remove them all")
  expect first.is_visible("No doors are open.")
  first.press("escape")
  expect first.count(role(:dialog)) == 0
}

test "a change of design brings the sheet to the picture that's then on show" {
  set_time_limit(5m)
  tab = open_city()
  for key in ["h", "l"] { tab.press(key) }
  expect becomes_true(30s, () => tab.has_text(css(".announcement"), "The Butterfly"))
  store_design(tab, Design())
  expect summary(tab).starts_with("The Koi | Forms on beat 137")
  store_design(tab, Design { routes: weaving.straight() })
  expect summary(tab).starts_with("The Butterfly | Forms on beat 49")
}

test "the koi's sheet changes nothing, and is the same whatever is indoors" {
  set_time_limit(5m)
  tab = open_city()
  tab.click("Pause or play")
  wait(1s)
  countdown = tab.texts(role(:timer))
  tab.press("l")
  expect summary(tab)
    .starts_with("The Koi | Forms on beat 137 | 27 doors | 3,699 lanterns | 1,905 spares")

  first = downloaded(tab)
  tab.click("Close")
  wait(1s)
  expect tab.texts(role(:timer)) == countdown and tab.is_disabled("Undo")
  expect saved_text(tab) is none

  // sheet.tests compares every window.
  for window in sample_windows()[..8] {
    place = ",{skyline.column_of(window) + 1},{skyline.floor_of(window) + 1}"
    row = first.text().lines().first_where(row => row.ends_with(place)) else panic("it has no row")
    [door, _, beat, paper, _, _] = row.split(',').list() else panic("that isn't a row")
    point_at(tab, center_of(window))
    expect tab.texts(css(".hint")).map(hint => hint.replace("went", "goes"))
      == ["This window's {paper} lantern goes in at door {door} on beat {beat}."]
  }

  tab.press("h")
  expect becomes_true(30s, () => tab.is_visible("The Butterfly"))
  wait(2s)
  choose(tab, "Picture", "The Koi")
  tab.press("l")
  expect downloaded(tab) == first
}

fn fits_the_phone(tab: BrowserTab) -> Bool {
  boxes = tab.bounding_boxes(css("dialog, dialog :is(button, input, .floating-panel), .toolbar"))
  boxes.all(box => box.x >= 0.0 and box.x + box.width <= 390.0 and box.y + box.height <= 800.0)
    and not tab.overflows_horizontally(css("html, .toolbar, dialog, .scroller"))
}

test "on a phone, by the keys alone" {
  set_time_limit(5m)
  tab = open_city()
  tab.resize(390, 800)
  choose(tab, "Chains", "Straight up")
  for key in ["l", "tab", "7", "2", "enter"] {
    tab.press(key)
    expect fits_the_phone(tab)
  }

  expect is_in_view(tab, 72)
  for _ in 0..3 { tab.press("shift+tab") }
  expect tab.is_focused("Download")
  tab.press("enter")
  expect tab.downloads().map(file => file.name) == ["The Koi, beat 49.csv"]
  expect is_in_view(tab, 72) and fits_the_phone(tab)
  tab.press("escape")
  expect tab.count(role(:dialog)) == 0 and fits_the_phone(tab)
}

test "the printout has the summary and every door, and nothing else" {
  set_time_limit(12m)
  tab = open_gold_line()
  go_to_door(tab, 31)
  (figures, lines) = (summary(tab), tab.texts(css(".door li")))
  expect not tab.is_visible(css(".caption")) and tab.is_visible(css(".toolbar"))
  tab.click("Print")

  tab.set_printing(true)
  wait(500ms)
  expect summary(tab) == figures and tab.texts(css(".door li")) == lines
  expect tab.texts(css(".door h3")) == List.filled_by(72, k => "Door {k + 1}, in column {k + 1}")
  expect tab.texts(css(".caption")) == List.filled(72, "Your Picture, beat 49")
  expect tab.count(css(".reminder")) == 0
  expect not tab.is_visible(css("canvas, h1, h2, .toolbar, .hint, button, input"))

  // No box that scrolls has cut the last door off.
  (whole, last) = (tab.bounding_box(css("dialog")), tab.bounding_box(css("#door-72")))
  expect last.y + last.height <= whole.y + whole.height

  tab.set_printing(false)
  wait(500ms)
  expect is_in_view(tab, 31) and tab.is_visible(css(".toolbar"))
}

test "the gold line with fewer spares, on the screen, in print and as a file" {
  set_time_limit(12m)
  tab = open_gold_line()
  expect not tab.has_text(css(".summary"), "stays shut")
  tab.click("Fewer spares")
  expect summary(tab)
    == "Your Picture | Forms on beat 49 | 72 doors | 1,794 lanterns | 0 spares | "
      + "1,734 spares left out | 1,778 midnight | 16 gold"
  expect tab.has_text(css(".summary"), "A door stays shut until its first line")
  expect door_page(tab, 31) == [
    "Door 31, in column 31",
    "29 lanterns",
    "Beats 21–38: 18 midnight",
    "Beat 39: 1 gold",
    "Beats 40–49: 10 midnight",
  ]

  expect printed_notes(tab, 31)
    == ["Your Picture, beat 49, fewer spares", "Keep the door shut until beat 21."]

  fewer = downloaded(tab)
  rows = fewer.text().lines()
  expect fewer.name == "Your Picture, beat 49, fewer spares.csv"
  expect rows.size == 1795 and not fewer.text().contains("spare")
  expect rows[1] == "1,1,36,midnight,1,14" and rows[1794] == "72,72,49,midnight,72,1"

  tab.click("Fewer spares")
  whole = downloaded(tab)
  expect whole.name == "Your Picture, beat 49.csv"
  expect whole.text().lines().size == 3529 and whole.text().lines()[1] == "1,1,1,spare,,"
}

test "the koi with fewer spares" {
  set_time_limit(5m)
  tab = open_city()
  tab.press("l")
  tab.click("Fewer spares")
  expect summary(tab).starts_with(
    "The Koi | Forms on beat 137 | 27 doors | 2,041 lanterns | 247 spares | 1,658 spares left out"
  )
  expect door_page(tab, 1)[1..4] == ["51 lanterns", "Beat 87: 1 midnight", "Beat 88: 1 spare"]
  expect door_page(tab, 2)[1..3] == ["46 lanterns", "Beat 92: 1 midnight"]
}

test "the box stays ticked through a change of design, and each tab has its own" {
  set_time_limit(5m)
  first = open_city()
  choose(first, "Picture", "Blank canvas")
  first.press("l")
  first.click("Fewer spares")

  second = open_city()
  choose(second, "Chains", "Straight up")
  expect summary(first).starts_with(
    "Your Picture | Forms on beat 49 | 72 doors | 1,794 lanterns | 0 spares | 1,734 spares left out"
  )
  second.press("l")
  expect first.is_checked("Fewer spares") and not second.is_checked("Fewer spares")
  expect summary(second).starts_with("Your Picture | Forms on beat 49 | 72 doors | 3,528 lanterns")
}

test "fewer spares on a phone, by the keys alone" {
  set_time_limit(5m)
  tab = open_city()
  tab.resize(390, 800)
  for key in ["l", "tab", "tab", "space", "tab", "enter"] {
    tab.press(key)
    expect fits_the_phone(tab)
  }

  expect tab.downloads().map(file => (file.name, file.text().lines().size))
    == [("The Koi, beat 137, fewer spares.csv", 2042)]
}

test "ticking the box keeps the picture and the door, and lasts until a reload" {
  set_time_limit(5m)
  tab = open_city()
  tab.press("l")
  go_to_door(tab, 20)
  expect becomes_true(30s, () => tab.has_text(css(".announcement"), "The Butterfly"))
  tab.click("Fewer spares")
  expect summary(tab).starts_with("The Koi | Forms on beat 137 | 27 doors | 2,041 lanterns")
  expect is_in_view(tab, 20) and tab.is_focused("Fewer spares")

  tab.press("escape")
  expect tab.is_disabled("Undo") and saved_text(tab) is none
  tab.press("l")
  expect summary(tab).starts_with("The Butterfly | Forms on beat 137 | 27 doors | 2,041 lanterns")
  expect tab.is_checked("Fewer spares")

  reload(tab)
  tab.press("l")
  expect not tab.is_checked("Fewer spares") and summary(tab).contains("3,699 lanterns")
}

// How far a door's top and bottom are below the top of the scroller.
fn edges_of(tab: BrowserTab, number: Int) -> (F64, F64) {
  (scroller, door) = (tab.bounding_box(css(".scroller")), tab.bounding_box(css("#door-{number}")))
  (door.y - scroller.y, door.y + door.height - scroller.y)
}

test "the box keeps the summary, a door that was scrolled to, or the last door" {
  set_time_limit(5m)
  tab = open_city()
  tab.resize(390, 800)
  tab.press("l")
  top = tab.bounding_box(css(".summary h3"))
  tab.click("Fewer spares")
  expect tab.bounding_box(css(".summary h3")) == top

  // Door 14's heading is a little below the end of door 13.
  go_to_door(tab, 2)
  tab.scroll_by(css(".scroller"), 0.0, edges_of(tab, 14).0 - 60.0)
  for _ in 0..2 {
    tab.click("Fewer spares")
    expect (edges_of(tab, 14).0 - 60.0).abs() <= 1.0
  }

  // Door 12's last lines fill the scroller.
  tab.scroll_by(css(".scroller"), 0.0, edges_of(tab, 12).1 - 500.0)
  for _ in 0..2 {
    tab.click("Fewer spares")
    expect edges_of(tab, 12).0 < 0.0 and (edges_of(tab, 12).1 - 500.0).abs() <= 1.0
  }

  tab.press("escape")
  choose(tab, "Chains", "Straight up")
  tab.press("l")
  go_to_door(tab, 72)
  for _ in 0..3 {
    tab.click("Fewer spares")
    expect is_in_view(tab, 72)
  }
}

// The room on an upright sheet of Letter and of A4, in pixels, inside margins of half an inch.
const papers = [(720, 960), (698, 1026)]

// What's printed from one caption to the next. A test's tab isn't split into sheets of paper, but a
// page that's too tall for one would run onto another, which would have no caption.
data Printed { head: List<Text>, lines: List<Text>, height: F64 }

fn printed_pages(tab: BrowserTab, paper: (Int, Int)) -> List<Printed> {
  tab.resize(paper.0, paper.1)
  tab.set_printing(true)
  wait(500ms)
  parts = css(".door :is(.caption, h3, .page-number, li)")
  (texts, boxes) = (tab.texts(parts), tab.bounding_boxes(parts))
  tops = tab.bounding_boxes(css(".caption")).map(box => box.y)
  expect not tab.overflows_horizontally(css("html, .door, .door li"))
  tab.set_printing(false)
  wait(500ms)

  var pages = List.filled(tops.size, Printed { head: [], lines: [], height: 0.0 })
  for k, box in boxes {
    number = tops.find_last_where(top => top <= box.y) else panic("this is above every caption")
    edit printed = pages[number]
    edit list = if texts[k].starts_with("Beat") { printed.lines } else { printed.head }
    list.push(texts[k])

    // The last page has the most padding.
    printed.height = max(printed.height, box.y + box.height - tops[number] + 56.0)
  }

  pages
}

test "a long door's pages each say whose they are, and which they are" {
  set_time_limit(5m)
  tab = open_city()
  choose(tab, "Chains", "Remove them all")
  turns = [(0, 1), (71, 1), (71, 2), (0, 2), (0, 3), (71, 3), (71, 4), (0, 4), (0, 5), (71, 5)]
  stops = [at(0, 0)] + turns.map(((column, floor)) => at(column, floor)) + [at(71, 12)]
  route_from_the_street(tab, stops, leaves: true)
  route_from_the_street(tab, [at(1, 0), at(1, 1)])
  tab.press("l")
  on_screen = door_page(tab, 1)
  expect on_screen.size == 2 + 191 and door_page(tab, 2).size == 2 + 191

  for paper in papers {
    pages = printed_pages(tab, paper)
    expect pages.map(printed => printed.head.join(" | ")) == [
      "The Koi, beat 383 | Door 1, in column 1 | Page 1 of 2",
      "The Koi, beat 383 | Door 1, in column 1 | Page 2 of 2",
      "The Koi, beat 383 | Door 2, in column 2 | Page 1 of 2",
      "The Koi, beat 383 | Door 2, in column 2 | Page 2 of 2",
    ]
    expect pages[0].lines + pages[1].lines == on_screen[2..]
    expect pages[0].lines.first() == "Beats 1–3: 3 spare"
    expect pages[1].lines.last() == "Beat 383: 1 midnight"
    expect pages.all(printed => printed.height <= F64(paper.1))
  }
}

test "each of the koi's doors takes one page, which has no number" {
  set_time_limit(5m)
  tab = open_city()
  tab.press("l")
  for paper in papers {
    pages = printed_pages(tab, paper)
    expect pages.size == 27 and pages.map(printed => printed.lines.size).max() == 100
    expect pages.all(printed => printed.head.size == 2 and printed.height <= F64(paper.1))
  }
}

// A chain that goes to and fro up a block nine windows wide. Its door has a line for each window.
fn zigzag(left: Int, length: Int) -> List<WindowId> {
  List.filled_by(length, k => at(left + (if k / 9 % 2 == 0 { k % 9 } else { 8 - k % 9 }), k / 9))
}

test "each line of any door is printed once, on a page that fits the paper and names the door" {
  set_time_limit(12m)
  tab = open_city(has_touch: true)
  for lengths in [[1, 108, 109, 261], [120, 216, 217, 261]] {
    // Two doors share the first chain, so they wait, and with fewer spares one also opens late.
    var routes = Routes()
    routes.add_chain(zigzag(21, 243))
    routes.set_street_door(at(22, 0), true)
    for k, length in lengths {
      chain = zigzag([0, 12, 42, 30][k], length)
      routes.set_street_door(chain[0], true)
      routes.lead_along(chain)
    }

    store_design(tab, Design { routes, painting: motley() })
    tab.press("l")
    for paper in papers {
      tab.click("Fewer spares")
      doors = List.filled_by(6, k => door_page(tab, k + 1))
      pages = printed_pages(tab, paper)
      expect pages.all(printed => printed.height <= F64(paper.1))
      expect pages.flat_map(printed => printed.lines.map(line => (printed.head[1], line)))
        == doors.flat_map(door => door[2..].map(line => (door[0], line)))

      for door in doors {
        own = pages.filter(printed => printed.head[1] == door[0])
        for k, printed in own {
          expect printed.head[0] == pages[0].head[0] and not printed.lines.is_empty()
          expect printed.head.get(2)
            == (if own.size > 1 { "Page {k + 1} of {own.size}" } else { none })
        }
      }
    }

    tab.click("Close")
  }

  // One of those doors had every reminder, above a full page.
  tab.press("l")
  tab.click("Fewer spares")
  expect door_page(tab, 4).size == 2 + 138
  expect printed_notes(tab, 4)[..4] == [
    "Your Picture, beat 277, fewer spares",
    "This door's list takes 2 pages. Follow them in order.",
    "Keep the door shut until beat 3.",
    wait_until(277),
  ]
}

fn scroll_to_top(tab: BrowserTab, number: Int) {
  tab.scroll_by(css(".scroller"), 0.0, edges_of(tab, number).0)
}

// With fewer spares, these doors have one line each, so that several are in view at once.
fn open_short_doors() -> BrowserTab {
  tab = open_city(size: (390, 800))
  choose(tab, "Chains", "Straight up")
  choose(tab, "Picture", "Blank canvas")
  tab.press("l")
  tab.click("Fewer spares")
  tab
}

test "the box keeps the door that was scrolled to, and not one that was gone to before" {
  set_time_limit(5m)
  tab = open_short_doors()
  for is_reopened in [true, false] {
    go_to_door(tab, 20)
    if is_reopened {
      for key in ["escape", "l"] { tab.press(key) }
    }

    scroll_to_top(tab, 14)
    tab.click("Fewer spares")
    expect edges_of(tab, 14).0.abs() <= 1.0
    if is_reopened { tab.click("Fewer spares") }
  }

  // The second time, the doors above it grow, and only the bookmark keeps it in view.
  for _ in 0..2 {
    go_to_door(tab, 72)
    wait(1s)
    tab.click("Fewer spares")
    expect is_in_view(tab, 72)
  }
}

// How a door came to be the one that was being read.
type Past = went_to | kept | closed_on

test "after a scroll, the box keeps the top door, whichever was being read before" {
  set_time_limit(12m)
  tab = open_short_doors()
  var spoilers = List<Text>()
  for past in Past.all {
    // The last doors can't reach the top, so there the sheet is scrolled away and back again.
    for (before, goal) in [(13, 14), (15, 14), (19, 14), (72, 72)] {
      if past == :kept {
        scroll_to_top(tab, before)
        for _ in 0..2 { tab.click("Fewer spares") }
      } else {
        go_to_door(tab, before)
      }

      if past == :closed_on {
        for key in ["escape", "l"] { tab.press(key) }
      }

      for door in [14, goal] { scroll_to_top(tab, door) }
      scroller = tab.bounding_box(css(".scroller"))
      top = tab.bounding_boxes(css(".door h3")).count(box => box.y + box.height / 2 < scroller.y)
        + 1
      was = edges_of(tab, top).0
      tab.click("Fewer spares")
      if (edges_of(tab, top).0 - was).abs() > 1.0 { spoilers.push("{past.name} {before}") }
      tab.click("Fewer spares")
    }
  }

  expect spoilers.join(", ") == ""
}
