import test_tabs { BrowserTab, becomes_true, css, role, wait }
import ../design/design { Design }
import ../design/weaving
import ../layout { center_of, street_door }
import ../rules/helpers { at }
import ../testing/hands { click_at, paint_line, point_at, route_from_the_street }
import ../testing/looking { sample_windows }
import ../testing/sheets {
  door_words, downloaded, is_in_view, open_gold_line, printed_notes, reminder_to_wait, summary,
}
import ../testing/storing { saved_design, saved_text, store_design }
import ../testing/visiting { choose, open_city }
import ../rules/skyline

with test_tabs

fn fits_the_phone(tab: BrowserTab) -> Bool {
  boxes = tab.bounding_boxes(css("dialog, dialog :is(button, input, .floating-panel), .toolbar"))
  boxes.all(box => box.x >= 0.0 and box.x + box.width <= 390.0 and box.y + box.height <= 800.0)
    and not tab.overflows_horizontally(css("html, .toolbar, dialog, .scroller"))
}

// What the sheet says.

test "the example in README.md" {
  set_time_limit(5m)
  tab = open_city()
  choose(tab, "Chains", "Straight up")
  paint_line(tab, :red, at(0, 13), at(4, 13), brush_size: 1)
  tab.press("h")
  expect becomes_true(8s, () => tab.has_text(role(:timer), "now!"))
  tab.press("l")
  expect summary(tab)
    == "Your Picture | Forms on beat 49 | 72 doors | 3,528 lanterns | 1,734 spares | "
      + "1,789 midnight | 5 red"
  expect door_words(tab, 1) == [
    "Door 1, in column 1",
    "49 lanterns",
    "Beats 1–35: 35 spare",
    "Beat 36: 1 red",
    "Beats 37–49: 13 midnight",
  ]
}

test "the sheet for a gold line, on chains that go straight up" {
  set_time_limit(5m)
  tab = open_gold_line()
  expect summary(tab)
    == "Your Picture | Forms on beat 49 | 72 doors | 3,528 lanterns | 1,734 spares | "
      + "1,778 midnight | 16 gold"
  expect tab.has_text(css(".summary"), "from an empty city, with beats counted from 1")
  expect door_words(tab, 31) == [
    "Door 31, in column 31",
    "49 lanterns",
    "Beats 1–20: 20 spare",
    "Beats 21–38: 18 midnight",
    "Beat 39: 1 gold",
    "Beats 40–49: 10 midnight",
  ]

  expect tab.count(css("#door-31 .sample")) == 3
  expect tab.attribute(css("#door-31 li:nth-of-type(3) .sample"), "style")
    == "background-color: rgb(255, 200, 40);"

  file = downloaded(tab)
  rows = file.text().lines()
  expect file.name == "Your Picture, beat 49.csv" and file.text().ends_with(",72,1\n")
  expect rows.size == 3529 and rows[0] == "door,column,beat,paper,window_column,window_floor"
  expect rows[1] == "1,1,1,spare,," and rows[36] == "1,1,36,midnight,1,14"
  expect rows.first_where(row => row.contains("gold")) == "31,31,39,gold,31,11"

  tab.click("Close")
  expect tab.count(role(:dialog)) == 0 and tab.is_focused("Loading sheet")
}

test "the sheet for chains that go straight up, once a street door has been cut" {
  set_time_limit(5m)
  tab = open_city()
  choose(tab, "Chains", "Straight up")
  choose(tab, "Picture", "Blank canvas")
  tab.click("Cut")
  click_at(tab, street_door(2))
  tab.click("Loading sheet")
  expect summary(tab)
    == "Your Picture | Forms on beat 49 | 71 doors | 3,479 lanterns | 1,699 spares | "
      + "1,780 midnight | 14 windows out of reach"
  expect door_words(tab, 3)
    == ["Door 3, in column 4", "49 lanterns", "Beats 1–35: 35 spare", "Beats 36–49: 14 midnight"]
}

test "the sheet for no doors, and then for a route that stops" {
  set_time_limit(5m)
  tab = open_city()
  paint_line(tab, :red, at(2, 4), at(2, 4), brush_size: 1)
  choose(tab, "Chains", "Remove them all")
  tab.press("l")
  expect tab.is_visible("No doors are open.") and tab.count(css(".door")) == 0
  expect tab.is_disabled("Download") and tab.is_disabled("Print")
  expect summary(tab)
    == "Your Picture | Forms on beat 16 | 0 doors | 0 lanterns | 0 spares | "
      + "1,794 windows out of reach"
  tab.press("escape")

  route_from_the_street(tab, [at(2, 0), at(2, 4)])
  tab.press("l")
  expect not tab.is_visible("No doors are open.")
  expect summary(tab)
    == "Your Picture | Forms on beat 21 | 1 door | 5 lanterns | 0 spares | "
      + "4 midnight | 1 red | 1,789 windows out of reach"
  expect door_words(tab, 1)
    == ["Door 1, in column 3", "5 lanterns", "Beat 1: 1 red", "Beats 2–5: 4 midnight"]
  expect printed_notes(tab, 1) == ["Your Picture, beat 21", reminder_to_wait(21)]

  tab.click("Fewer spares")
  expect summary(tab)
    == "Your Picture | Forms on beat 21 | 1 door | 5 lanterns | 0 spares | 0 spares left out | "
      + "4 midnight | 1 red | 1,789 windows out of reach"
  expect door_words(tab, 1)[2..] == ["Beat 1: 1 red", "Beats 2–5: 4 midnight"]
  expect printed_notes(tab, 1) == ["Your Picture, beat 21, fewer spares", reminder_to_wait(21)]

  for label in ["Close", "Watch"] { tab.click(label) }
  point_at(tab, street_door(2))
  expect tab.texts(css(".hint")) == ["Door 1, in column 3"]
}

test "the sheet for two routes that merge" {
  set_time_limit(5m)
  tab = open_city()
  paint_line(tab, :red, at(1, 13), at(1, 13), brush_size: 1)
  choose(tab, "Chains", "Remove them all")
  route_from_the_street(tab, [at(1, 0), at(1, 13)], leaves: true)
  route_from_the_street(tab, [at(0, 0), at(0, 2), at(1, 3)])
  tab.press("l")
  expect summary(tab)
    == "Your Picture | Forms on beat 30 | 2 doors | 33 lanterns | 16 spares | "
      + "16 midnight | 1 red | 1,777 windows out of reach"
  expect door_words(tab, 1)
    == ["Door 1, in column 1", "17 lanterns", "Beats 1–4: 4 spare"]
      + [6, 8, 10, 12].map(beat => "Beat {beat}: 1 spare")
      + ["Beat 14: 1 red"]
      + List.filled_by(8, k => "Beat {16 + 2 * k}: 1 midnight")
  expect door_words(tab, 2)[..4]
    == ["Door 2, in column 2", "16 lanterns", "Beats 1–3: 3 spare", "Beat 5: 1 spare"]

  // Both doors need all their spares, to fill their lines to the merge.
  before = [1, 2].map(door => door_words(tab, door))
  tab.click("Fewer spares")
  expect summary(tab).contains("33 lanterns | 16 spares | 0 spares left out")
  expect [1, 2].map(door => door_words(tab, door)) == before
}

// The sheet and the festival behind it.

test "the koi's sheet changes nothing, and is the same whatever is indoors" {
  set_time_limit(5m)
  tab = open_city()
  tab.click("Pause or play")
  wait(1s)
  countdown = tab.texts(role(:timer))
  tab.press("l")
  expect summary(tab)
    .starts_with("The Koi | Forms on beat 137 | 27 doors | 3,699 lanterns | 1,905 spares")

  first = downloaded(tab)
  tab.click("Close")
  wait(1s)
  expect tab.texts(role(:timer)) == countdown and tab.is_disabled("Undo")
  expect saved_text(tab) is none

  // sheet.tests compares every window.
  for window in sample_windows()[..8] {
    place = ",{skyline.column_of(window) + 1},{skyline.floor_of(window) + 1}"
    row = first.text().lines().first_where(row => row.ends_with(place)) else panic("it has no row")
    [door, _, beat, paper, _, _] = row.split(',').list() else panic("that isn't a row")
    point_at(tab, center_of(window))
    expect tab.texts(css(".hint")).map(hint => hint.replace("went", "goes"))
      == ["This window's {paper} lantern goes in at door {door} on beat {beat}."]
  }

  tab.press("h")
  expect becomes_true(30s, () => tab.is_visible("The Butterfly"))
  wait(2s)
  choose(tab, "Picture", "The Koi")
  tab.press("l")
  expect downloaded(tab) == first
}

test "opening the sheet doesn't end a stroke of the keys, which goes on afterward" {
  set_time_limit(5m)
  tab = open_city()
  choose(tab, "Chains", "Straight up")
  tab.click("Cut")
  tab.press_in(css("canvas"), "space")
  tab.press("l")
  expect summary(tab).starts_with("The Koi | Forms on beat 49 | 72 doors | 3,528 lanterns")
  expect saved_design(tab).routes == weaving.straight()

  for key in ["escape", "up", "space"] { tab.press(key) }
  var expected = weaving.straight()
  for floor in [12, 13] { expected.lead(at(35, floor), :nowhere) }
  expect saved_design(tab).routes == expected
}

test "the sheet follows a change of design in another tab" {
  set_time_limit(5m)
  first = open_city()
  choose(first, "Picture", "Blank canvas")
  first.press("l")
  expect summary(first).starts_with("Your Picture | Forms on beat 137 | 27 doors")

  second = open_city()
  choose(second, "Chains", "Straight up")
  expect summary(first).starts_with("Your Picture | Forms on beat 49 | 72 doors")
  file = downloaded(first)
  expect file.name == "Your Picture, beat 49.csv" and file.text().lines().size == 3529
  choose(second, "Chains", "Remove them all")
  expect first.is_visible("No doors are open.")
  first.press("escape")
  expect first.count(role(:dialog)) == 0
}

test "a change of design brings the sheet to the picture that's then on show" {
  set_time_limit(5m)
  tab = open_city()
  for key in ["h", "l"] { tab.press(key) }
  expect becomes_true(30s, () => tab.has_text(css(".announcement"), "The Butterfly"))
  store_design(tab, Design())
  expect summary(tab).starts_with("The Koi | Forms on beat 137")
  store_design(tab, Design { routes: weaving.straight() })
  expect summary(tab).starts_with("The Butterfly | Forms on beat 49")
}

// Fewer spares.

test "the gold line with fewer spares, on the screen, in print and as a file" {
  set_time_limit(12m)
  tab = open_gold_line()
  expect not tab.has_text(css(".summary"), "stays shut")
  tab.click("Fewer spares")
  expect summary(tab)
    == "Your Picture | Forms on beat 49 | 72 doors | 1,794 lanterns | 0 spares | "
      + "1,734 spares left out | 1,778 midnight | 16 gold"
  expect tab.has_text(css(".summary"), "A door stays shut until its first line")
  expect door_words(tab, 31) == [
    "Door 31, in column 31",
    "29 lanterns",
    "Beats 21–38: 18 midnight",
    "Beat 39: 1 gold",
    "Beats 40–49: 10 midnight",
  ]

  expect printed_notes(tab, 31)
    == ["Your Picture, beat 49, fewer spares", "Keep the door shut until beat 21."]

  fewer = downloaded(tab)
  rows = fewer.text().lines()
  expect fewer.name == "Your Picture, beat 49, fewer spares.csv"
  expect rows.size == 1795 and not fewer.text().contains("spare")
  expect rows[1] == "1,1,36,midnight,1,14" and rows[1794] == "72,72,49,midnight,72,1"

  tab.click("Fewer spares")
  whole = downloaded(tab)
  expect whole.name == "Your Picture, beat 49.csv"
  expect whole.text().lines().size == 3529 and whole.text().lines()[1] == "1,1,1,spare,,"
}

test "the koi with fewer spares" {
  set_time_limit(5m)
  tab = open_city()
  tab.press("l")
  tab.click("Fewer spares")
  expect summary(tab).starts_with(
    "The Koi | Forms on beat 137 | 27 doors | 2,041 lanterns | 247 spares | 1,658 spares left out"
  )
  expect door_words(tab, 1)[1..4] == ["51 lanterns", "Beat 87: 1 midnight", "Beat 88: 1 spare"]
  expect door_words(tab, 2)[1..3] == ["46 lanterns", "Beat 92: 1 midnight"]
}

test "the box stays ticked through a change of design, and each tab has its own" {
  set_time_limit(5m)
  first = open_city()
  choose(first, "Picture", "Blank canvas")
  first.press("l")
  first.click("Fewer spares")

  second = open_city()
  choose(second, "Chains", "Straight up")
  expect summary(first).starts_with(
    "Your Picture | Forms on beat 49 | 72 doors | 1,794 lanterns | 0 spares | 1,734 spares left out"
  )
  second.press("l")
  expect first.is_checked("Fewer spares") and not second.is_checked("Fewer spares")
  expect summary(second).starts_with("Your Picture | Forms on beat 49 | 72 doors | 3,528 lanterns")
}

// On a phone.

test "on a phone, by the keys alone" {
  set_time_limit(5m)
  tab = open_city()
  tab.resize(390, 800)
  choose(tab, "Chains", "Straight up")
  for key in ["l", "tab", "7", "2", "enter"] {
    tab.press(key)
    expect fits_the_phone(tab)
  }

  expect is_in_view(tab, 72)
  for _ in 0..3 { tab.press("shift+tab") }
  expect tab.is_focused("Download")
  tab.press("enter")
  expect tab.downloads().map(file => file.name) == ["The Koi, beat 49.csv"]
  expect is_in_view(tab, 72) and fits_the_phone(tab)
  tab.press("escape")
  expect tab.count(role(:dialog)) == 0 and fits_the_phone(tab)
}

test "fewer spares on a phone, by the keys alone" {
  set_time_limit(5m)
  tab = open_city()
  tab.resize(390, 800)
  for key in ["l", "tab", "tab", "space", "tab", "enter"] {
    tab.press(key)
    expect fits_the_phone(tab)
  }

  expect tab.downloads().map(file => (file.name, file.text().lines().size))
    == [("The Koi, beat 137, fewer spares.csv", 2042)]
}
