import test_tabs { css, wait }
import ../design/weaving
import ../layout { Spot, center_of }
import ../rules/helpers { at }
import ../testing/hands { point_at, slide, touch }
import ../testing/looking { draw }
import ../testing/storing { saved_design }
import ../testing/visiting { choose, open_city }
import ./tools { Tool }

with test_tabs

test "a window can be traced, cut off and mended with only the keyboard" {
  set_time_limit(5m)
  tab = open_city()
  choose(tab, "Chains", "Straight up")
  tab.press_in(css("canvas"), "up")
  wait(1s)
  expect tab.has_text(css(".hint"), "in at door 36 on beat")

  var broken = weaving.straight()
  broken.lead(at(35, 13), :nowhere)
  for key in ["c", "space", "space"] { tab.press(key) }
  expect saved_design(tab).routes == broken
  for key in ["r", "space", "up", "space"] { tab.press(key) }
  expect saved_design(tab).routes == weaving.straight()
}

test "each tool does the same by the keys as by a drag, from the street to the sky" {
  set_time_limit(12m)
  start = Spot { column: 1, floor: -1 }
  moves = [
    ("up", 0, 1),
    ("pageup", 1, 1),
    ("right", 1, 0),
    ("up", 0, 1),
    ("home", -1, 1),
    ("left", -1, 0),
    ("end", -1, -1),
    ("down", 0, -1),
    ("pagedown", 1, -1),
  ] + List.filled(14, ("up", 0, 1))

  tab = open_city()
  for tool in Tool.all {
    tab.press(tool.name.first_bytes(1))
    point_at(tab, start.center())
    tab.pointer_down()
    var spot = start
    for (_, across, up) in moves {
      spot = Spot { column: spot.column + across, floor: spot.floor + up }
      point_at(tab, spot.center())
    }

    tab.pointer_up()
    dragged = saved_design(tab)
    expect tab.is_enabled("Undo") == (tool != :watch)
    tab.press("ctrl+z")

    point_at(tab, start.center())
    tab.press_in(css("canvas"), "enter")
    for (key, _, _) in moves { tab.press(key) }
    tab.press("enter")
    expect saved_design(tab) == dragged
    tab.press("ctrl+z")
  }
}

test "a stroke of the keys outlasts the mouse, the focus and the tool, but not Escape" {
  set_time_limit(5m)
  tab = open_city()
  choose(tab, "Chains", "Straight up")
  tab.click("Cut")
  var expected = weaving.straight()
  for floor in [12, 13] { expected.lead(at(35, floor), :nowhere) }

  tab.press_in(css("canvas"), "space")
  point_at(tab, center_of(at(2, 3)))
  for key in ["up", "tab"] { tab.press(key) }
  expect saved_design(tab).routes == expected

  tab.press_in(css("canvas"), "space")
  for key in ["left", "escape", "left"] { tab.press(key) }
  expect saved_design(tab).routes == expected

  for key in ["space", "w", "left", "space", "c"] { tab.press(key) }
  expected.lead(at(33, 13), :nowhere)
  expect saved_design(tab).routes == expected
}

test "a finger can draw straight after the keys" {
  set_time_limit(5m)
  tab = open_city()
  choose(tab, "Chains", "Straight up")
  tab.click("Cut")
  tab.press_in(css("canvas"), "space")
  touch(tab, center_of(at(5, 6)))
  slide(tab, center_of(at(5, 3)))
  tab.finger_up()

  // The keys cut the window in the middle of the view.
  var expected = weaving.straight()
  for window in [at(35, 12), at(5, 6), at(5, 5), at(5, 4), at(5, 3)] {
    expected.lead(window, :nowhere)
  }

  expect saved_design(tab).routes == expected
}

test "the view follows the keys, whose place is marked" {
  set_time_limit(12m)
  tab = open_city()
  tab.press_in(css("canvas"), "r")
  for key in ["up", "i", "i", "i", "left", "left", "space"] { tab.press(key) }
  draw(tab)
  middle = tab.color_at(css("canvas"), 480.0, 320.0)
  expect (middle.r, middle.g, middle.b) == (255, 255, 255)
  expect tab.has_text(css(".hint"), "Space begins and ends a stroke")
}
