import test_tabs { css, wait }
import ../design/weaving
import ../layout { Spot }
import ../looking { open_city, point_at, saved_design }
import ../rules/helpers { at }
import ./pointer { Tool }

with test_tabs

test "a window can be traced, cut off and mended with only the keyboard" {
  set_time_limit(5m)
  tab = open_city()
  for label in ["Chains", "Straight up"] { tab.click(label) }
  tab.press_in(css("canvas"), "up")
  wait(1s)
  expect tab.has_text(css(".hint"), "in at door 36 on beat")

  var broken = weaving.straight()
  broken.lead(at(35, 13), :nowhere)
  for key in ["c", "space", "space"] { tab.press(key) }
  expect saved_design(tab).routes == broken
  for key in ["r", "space", "up", "space"] { tab.press(key) }
  expect saved_design(tab).routes == weaving.straight()
}

test "each tool does the same by the keys as by a drag, from the street to the sky" {
  set_time_limit(12m)
  start = Spot { column: 1, floor: -1 }
  moves = [
    ("up", 0, 1),
    ("pageup", 1, 1),
    ("right", 1, 0),
    ("up", 0, 1),
    ("home", -1, 1),
    ("left", -1, 0),
    ("end", -1, -1),
    ("down", 0, -1),
    ("pagedown", 1, -1),
  ] + List.filled(14, ("up", 0, 1))

  tab = open_city()
  for tool in Tool.all {
    tab.press(tool.name.first_bytes(1))
    point_at(tab, start.center())
    tab.pointer_down()
    var spot = start
    for (_, across, up) in moves {
      spot = Spot { column: spot.column + across, floor: spot.floor + up }
      point_at(tab, spot.center())
    }

    tab.pointer_up()
    dragged = saved_design(tab)
    expect tab.is_enabled("Undo") == (tool != :watch)
    tab.press("ctrl+z")

    point_at(tab, start.center())
    tab.press_in(css("canvas"), "enter")
    for (key, _, _) in moves { tab.press(key) }
    tab.press("enter")
    expect saved_design(tab) == dragged
    tab.press("ctrl+z")
  }
}
