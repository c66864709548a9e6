import test_tabs { css, wait }
import ../design/weaving
import ../looking { open_city, saved_design }
import ../rules/helpers { at }

with test_tabs

test "a window can be traced, cut off and mended with only the keyboard" {
  set_time_limit(5m)
  tab = open_city()
  for label in ["Chains", "Straight up"] { tab.click(label) }
  tab.press_in(css("canvas"), "up")
  wait(1s)
  expect tab.has_text(css(".hint"), "in at door 36 on beat")

  var broken = weaving.straight()
  broken.lead(at(35, 13), :nowhere)
  for key in ["c", "space", "space"] { tab.press(key) }
  expect saved_design(tab).routes == broken
  for key in ["r", "space", "up", "space"] { tab.press(key) }
  expect saved_design(tab).routes == weaving.straight()
}
