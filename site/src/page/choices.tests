import test_tabs { css, open_tab, wait }
import ../looking { drag, open_city }

with test_tabs

test "removing the chains puts every window out of reach, and can be undone and redone" {
  set_time_limit(5m)
  tab = open_city()
  tab.click("Chains")
  tab.click("Remove them all")
  wait(1s)
  expect tab.is_visible("1,794 windows out of reach")
  tab.click("Undo")
  wait(1s)
  expect not tab.has_text(css("main"), "out of reach") and tab.is_disabled("Undo")
  tab.click("Redo")
  wait(1s)
  expect tab.is_visible("1,794 windows out of reach")
}

test "a storm does damage, which new chains put right" {
  set_time_limit(5m)
  tab = open_city()
  tab.click("Chains")
  tab.click("Let a storm break some")
  wait(1s)
  expect tab.has_text(css("main"), "out of reach")
  tab.click("Chains")
  tab.click("Weave anew")
  wait(1s)
  expect not tab.has_text(css("main"), "out of reach")
}

test "choosing from the gallery doesn't lose a painting for good" {
  set_time_limit(5m)
  tab = open_city()
  tab.click("Picture")
  tab.click("Blank canvas")
  tab.click("Picture")
  tab.click("The Owl")
  expect tab.texts(css("h2")) == ["The Owl"]
  tab.click("Undo")
  expect tab.texts(css("h2")) == ["Your Picture"]
}
