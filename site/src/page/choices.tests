import test_tabs { css, wait }
import ../testing/visiting { choose, open_city, title }

with test_tabs

test "removing the chains puts every window out of reach, and can be undone and redone" {
  set_time_limit(5m)
  tab = open_city()
  choose(tab, "Chains", "Remove them all")
  wait(1s)
  expect tab.is_visible("1,794 windows out of reach")
  tab.click("Undo")
  wait(1s)
  expect not tab.has_text(css("main"), "out of reach") and tab.is_disabled("Undo")
  tab.click("Redo")
  wait(1s)
  expect tab.is_visible("1,794 windows out of reach")
}

test "a storm does damage, which new chains put right" {
  set_time_limit(5m)
  tab = open_city()
  choose(tab, "Chains", "Let a storm break some")
  wait(1s)
  expect tab.has_text(css("main"), "out of reach")
  choose(tab, "Chains", "Weave anew")
  wait(1s)
  expect not tab.has_text(css("main"), "out of reach")
}

test "choosing from the gallery doesn't lose a painting for good" {
  set_time_limit(5m)
  tab = open_city()
  choose(tab, "Picture", "Blank canvas")
  choose(tab, "Picture", "The Owl")
  expect title(tab) == "The Owl"
  tab.click("Undo")
  expect title(tab) == "Your Picture"
}
