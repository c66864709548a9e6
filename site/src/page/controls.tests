import test_tabs { css, role, wait }
import ../looking { open_city }

with test_tabs

test "the countdown follows a pause, a step and a hurry" {
  set_time_limit(5m)
  tab = open_city()
  tab.click("Pause or play")
  wait(1s)
  expect tab.texts(role(:timer)) == ["On beat 137, 71 to go"]
  tab.press(".")
  wait(1s)
  expect tab.texts(role(:timer)) == ["On beat 137, 70 to go"]
  tab.click("Hurry to the picture")
  wait(4s)
  expect tab.texts(role(:timer)) == ["Beat 137: now!"] and tab.is_visible("The Koi")
  wait(5s)
  expect tab.is_visible("The Butterfly")
}

test "the help opens and closes" {
  set_time_limit(5m)
  tab = open_city()
  tab.click("How it works")
  expect tab.has_text(role(:dialog), "Hurry to the picture")
  expect tab.has_text(role(:dialog), "A fork sends its lanterns down its two branches by turns")
  expect tab.has_text(role(:dialog), "and passes over none for good")
  expect tab.has_text(
    role(:dialog),
    "a third drops the earlier one, and only Undo brings that back",
  )
  expect tab.has_text(role(:dialog), "The Loading sheet plans one performance")
  expect tab.has_text(role(:dialog), "Tick Fewer spares on the sheet to open doors late")
  expect tab.has_text(css(".shortcuts"), "Loading sheet")
  tab.click("Close")
  expect tab.count(role(:dialog)) == 0
}
