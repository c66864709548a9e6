import json
import test_tabs { css, wait }
import ../looking { open_city }

with test_tabs

test "a design is still there after a reload" {
  set_time_limit(5m)
  tab = open_city()
  for label in ["Picture", "Blank canvas", "Chains", "Remove them all"] { tab.click(label) }
  tab.reload()
  expect tab.is_visible("Your Picture") and tab.is_visible("1,794 windows out of reach")
}

test "a saved design with a street door upstairs is ignored" {
  set_time_limit(5m)
  tab = open_city()
  bare = json.encode(Design { routes: Routes() })
  tab.store(:local, "design", bare)
  tab.reload()
  expect tab.has_text(css("main"), "out of reach")
  tab.store(:local, "design", bare.replace("false", "true"))
  tab.reload()
  expect tab.is_visible("The Koi") and not tab.has_text(css("main"), "out of reach")
}
