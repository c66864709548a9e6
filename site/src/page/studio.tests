import json
import test_tabs { becomes_true, css, wait }
import ../design/weaving
import ../looking { draw, open_city, papers_in, sample_windows }
import ../rules/helpers { motley }

with test_tabs

test "a design is still there after a reload" {
  set_time_limit(5m)
  tab = open_city()
  for label in ["Picture", "Blank canvas", "Chains", "Remove them all"] { tab.click(label) }
  tab.reload()
  expect tab.is_visible("Your Picture") and tab.is_visible("1,794 windows out of reach")
}

test "a saved painting is the first picture that the lanterns form" {
  set_time_limit(12m)
  tab = open_city()
  painting = motley()
  tab.store(:local, "design", json.encode(Design { routes: weaving.straight(), painting }))
  tab.reload()
  tab.set_gpu_drawing(false)
  tab.click("Hurry to the picture")
  expect becomes_true(8s, () => tab.is_visible("Beat 49: now!"))
  draw(tab)
  expect papers_in(tab, sample_windows()) == sample_windows().map(window => painting[window])
}

test "a saved design with a street door upstairs is ignored" {
  set_time_limit(5m)
  tab = open_city()
  bare = json.encode(Design { routes: Routes() })
  tab.store(:local, "design", bare)
  tab.reload()
  expect tab.has_text(css("main"), "out of reach")
  tab.store(:local, "design", bare.replace("false", "true"))
  tab.reload()
  expect tab.is_visible("The Koi") and not tab.has_text(css("main"), "out of reach")
}

test "a painting that's made in one tab outlasts a change of chains in another" {
  set_time_limit(5m)
  (first, second) = (open_city(), open_city())
  for label in ["Picture", "Blank canvas"] { first.click(label) }
  for label in ["Chains", "Remove them all"] { second.click(label) }
  first.reload()
  expect first.is_visible("Your Picture") and first.is_visible("1,794 windows out of reach")
}
