import json
import test_tabs { BrowserTab, becomes_true, css, wait }
import ../design/weaving
import ../rules/helpers { all_in, at, motley, shafts }
import ../testing/hands { drag }
import ../testing/looking { draw, papers_in, sample_windows }
import ../testing/storing { saved_design }
import ../testing/visiting { open_city }

with test_tabs

test "a design is still there after a reload" {
  set_time_limit(5m)
  tab = open_city()
  for label in ["Picture", "Blank canvas", "Chains", "Remove them all"] { tab.click(label) }
  tab.reload()
  expect tab.is_visible("Your Picture") and tab.is_visible("1,794 windows out of reach")
}

test "a saved painting is the first picture that the lanterns form" {
  set_time_limit(12m)
  tab = open_city()
  painting = motley()
  tab.store(:local, "design", json.encode(Design { routes: weaving.straight(), painting }))
  tab.reload()
  tab.set_gpu_drawing(false)
  tab.click("Hurry to the picture")
  expect becomes_true(8s, () => tab.is_visible("Beat 49: now!"))
  draw(tab)
  expect papers_in(tab, sample_windows()) == sample_windows().map(window => painting[window])
}

test "a saved design with a street door upstairs is ignored" {
  set_time_limit(5m)
  tab = open_city()
  bare = json.encode(Design { routes: Routes() })
  tab.store(:local, "design", bare)
  tab.reload()
  expect tab.has_text(css("main"), "out of reach")
  tab.store(:local, "design", bare.replace("false", "true"))
  tab.reload()
  expect tab.is_visible("The Koi") and not tab.has_text(css("main"), "out of reach")
}

test "a painting that's made in one tab outlasts a change of chains in another" {
  set_time_limit(5m)
  (first, second) = (open_city(), open_city())
  for label in ["Picture", "Blank canvas"] { first.click(label) }
  for label in ["Chains", "Remove them all"] { second.click(label) }
  first.reload()
  expect first.is_visible("Your Picture") and first.is_visible("1,794 windows out of reach")
}

// Each way to change the design, and what it's meant to leave alone.
table Change   | keeps_routes: Bool | keeps_painting: Bool | keeps_earlier: Bool {
  gallery      | true               | true                 | true
  your_picture | true               | true                 | true
  swap         | true               | false                | false
  blank_canvas | true               | false                | false
  paint        | true               | false                | true
  weave        | false              | true                 | true
  storm        | false              | true                 | true
  cut          | false              | true                 | true
  undo         | true               | true                 | true
  redo         | true               | true                 | true
}

fn Change.make(self, tab: BrowserTab) {
  match self {
    :gallery => for label in ["Picture", "The Owl"] { tab.click(label) }
    :your_picture => for label in ["Picture", "Your Picture"] { tab.click(label) }
    :swap => for label in ["Picture", "Your Earlier Picture"] { tab.click(label) }
    :blank_canvas => for label in ["Picture", "Blank canvas"] { tab.click(label) }
    :weave => for label in ["Chains", "Weave anew"] { tab.click(label) }
    :storm => for label in ["Chains", "Let a storm break some"] { tab.click(label) }
    :paint | :cut => {
      tab.click(if self == :paint { "Paint" } else { "Cut" })
      drag(tab, at(2, 3), at(2, 4))
    }
    :undo => tab.press("ctrl+z")
    :redo => tab.press("ctrl+shift+z")
  }
}

test "no change erases what another tab has saved, even if this one was asleep" {
  set_time_limit(12m)
  is_awake = each(true, false)
  tab = open_city()
  ours = Design { routes: Routes(), painting: all_in(:red), earlier: all_in(:sky) }
  theirs = Design { routes: shafts([2, 3]), painting: motley(), earlier: all_in(:jade) }
  var spoilers = List<Change>()
  for change in Change.all {
    // This tab has a design of its own, with something to undo and something to redo.
    tab.store(:local, "design", json.encode(ours))
    for label in ["Chains", "Straight up", "Picture", "Blank canvas", "Undo"] { tab.click(label) }
    tab.hide()
    tab.store(:local, "design", json.encode(theirs), is_heard: is_awake)
    tab.show()
    change.make(tab)

    kept = saved_design(tab)
    if (kept.routes == theirs.routes) != change.keeps_routes
        or (kept.painting == theirs.painting) != change.keeps_painting
        or (kept.earlier == theirs.earlier) != change.keeps_earlier {
      spoilers.push(change)
    }
  }

  expect spoilers == []
}

test "a tab keeps its own design if the storage is full, or is cleared" {
  set_time_limit(5m)
  tab = open_city()
  for label in ["Chains", "Straight up"] { tab.click(label) }
  is_full = each(true, false)
  tab.set_storage_full(is_full)
  for label in ["Picture", "Blank canvas"] { tab.click(label) }
  if not is_full { tab.store(:local, "design", none) }
  for label in ["Chains", "Remove them all"] { tab.click(label) }
  wait(1s)
  expect tab.is_visible("Your Picture") and tab.is_visible("1,794 windows out of reach")
  for _ in 0..3 { tab.click("Undo") }
  expect tab.is_visible("The Koi") and tab.is_disabled("Undo")
}
