import json
import test_tabs { BrowserTab, becomes_true, css, wait }
import ../design/weaving
import ../rules/helpers { all_in, at, motley, painting_of, shafts }
import ../testing/hands { click_on, drag }
import ../testing/looking { draw, papers_in, sample_windows }
import ../testing/storing { saved_design, store_design, store_text }
import ../testing/visiting { choose, open_city, reload }

with test_tabs

test "a design is still there after a reload" {
  set_time_limit(5m)
  tab = open_city()
  choose(tab, "Picture", "Blank canvas")
  choose(tab, "Chains", "Remove them all")
  reload(tab)
  expect tab.is_visible("Your Picture") and tab.is_visible("1,794 windows out of reach")
}

test "a saved painting is the first picture that the lanterns form" {
  set_time_limit(12m)
  tab = open_city()
  painting = motley()
  store_design(tab, Design { routes: weaving.straight(), painting })
  reload(tab)
  tab.click("Hurry to the picture")
  expect becomes_true(8s, () => tab.is_visible("Beat 49: now!"))
  draw(tab)
  expect papers_in(tab, sample_windows()) == sample_windows().map(window => painting[window])
}

test "a saved design with a street door upstairs is ignored" {
  set_time_limit(5m)
  tab = open_city()
  bare = json.encode(Design { routes: Routes() })
  store_text(tab, bare)
  reload(tab)
  expect tab.has_text(css("main"), "out of reach")
  store_text(tab, bare.replace("false", "true"))
  reload(tab)
  expect tab.is_visible("The Koi") and not tab.has_text(css("main"), "out of reach")
}

test "a painting that's made in one tab outlasts a change of chains in another" {
  set_time_limit(5m)
  (first, second) = (open_city(), open_city())
  choose(first, "Picture", "Blank canvas")
  choose(second, "Chains", "Remove them all")
  reload(first)
  expect first.is_visible("Your Picture") and first.is_visible("1,794 windows out of reach")
}

test "Undo goes back 100 changes and no further, and Redo makes them all again" {
  set_time_limit(12m)
  tab = open_city()
  choose(tab, "Chains", "Remove them all")
  choose(tab, "Picture", "Blank canvas")
  tab.type("Brush size", "1")
  dabs = List.filled_by(101, k => at(k % 72, k / 72))
  for window in dabs { click_on(tab, window) }

  for (button, painted) in [("Undo", 1), ("Redo", 101)] {
    for _ in 0..100 {
      expect tab.is_enabled(button)
      tab.click(button)
    }

    expect tab.is_disabled(button)
    expect saved_design(tab).painting == painting_of(:gold, dabs[..painted])
  }
}

// Each way to change the design, and what it's meant to leave alone.
table Change   | keeps_routes: Bool | keeps_painting: Bool | keeps_earlier: Bool {
  gallery      | true               | true                 | true
  your_picture | true               | true                 | true
  swap         | true               | false                | false
  blank_canvas | true               | false                | false
  paint        | true               | false                | true
  weave        | false              | true                 | true
  storm        | false              | true                 | true
  cut          | false              | true                 | true
  undo         | true               | true                 | true
  redo         | true               | true                 | true
}

fn Change.make(self, tab: BrowserTab) {
  match self {
    :gallery => choose(tab, "Picture", "The Owl")
    :your_picture => choose(tab, "Picture", "Your Picture")
    :swap => choose(tab, "Picture", "Your Earlier Picture")
    :blank_canvas => choose(tab, "Picture", "Blank canvas")
    :weave => choose(tab, "Chains", "Weave anew")
    :storm => choose(tab, "Chains", "Let a storm break some")
    :paint | :cut => {
      tab.click(if self == :paint { "Paint" } else { "Cut" })
      drag(tab, at(2, 3), at(2, 4))
    }
    :undo => tab.press("ctrl+z")
    :redo => tab.press("ctrl+shift+z")
  }
}

test "no change erases what another tab has saved, even if this one was asleep" {
  set_time_limit(12m)
  is_awake = each(true, false)
  tab = open_city()
  ours = Design { routes: Routes(), painting: all_in(:red), earlier: all_in(:sky) }
  theirs = Design { routes: shafts([2, 3]), painting: motley(), earlier: all_in(:jade) }
  var spoilers = List<Change>()
  for change in Change.all {
    // This tab has a design of its own, with something to undo and something to redo.
    store_design(tab, ours)
    choose(tab, "Chains", "Straight up")
    choose(tab, "Picture", "Blank canvas")
    tab.click("Undo")
    tab.hide()
    store_design(tab, theirs, is_heard: is_awake)
    tab.show()
    change.make(tab)

    kept = saved_design(tab)
    if (kept.routes == theirs.routes) != change.keeps_routes
        or (kept.painting == theirs.painting) != change.keeps_painting
        or (kept.earlier == theirs.earlier) != change.keeps_earlier {
      spoilers.push(change)
    }
  }

  expect spoilers == []
}

test "a tab keeps its own design if the storage is full, or is cleared" {
  set_time_limit(5m)
  tab = open_city()
  choose(tab, "Chains", "Straight up")
  is_full = each(true, false)
  tab.set_storage_full(is_full)
  choose(tab, "Picture", "Blank canvas")
  if not is_full { store_text(tab, none) }
  choose(tab, "Chains", "Remove them all")
  wait(1s)
  expect tab.is_visible("Your Picture") and tab.is_visible("1,794 windows out of reach")
  for _ in 0..3 { tab.click("Undo") }
  expect tab.is_visible("The Koi") and tab.is_disabled("Undo")
}
