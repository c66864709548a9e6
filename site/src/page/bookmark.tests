import test_tabs { BrowserTab, becomes_true, css, role, wait }
import ../testing/sheets { downloaded, go_to_door, is_in_view, open_gold_line, summary }
import ../testing/storing { saved_text }
import ../testing/visiting { choose, open_city, reload }

with test_tabs

// How far a door's top and bottom are below the top of the scroller.
fn edges_of(tab: BrowserTab, number: Int) -> (F64, F64) {
  (scroller, door) = (tab.bounding_box(css(".scroller")), tab.bounding_box(css("#door-{number}")))
  (door.y - scroller.y, door.y + door.height - scroller.y)
}

fn scroll_to_top(tab: BrowserTab, number: Int) {
  tab.scroll_by(css(".scroller"), 0.0, edges_of(tab, number).0)
}

// With fewer spares, these doors have one line each, so that several are in view at once.
fn open_short_doors() -> BrowserTab {
  tab = open_city(size: (390, 800))
  choose(tab, "Chains", "Straight up")
  choose(tab, "Picture", "Blank canvas")
  tab.press("l")
  tab.click("Fewer spares")
  tab
}

// How a door came to be the one that was being read.
type Past = went_to | kept | closed_on

test "any door can be gone to by its number, or picked from the list, again and again" {
  set_time_limit(5m)
  tab = open_gold_line()
  for number in [72, 7, 1, 31] {
    expect not is_in_view(tab, number)
    go_to_door(tab, number)
    expect is_in_view(tab, number) and tab.is_focused(css("#door-{number}"))
  }

  tab.type("Go to door", "73")
  expect tab.is_visible("No such door")
  tab.press("enter")
  expect is_in_view(tab, 31)
  tab.type("Go to door", "6")
  tab.click(role(:option, "Door 64, in column 64"))
  expect is_in_view(tab, 64)
}

test "the sheet keeps its picture and its place while the gallery moves on" {
  set_time_limit(5m)
  tab = open_city()
  tab.press("l")
  go_to_door(tab, 20)
  place = tab.bounding_box(css("#door-20"))
  expect becomes_true(30s, () => tab.has_text(css(".announcement"), "The Butterfly"))
  wait(1s)
  expect summary(tab).starts_with("The Koi | Forms on beat 137")
  expect tab.bounding_box(css("#door-20")) == place and is_in_view(tab, 20)
  expect downloaded(tab).name == "The Koi, beat 137.csv"

  for key in ["escape", "l"] { tab.press(key) }
  expect summary(tab).starts_with("The Butterfly | Forms on beat 137")
  expect saved_text(tab) is none
}

test "ticking the box keeps the picture and the door, and lasts until a reload" {
  set_time_limit(5m)
  tab = open_city()
  tab.press("l")
  go_to_door(tab, 20)
  expect becomes_true(30s, () => tab.has_text(css(".announcement"), "The Butterfly"))
  tab.click("Fewer spares")
  expect summary(tab).starts_with("The Koi | Forms on beat 137 | 27 doors | 2,041 lanterns")
  expect is_in_view(tab, 20) and tab.is_focused("Fewer spares")

  tab.press("escape")
  expect tab.is_disabled("Undo") and saved_text(tab) is none
  tab.press("l")
  expect summary(tab).starts_with("The Butterfly | Forms on beat 137 | 27 doors | 2,041 lanterns")
  expect tab.is_checked("Fewer spares")

  reload(tab)
  tab.press("l")
  expect not tab.is_checked("Fewer spares") and summary(tab).contains("3,699 lanterns")
}

test "the box keeps the summary, a door that was scrolled to, or the last door" {
  set_time_limit(5m)
  tab = open_city()
  tab.resize(390, 800)
  tab.press("l")
  top = tab.bounding_box(css(".summary h3"))
  tab.click("Fewer spares")
  expect tab.bounding_box(css(".summary h3")) == top

  // Door 14's heading is a little below the end of door 13.
  go_to_door(tab, 2)
  tab.scroll_by(css(".scroller"), 0.0, edges_of(tab, 14).0 - 60.0)
  for _ in 0..2 {
    tab.click("Fewer spares")
    expect (edges_of(tab, 14).0 - 60.0).abs() <= 1.0
  }

  // Door 12's last lines fill the scroller.
  tab.scroll_by(css(".scroller"), 0.0, edges_of(tab, 12).1 - 500.0)
  for _ in 0..2 {
    tab.click("Fewer spares")
    expect edges_of(tab, 12).0 < 0.0 and (edges_of(tab, 12).1 - 500.0).abs() <= 1.0
  }

  tab.press("escape")
  choose(tab, "Chains", "Straight up")
  tab.press("l")
  go_to_door(tab, 72)
  for _ in 0..3 {
    tab.click("Fewer spares")
    expect is_in_view(tab, 72)
  }
}

test "the box keeps the door that was scrolled to, and not one that was gone to before" {
  set_time_limit(5m)
  tab = open_short_doors()
  for is_reopened in [true, false] {
    go_to_door(tab, 20)
    if is_reopened {
      for key in ["escape", "l"] { tab.press(key) }
    }

    scroll_to_top(tab, 14)
    tab.click("Fewer spares")
    expect edges_of(tab, 14).0.abs() <= 1.0
    if is_reopened { tab.click("Fewer spares") }
  }

  // The second time, the doors above it grow, and only the bookmark keeps it in view.
  for _ in 0..2 {
    go_to_door(tab, 72)
    wait(1s)
    tab.click("Fewer spares")
    expect is_in_view(tab, 72)
  }
}

test "after a scroll, the box keeps the top door, whichever was being read before" {
  set_time_limit(12m)
  tab = open_short_doors()
  var spoilers = List<Text>()
  for past in Past.all {
    // The last doors can't reach the top, so there the sheet is scrolled away and back again.
    for (before, goal) in [(13, 14), (15, 14), (19, 14), (72, 72)] {
      if past == :kept {
        scroll_to_top(tab, before)
        for _ in 0..2 { tab.click("Fewer spares") }
      } else {
        go_to_door(tab, before)
      }

      if past == :closed_on {
        for key in ["escape", "l"] { tab.press(key) }
      }

      for door in [14, goal] { scroll_to_top(tab, door) }
      scroller = tab.bounding_box(css(".scroller"))
      top = tab.bounding_boxes(css(".door h3")).count(box => box.y + box.height / 2 < scroller.y)
        + 1
      was = edges_of(tab, top).0
      tab.click("Fewer spares")
      if (edges_of(tab, top).0 - was).abs() > 1.0 { spoilers.push("{past.name} {before}") }
      tab.click("Fewer spares")
    }
  }

  expect spoilers.join(", ") == ""
}
