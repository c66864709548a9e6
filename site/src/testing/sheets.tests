// Helpers for reading the loading sheet. Its places count from 1, and `at` from 0.
import test_tabs { BrowserTab, TestFile, css, wait }
import ./hands { paint_gold_line }
import ./visiting { choose, open_city }

pub fn open_gold_line() -> BrowserTab {
  tab = open_city()
  choose(tab, "Chains", "Straight up")
  paint_gold_line(tab, brush_size: 1)
  tab.click("Loading sheet")
  tab
}

// The title, the totals and the papers, and then any windows that are out of reach.
pub fn summary(tab: BrowserTab) -> Text {
  tab.texts(css(".summary :is(h3, li, .unreachable)")).join(" | ")
}

// A door's heading, its number of lanterns and its lines.
pub fn door_words(tab: BrowserTab, number: Int) -> List<Text> {
  tab.texts(css("#door-{number} :is(h3, p, li)"))
}

// What a door's printed page has, apart from what's on the screen.
pub fn printed_notes(tab: BrowserTab, number: Int) -> List<Text> {
  tab.set_printing(true)
  wait(500ms)
  notes = tab.texts(css("#door-{number} :is(.caption, .reminder)"))
  tab.set_printing(false)
  wait(500ms)
  notes
}

pub fn reminder_to_wait(beat: Int) -> Text {
  "After the first line, wait at the door on each beat that isn't listed, up to beat {beat}. "
    + "Put nothing in, but stand as if with a lantern."
}

pub fn go_to_door(tab: BrowserTab, number: Int) {
  tab.type("Go to door", "{number}")
  tab.press("enter")
}

pub fn is_in_view(tab: BrowserTab, number: Int) -> Bool {
  (scroller, heading) =
    (tab.bounding_box(css(".scroller")), tab.bounding_box(css("#door-{number} h3")))
  scroller.y <= heading.y and heading.y + heading.height <= scroller.y + scroller.height
}

pub fn downloaded(tab: BrowserTab) -> TestFile {
  before = tab.downloads().size
  tab.click("Download")
  expect tab.downloads().size == before + 1
  tab.downloads()[before]
}
