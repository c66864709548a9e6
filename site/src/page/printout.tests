import test_tabs { BrowserTab, css, wait }
import ../design/design { Design }
import ../rules/helpers { at, motley }
import ../rules/routes { Routes }
import ../rules/skyline { WindowId }
import ../testing/hands { route_from_the_street }
import ../testing/sheets {
  door_words, go_to_door, is_in_view, open_gold_line, printed_notes, reminder_to_wait, summary,
}
import ../testing/storing { store_design }
import ../testing/visiting { choose, open_city }

with test_tabs

// The room on an upright page of Letter and of A4, in pixels, inside margins of half an inch.
const page_sizes = [(720, 960), (698, 1026)]

// What's printed from one caption to the next. A test's tab has no page breaks, but in a printer, a
// page that's too tall would run onto another, which would have no caption.
data Printed { head: List<Text>, lines: List<Text>, height: F64 }

fn pages_in_print(tab: BrowserTab, size: (Int, Int)) -> List<Printed> {
  tab.resize(size.0, size.1)
  tab.set_printing(true)
  wait(500ms)
  parts = css(".door :is(.caption, h3, .page-number, li)")
  (texts, boxes) = (tab.texts(parts), tab.bounding_boxes(parts))
  tops = tab.bounding_boxes(css(".caption")).map(box => box.y)
  expect not tab.overflows_horizontally(css("html, .door, .door li"))
  tab.set_printing(false)
  wait(500ms)

  var pages = List.filled(tops.size, Printed { head: [], lines: [], height: 0.0 })
  for k, box in boxes {
    number = tops.find_last_where(top => top <= box.y) else panic("this is above every caption")
    edit printed = pages[number]
    edit list = if texts[k].starts_with("Beat") { printed.lines } else { printed.head }
    list.push(texts[k])

    // The last page has the most padding.
    printed.height = max(printed.height, box.y + box.height - tops[number] + 56.0)
  }

  pages
}

// A chain that goes to and fro up a block nine windows wide. Its door has a line for each window.
fn zigzag(left: Int, length: Int) -> List<WindowId> {
  List.filled_by(length, k => at(left + (if k / 9 % 2 == 0 { k % 9 } else { 8 - k % 9 }), k / 9))
}

test "the printout has the summary and every door, and nothing else" {
  set_time_limit(12m)
  tab = open_gold_line()
  go_to_door(tab, 31)
  (figures, lines) = (summary(tab), tab.texts(css(".door li")))
  expect not tab.is_visible(css(".caption")) and tab.is_visible(css(".toolbar"))
  tab.click("Print")

  tab.set_printing(true)
  wait(500ms)
  expect summary(tab) == figures and tab.texts(css(".door li")) == lines
  expect tab.texts(css(".door h3")) == List.filled_by(72, k => "Door {k + 1}, in column {k + 1}")
  expect tab.texts(css(".caption")) == List.filled(72, "Your Picture, beat 49")
  expect tab.count(css(".reminder")) == 0
  expect not tab.is_visible(css("canvas, h1, h2, .toolbar, .hint, button, input"))

  // No box that scrolls has cut the last door off.
  (whole, last) = (tab.bounding_box(css("dialog")), tab.bounding_box(css("#door-72")))
  expect last.y + last.height <= whole.y + whole.height

  tab.set_printing(false)
  wait(500ms)
  expect is_in_view(tab, 31) and tab.is_visible(css(".toolbar"))
}

test "each of the koi's doors takes one page, which has no number" {
  set_time_limit(5m)
  tab = open_city()
  tab.press("l")
  for size in page_sizes {
    pages = pages_in_print(tab, size)
    expect pages.size == 27 and pages.map(printed => printed.lines.size).max() == 100
    expect pages.all(printed => printed.head.size == 2 and printed.height <= F64(size.1))
  }
}

test "a long door's pages each say whose they are, and which they are" {
  set_time_limit(5m)
  tab = open_city()
  choose(tab, "Chains", "Remove them all")
  turns = [(0, 1), (71, 1), (71, 2), (0, 2), (0, 3), (71, 3), (71, 4), (0, 4), (0, 5), (71, 5)]
  stops = [at(0, 0)] + turns.map(((column, floor)) => at(column, floor)) + [at(71, 12)]
  route_from_the_street(tab, stops, leaves: true)
  route_from_the_street(tab, [at(1, 0), at(1, 1)])
  tab.press("l")
  on_screen = door_words(tab, 1)
  expect on_screen.size == 2 + 191 and door_words(tab, 2).size == 2 + 191

  for size in page_sizes {
    pages = pages_in_print(tab, size)
    expect pages.map(printed => printed.head.join(" | ")) == [
      "The Koi, beat 383 | Door 1, in column 1 | Page 1 of 2",
      "The Koi, beat 383 | Door 1, in column 1 | Page 2 of 2",
      "The Koi, beat 383 | Door 2, in column 2 | Page 1 of 2",
      "The Koi, beat 383 | Door 2, in column 2 | Page 2 of 2",
    ]
    expect pages[0].lines + pages[1].lines == on_screen[2..]
    expect pages[0].lines.first() == "Beats 1–3: 3 spare"
    expect pages[1].lines.last() == "Beat 383: 1 midnight"
    expect pages.all(printed => printed.height <= F64(size.1))
  }
}

test "each line of any door is printed once, on a page that fits and names the door" {
  set_time_limit(12m)
  tab = open_city(has_touch: true)
  for lengths in [[1, 108, 109, 261], [120, 216, 217, 261]] {
    // Two doors share the first chain, so they wait, and with fewer spares one also opens late.
    var routes = Routes()
    routes.add_chain(zigzag(21, 243))
    routes.set_street_door(at(22, 0), true)
    for k, length in lengths {
      chain = zigzag([0, 12, 42, 30][k], length)
      routes.set_street_door(chain[0], true)
      routes.lead_along(chain)
    }

    store_design(tab, Design { routes, painting: motley() })
    tab.press("l")
    for size in page_sizes {
      tab.click("Fewer spares")
      doors = List.filled_by(6, k => door_words(tab, k + 1))
      pages = pages_in_print(tab, size)
      expect pages.all(printed => printed.height <= F64(size.1))
      expect pages.flat_map(printed => printed.lines.map(line => (printed.head[1], line)))
        == doors.flat_map(door => door[2..].map(line => (door[0], line)))

      for door in doors {
        own = pages.filter(printed => printed.head[1] == door[0])
        for k, printed in own {
          expect printed.head[0] == pages[0].head[0] and not printed.lines.is_empty()
          expect printed.head.get(2)
            == (if own.size > 1 { "Page {k + 1} of {own.size}" } else { none })
        }
      }
    }

    tab.click("Close")
  }

  // One of those doors had every reminder, above a full page.
  tab.press("l")
  tab.click("Fewer spares")
  expect door_words(tab, 4).size == 2 + 138
  expect printed_notes(tab, 4)[..4] == [
    "Your Picture, beat 277, fewer spares",
    "This door's list takes 2 pages. Follow them in order.",
    "Keep the door shut until beat 3.",
    reminder_to_wait(277),
  ]
}
