// Keeps a reader's place among the doors, in the box that scrolls the loading sheet.
import browser
import page { Rect }

const scroller_selector = ".scroller"

// A door's heading still shows if the door begins this many pixels above the scroller.
const heading_depth = 32.0

// A door that was gone to or kept in view, and how far that scrolled the sheet. One of the last few
// may not reach the top.
data Bookmark { door: Int, scroll_top: F64 }

// The door that's being read, and where it is in the scroller.
pub type Place { door: Int, box: Rect }

// This lasts until the person scrolls, or closes the sheet.
var marked: Bookmark? = none

pub fn forget() { @marked = none }

fn mark(door: Int) {
  @marked = scroll_top().map(top => Bookmark { door, scroll_top: top })
}

fn scroll_top() -> F64? { document.query_selector(scroller_selector)?.scroll_top }

// The scroller reports this file's own scrolling too, but that ends at the bookmark.
pub fn hear_scroll() {
  if @marked?.scroll_top != scroll_top() { forget() }
}

pub action go_to(door: Int) {
  restart if running

  Window.focus("door-{door}")
  Window.scroll_to("door-{door}")
  await next_draw()
  mark(door)
}

// It's the bookmark's door if that begins in view, or else the first that does or that reaches the
// middle. It's none until the sheet has been scrolled, so that the summary stays in view.
pub fn place_being_read(door_count: Int) -> Place? {
  if (try scroll_top()) <= 0.0 { return none }
  height = (try page.rect(scroller_selector)).height
  if @marked?.door is some(door)
      and box_of(door) is some(box)
      and not is_past_heading(box)
      and box.y < height {
    return Place { door, box }
  }

  for door in 1..=door_count {
    box = try box_of(door)
    if not is_past_heading(box) or box.y + box.height > height / 2.0 { return Place { door, box } }
  }

  none
}

// Scrolls back to a place, after the doors have changed length. The heading stays where it was. If
// it was out of sight, the last lines do, as far as they can.
pub fn return_to(place: Place) {
  was = place.box
  now = box_of(place.door) else return
  element = document.query_selector(scroller_selector) else return
  wanted = if is_past_heading(was) { min(was.y + was.height - now.height, 0.0) } else { was.y }
  element.scroll_top += now.y - wanted
  mark(place.door)
}

// A door's box, measured from the top of the scroller.
fn box_of(door: Int) -> Rect? {
  box = try page.rect("#door-{door}")
  Rect { ..box, y: box.y - (try page.rect(scroller_selector)).y }
}

fn is_past_heading(door: Rect) -> Bool { door.y <= -heading_depth }
