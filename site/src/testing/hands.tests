// Helpers for pointing at the city and drawing on it.
import shading { Vec2 }
import test_tabs { BrowserTab, css, wait }
import ../layout
import ../rules/color { Color }
import ../rules/helpers { at }
import ../rules/loading { Picture }
import ../rules/skyline { WindowId }
import ./looking { pixel_of, viewpoint_of }
import ./storing { saved_design }
import ./visiting { choose }

pub fn point_at(tab: BrowserTab, point: Vec2) {
  (x, y) = pixel_of(viewpoint_of(tab), point)
  tab.point_at(css("canvas"), x, y)
}

pub fn touch(tab: BrowserTab, point: Vec2, finger: Int = 1) {
  (x, y) = pixel_of(viewpoint_of(tab), point)
  tab.finger_down(css("canvas"), x, y, finger: finger)
}

pub fn slide(tab: BrowserTab, point: Vec2) {
  (x, y) = pixel_of(viewpoint_of(tab), point)
  tab.finger_move(css("canvas"), x, y)
}

pub fn click_at(tab: BrowserTab, point: Vec2) {
  point_at(tab, point)
  tab.pointer_down()
  tab.pointer_up()
}

pub fn click_on(tab: BrowserTab, window: WindowId) { click_at(tab, layout.center_of(window)) }

pub fn drag(tab: BrowserTab, from: WindowId, to: WindowId) {
  point_at(tab, layout.center_of(from))
  tab.pointer_down()
  point_at(tab, layout.center_of(to))
  tab.pointer_up()
  wait(1s)
}

pub fn route_from_the_street(tab: BrowserTab, stops: [WindowId], leaves: Bool = false) {
  point_at(tab, layout.street_door(stops[0]))
  tab.pointer_down()
  for stop in stops { point_at(tab, layout.center_of(stop)) }
  if leaves { point_at(tab, layout.roof_door(stops[stops.size - 1])) }
  tab.pointer_up()
}

// Makes a painting of one stroke on a blank canvas.
pub fn paint_line(
  tab: BrowserTab,
  paper: Color,
  from: WindowId,
  to: WindowId,
  brush_size: Int = 2,
) -> ignorable Picture {
  choose(tab, "Picture", "Blank canvas")

  // The menu may have covered the paper, and a click there at once would be half a double-click.
  wait(1s)
  tab.type("Brush size", "{brush_size}")
  tab.click(paper.name)
  drag(tab, from, to)
  painting = saved_design(tab).painting else panic("nothing was painted")
  expect painting[from] == paper and painting[to] == paper
  painting
}

pub fn paint_gold_line(tab: BrowserTab, brush_size: Int = 2) -> ignorable Picture {
  paint_line(tab, :gold, at(30, 10), at(45, 10), brush_size: brush_size)
}

// For tests that try the same thing in several ways.
pub type Hand = finger | mouse | keys

pub fn Hand.begin(self, tab: BrowserTab, window: WindowId) {
  if self == :finger { return touch(tab, layout.center_of(window)) }
  point_at(tab, layout.center_of(window))
  if self == :mouse { tab.pointer_down() } else { tab.press_in(css("canvas"), "space") }
}

// Takes a stroke that began on this window up one floor, and ends it there.
pub fn Hand.end_above(self, tab: BrowserTab, window: WindowId) {
  above = layout.center_of(at(skyline.column_of(window), skyline.floor_of(window) + 1))
  match self {
    :finger => {
      slide(tab, above)
      tab.finger_up()
    }
    :mouse => {
      point_at(tab, above)
      tab.pointer_up()
    }
    :keys => for key in ["up", "space"] { tab.press(key) }
  }
}

// Clicks the middle of a control, and returns the pixel where that was.
pub fn Hand.click(self, tab: BrowserTab, control: Str) -> (F64, F64) {
  require self != :keys

  box = tab.bounding_box(control)
  if self == :mouse { tab.click(control) } else { tab.tap(control) }
  (box.x + box.width / 2, box.y + box.height / 2)
}

// Clicks whatever is at this pixel, whether that's the city or something that covers it.
pub fn Hand.click_pixel(self, tab: BrowserTab, x: F64, y: F64) {
  require self != :keys

  if self == :mouse {
    tab.point_at(css("body"), x, y)
    tab.pointer_down()
    tab.pointer_up()
  } else {
    tab.finger_down(css("body"), x, y)
    tab.finger_up()
  }
}
