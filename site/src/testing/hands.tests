// Helpers for pointing at the city and drawing on it. Its places are points of the scene.
import shading { Vec2 }
import test_tabs { BrowserTab, css, wait }
import ../layout
import ../rules/color { Color }
import ../rules/helpers { at }
import ../rules/loading { Picture }
import ../rules/skyline { WindowId }
import ./looking { pixel_of, viewpoint_of }
import ./storing { saved_design }
import ./visiting { choose }

pub fn point_at(tab: BrowserTab, point: Vec2) {
  (x, y) = pixel_of(viewpoint_of(tab), point)
  tab.point_at(css("canvas"), x, y)
}

pub fn touch(tab: BrowserTab, point: Vec2) {
  (x, y) = pixel_of(viewpoint_of(tab), point)
  tab.finger_down(css("canvas"), x, y)
}

pub fn slide(tab: BrowserTab, point: Vec2) {
  (x, y) = pixel_of(viewpoint_of(tab), point)
  tab.finger_move(css("canvas"), x, y)
}

pub fn click_on(tab: BrowserTab, window: WindowId) {
  point_at(tab, layout.center_of(window))
  tab.pointer_down()
  tab.pointer_up()
}

pub fn drag(tab: BrowserTab, from: WindowId, to: WindowId) {
  point_at(tab, layout.center_of(from))
  tab.pointer_down()
  point_at(tab, layout.center_of(to))
  tab.pointer_up()
  wait(1s)
}

// Makes a painting of one stroke on a blank canvas.
pub fn paint_line(tab: BrowserTab, paper: Color, from: WindowId, to: WindowId) -> Picture {
  choose(tab, "Picture", "Blank canvas")
  tab.click(paper.name)
  drag(tab, from, to)
  painting = saved_design(tab).painting else panic("nothing was painted")
  expect painting[from] == paper and painting[to] == paper
  painting
}

pub fn paint_gold_line(tab: BrowserTab) -> Picture {
  paint_line(tab, :gold, at(30, 10), at(45, 10))
}
