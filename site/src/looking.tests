// Helpers for tests that open the page with a GPU and look at what it draws.
import json
import shading { Vec2 }
import test_tabs { BrowserTab, TestColor, css, open_blank_tab, role, wait }
import ./design/design { Design }
import ./layout
import ./rules/color { Color }
import ./rules/helpers { at }
import ./rules/loading { Picture }
import ./rules/skyline { WindowId }
import ./viewpoint { Viewpoint }

const width = 960
const height = 640

// A software GPU is slow, so frames are few, and are only drawn when a test calls `draw`.
pub fn open_city() -> BrowserTab {
  tab = open_blank_tab()
  tab.add_gpu()
  tab.resize(width, height)
  tab.set_frame_rate(4)
  tab.visit("/")
  tab.set_gpu_drawing(false)
  wait(250ms)
  tab
}

pub fn draw(tab: BrowserTab) {
  tab.set_gpu_drawing(true)
  wait(500ms)
  tab.set_gpu_drawing(false)
}

fn pixel_of(point: Vec2) -> (F64, F64) {
  camera = Viewpoint(width, height).camera()
  share = (point - camera.top_left) / camera.size
  (F64(share.x) * width, F64(share.y) * height)
}

pub fn color_at(tab: BrowserTab, point: Vec2) -> TestColor {
  (x, y) = pixel_of(point)
  tab.color_at(css("canvas"), x, y)
}

pub fn brightness_at(tab: BrowserTab, point: Vec2) -> Int {
  seen = color_at(tab, point)
  max(seen.r, max(seen.g, seen.b))
}

// The paper whose color is nearest to what's drawn there. Darkness looks like midnight.
pub fn paper_at(tab: BrowserTab, point: Vec2) -> Color {
  seen = color_at(tab, point)
  nearest = Color.all.min_by(paper => {
    (r, g, b) = paper.channels()
    (r - seen.r).pow(2) + (g - seen.g).pow(2) + (b - seen.b).pow(2)
  })

  nearest else panic("there are no colors")
}

pub fn papers_in(tab: BrowserTab, windows: [WindowId]) -> List<Color> {
  windows.map(window => paper_at(tab, layout.center_of(window)))
}

// Some windows from all over the city.
pub fn sample_windows() -> List<WindowId> { skyline.windows.filter(window => window % 41 == 0) }

pub fn point_at(tab: BrowserTab, point: Vec2) {
  (x, y) = pixel_of(point)
  tab.point_at(css("canvas"), x, y)
}

pub fn drag(tab: BrowserTab, from: WindowId, to: WindowId) {
  point_at(tab, layout.center_of(from))
  tab.pointer_down()
  point_at(tab, layout.center_of(to))
  tab.pointer_up()
  wait(1s)
}

// The design that a reload would open with.
pub fn saved_design(tab: BrowserTab) -> Design {
  text = tab.stored(:local, "design") else return Design()
  json.try_decode<Design>(text) else panic("the saved design can't be read")
}

pub fn choose(tab: BrowserTab, menu: Str, item: Str) {
  tab.click(menu)
  tab.click(item)
}

pub fn items_of(tab: BrowserTab, menu: Str) -> List<Text> {
  tab.click(menu)
  items = tab.texts(role(:menuitem))
  tab.press("escape")
  items
}

// Makes a painting of one stroke on a blank canvas.
pub fn paint_line(tab: BrowserTab, paper: Color, from: WindowId, to: WindowId) -> Picture {
  choose(tab, "Picture", "Blank canvas")
  tab.click(paper.name)
  drag(tab, from, to)
  painting = saved_design(tab).painting else panic("nothing was painted")
  expect painting[from] == paper and painting[to] == paper
  painting
}

pub fn paint_gold_line(tab: BrowserTab) -> Picture {
  paint_line(tab, :gold, at(30, 10), at(45, 10))
}
