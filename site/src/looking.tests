// Helpers for tests that open the page with a GPU and look at what it draws.
import json
import shading { Vec2, vec2 }
import test_tabs { BrowserTab, TestColor, css, open_blank_tab, role, wait }
import ./design/design { Design }
import ./layout
import ./rules/color { Color }
import ./rules/helpers { at }
import ./rules/loading { Picture }
import ./rules/skyline { WindowId }
import ./viewpoint { Viewpoint }

const width = 960
const height = 640

// A software GPU is slow, so frames are few, and are only drawn when a test calls `draw`.
pub fn open_city(size: (Int, Int) = (width, height), has_touch: Bool = false) -> BrowserTab {
  tab = open_blank_tab()
  tab.add_gpu()
  if has_touch { tab.add_touch_screen() }
  tab.resize(size.0, size.1)
  tab.set_frame_rate(4)
  tab.visit("/")
  tab.set_gpu_drawing(false)
  wait(250ms)
  tab
}

pub fn draw(tab: BrowserTab) {
  tab.set_gpu_drawing(true)
  wait(500ms)
  tab.set_gpu_drawing(false)
}

pub fn reload(tab: BrowserTab) {
  tab.reload()
  tab.set_gpu_drawing(false)
}

// How a tab shows the city, until it's zoomed.
pub fn outlook_of(tab: BrowserTab) -> Viewpoint {
  canvas = tab.bounding_box(css("canvas"))
  Viewpoint(
    canvas.width.to_int_clamped(0, 9999),
    canvas.height.to_int_clamped(0, 9999),
    controls_top: tab.bounding_box(css(".controls")).y,
  )
}

pub fn pixel_of(outlook: Viewpoint, point: Vec2) -> (F64, F64) {
  corner = outlook.point_under(Vec2.zero())
  pixel = (point - corner) / (outlook.point_under(vec2(1000, 1000)) - corner) * 1000
  (F64(pixel.x), F64(pixel.y))
}

// Tests read thousands of pixels, so this doesn't measure the tab, which has to be the usual size.
pub fn color_at(tab: BrowserTab, point: Vec2) -> TestColor {
  (x, y) = pixel_of(Viewpoint(width, height), point)
  tab.color_at(css("canvas"), x, y)
}

pub fn brightness_at(tab: BrowserTab, point: Vec2) -> Int {
  seen = color_at(tab, point)
  max(seen.r, max(seen.g, seen.b))
}

// The paper whose color is nearest to what's drawn there. Darkness looks like midnight.
pub fn paper_at(tab: BrowserTab, point: Vec2) -> Color {
  seen = color_at(tab, point)
  nearest = Color.all.min_by(paper => {
    (r, g, b) = paper.channels()
    (r - seen.r).pow(2) + (g - seen.g).pow(2) + (b - seen.b).pow(2)
  })

  nearest else panic("there are no colors")
}

pub fn papers_in(tab: BrowserTab, windows: [WindowId]) -> List<Color> {
  windows.map(window => paper_at(tab, layout.center_of(window)))
}

// Some windows from all over the city.
pub fn sample_windows() -> List<WindowId> { skyline.windows.filter(window => window % 41 == 0) }

pub fn point_at(tab: BrowserTab, point: Vec2) {
  (x, y) = pixel_of(outlook_of(tab), point)
  tab.point_at(css("canvas"), x, y)
}

pub fn touch(tab: BrowserTab, point: Vec2) {
  (x, y) = pixel_of(outlook_of(tab), point)
  tab.finger_down(css("canvas"), x, y)
}

pub fn slide(tab: BrowserTab, point: Vec2) {
  (x, y) = pixel_of(outlook_of(tab), point)
  tab.finger_move(css("canvas"), x, y)
}

pub fn click_on(tab: BrowserTab, window: WindowId) {
  point_at(tab, layout.center_of(window))
  tab.pointer_down()
  tab.pointer_up()
}

pub fn drag(tab: BrowserTab, from: WindowId, to: WindowId) {
  point_at(tab, layout.center_of(from))
  tab.pointer_down()
  point_at(tab, layout.center_of(to))
  tab.pointer_up()
  wait(1s)
}

// The design that a reload would open with.
pub fn saved_design(tab: BrowserTab) -> Design {
  text = tab.stored(:local, "design") else return Design()
  json.try_decode<Design>(text) else panic("the saved design can't be read")
}

pub fn choose(tab: BrowserTab, menu: Str, item: Str) {
  tab.click(menu)
  tab.click(item)
}

pub fn items_of(tab: BrowserTab, menu: Str) -> List<Text> {
  tab.click(menu)
  items = tab.texts(role(:menuitem))
  tab.press("escape")
  items
}

// Makes a painting of one stroke on a blank canvas.
pub fn paint_line(tab: BrowserTab, paper: Color, from: WindowId, to: WindowId) -> Picture {
  choose(tab, "Picture", "Blank canvas")
  tab.click(paper.name)
  drag(tab, from, to)
  painting = saved_design(tab).painting else panic("nothing was painted")
  expect painting[from] == paper and painting[to] == paper
  painting
}

pub fn paint_gold_line(tab: BrowserTab) -> Picture {
  paint_line(tab, :gold, at(30, 10), at(45, 10))
}

// A blank canvas with these windows painted.
pub fn painting_of(paper: Color, windows: [WindowId]) -> Picture {
  List.filled_by(skyline.grid_size, window => if windows.has(window) { paper } else { :midnight })
}
