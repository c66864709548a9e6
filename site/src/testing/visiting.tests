// Helpers for opening the page with a GPU, and for using its menus.
import test_tabs { BrowserTab, css, open_blank_tab, role, wait }

pub const usual_size = (960, 640)

// A software GPU is slow, so frames are few, and are only drawn when a test calls `draw`.
pub fn open_city(size: (Int, Int) = usual_size, has_touch: Bool = false) -> BrowserTab {
  tab = open_blank_tab()
  tab.add_gpu()
  if has_touch { tab.add_touch_screen() }
  tab.resize(size.0, size.1)
  tab.set_frame_rate(4)
  tab.visit("/")
  tab.set_gpu_drawing(false)
  wait(250ms)
  tab
}

pub fn reload(tab: BrowserTab) {
  tab.reload()
  tab.set_gpu_drawing(false)
}

// The title of the picture that's announced.
pub fn title(tab: BrowserTab) -> Text { tab.texts(css("h2")).join("") }

pub fn choose(tab: BrowserTab, menu: Str, item: Str) {
  tab.click(menu)
  tab.click(item)
}

pub fn items_of(tab: BrowserTab, menu: Str) -> List<Text> {
  tab.click(menu)
  items = tab.texts(role(:menuitem))
  tab.press("escape")
  items
}
