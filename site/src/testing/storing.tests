// Helpers for the design that the browser keeps.
import json
import test_tabs { BrowserTab }
import ../design/design { Design }

pub fn saved_text(tab: BrowserTab) -> Text? { tab.stored(:local, "design") }

// The design that a reload would open with.
pub fn saved_design(tab: BrowserTab) -> Design {
  text = saved_text(tab) else return Design()
  json.try_decode<Design>(text) else panic("the saved design can't be read")
}

// The page takes this for another tab's write, and none for a removal.
pub fn store_text(tab: BrowserTab, text: Str?, is_heard: Bool = true) {
  tab.store(:local, "design", text, is_heard: is_heard)
}

pub fn store_design(tab: BrowserTab, design: Design, is_heard: Bool = true) {
  store_text(tab, json.encode(design), is_heard: is_heard)
}
