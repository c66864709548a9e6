// Helpers for the design that the browser keeps.
import json
import test_tabs { BrowserTab }
import ../design/design { Design }

// The design that a reload would open with.
pub fn saved_design(tab: BrowserTab) -> Design {
  text = tab.stored(:local, "design") else return Design()
  json.try_decode<Design>(text) else panic("the saved design can't be read")
}
