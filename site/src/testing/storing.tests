// Ways for page tests to get at the browser's storage, behind the page's back.
import json
import test_tabs { BrowserTab }
import ../rules/desk { Desk }

// The desk that a reload would open.
pub fn saved(tab: BrowserTab) -> Desk {
  json.try_decode<Desk>(tab.stored(:local, "desk") else "") else panic("no desk is saved")
}

// Saves a desk as another tab would. A tab can be slow to hear of that.
pub fn store(tab: BrowserTab, desk: Desk, is_heard: Bool = true) {
  tab.store(:local, "desk", json.encode(desk), is_heard: is_heard)
}
