// Ways for page tests to read the page back. Their clock starts on Monday 1 March, at 10:00 in
// Norway.
import test_tabs { BrowserTab, css }

pub fn bars(tab: BrowserTab, district: Str) -> List<Text> {
  tab.texts(css("[data-district={district}] .bar .sr-only"))
}

pub fn progress(tab: BrowserTab) -> List<Text> { tab.texts(css(".change .progress")) }

pub fn open_change(tab: BrowserTab, districts: Str) {
  tab.click(css(".change .names small", text: districts))
}
