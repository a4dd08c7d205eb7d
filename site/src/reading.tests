// Ways for page tests to read the page back. Their clock starts on Monday 1 March, at 10:00 in
// Norway.
import test_tabs { BrowserTab, css }

pub fn bars(tab: BrowserTab, district: Str) -> List<Text> {
  tab.texts(css("[data-district={district}] .bar .sr-only"))
}
