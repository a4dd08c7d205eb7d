// Ways for page tests to read the page back. None of them presses anything.
import test_tabs { BrowserTab, css }

pub fn bars(tab: BrowserTab, district: Str) -> List<Text> {
  tab.texts(css("[data-district={district}] .bar .sr-only"))
}

pub fn labels(tab: BrowserTab) -> List<Text> { tab.texts(css(".change .headline")) }

pub fn progress(tab: BrowserTab) -> List<Text> { tab.texts(css(".change .progress")) }

// The numbers of the messages on the screen, from the top.
pub fn numbers_shown(tab: BrowserTab) -> List<Int> {
  tab.texts(css(".message .links span")).filter_map(label => (try label.cut_last(' ').1).to_int())
}

// The headings of the bulletins on the screen, from the top.
pub fn titles(tab: BrowserTab) -> List<Text> { tab.texts(css(".bulletin h2")) }

// What the question before taking over says of the file.
pub fn facts(tab: BrowserTab) -> List<Text> { tab.texts(css(".facts p")) }
