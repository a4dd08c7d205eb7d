// Ways for page tests to read the page back. Their clock starts on Monday 1 March, at 10:00 in
// Norway.
import json
import test_tabs { BrowserTab, css, role }
import ./rules/desk { Desk }

pub fn bars(tab: BrowserTab, district: Str) -> List<Text> {
  tab.texts(css("[data-district={district}] .bar .sr-only"))
}

pub fn progress(tab: BrowserTab) -> List<Text> { tab.texts(css(".change .progress")) }

pub fn open_change(tab: BrowserTab, districts: Str) {
  tab.click(css(".change .names small", text: districts))
}

pub fn go_to(tab: BrowserTab, step: Str) { tab.click(role(:tab, step)) }

pub fn choose(tab: BrowserTab, command: Str) {
  tab.click("Desk")
  tab.click(command)
}

// Accepts the open change, and each undecided one after it.
pub fn accept_the_rest(tab: BrowserTab) {
  while tab.is_visible("Accept change") { tab.click("Accept change") }
}

pub fn send(tab: BrowserTab) {
  go_to(tab, "Messages")
  tab.click(css(".panel-foot .primary"))
  tab.click("Send")
}

pub fn press_repeat(tab: BrowserTab, number: Int) {
  go_to(tab, "Sent")
  tab.click("Repeat message {number}")
}

pub fn repeat(tab: BrowserTab, number: Int) {
  press_repeat(tab, number)
  tab.click("Send")
}

pub fn open_warning(tab: BrowserTab, title: Str) {
  go_to(tab, "Draft")
  tab.click(css(".item .names strong", text: title))
}

// The numbers of the messages on the screen, from the top.
pub fn numbers_shown(tab: BrowserTab) -> List<Int> {
  tab.texts(css(".message .links span")).filter_map(label => (try label.cut_last(' ').1).to_int())
}

// The desk that a reload would open.
pub fn saved(tab: BrowserTab) -> Desk {
  json.try_decode<Desk>(tab.stored(:local, "desk") else "") else panic("no desk is saved")
}
