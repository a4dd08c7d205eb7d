// Ways for page tests to read the page back. Their clock starts on Monday 1 March, at 10:00 in
// Norway.
import json
import test_tabs { BrowserTab, css, open_blank_tab, role }
import ./rules/desk { Desk }
import ./rules/desks { draw, issue }
import ./rules/notices { Notice }
import ./rules/samples { wind }
import ./rules/weather { Level }
import ./words/clock

// Wind for Oslo. The hours are Monday's, so 36 is noon on Tuesday.
pub fn oslo(level: Level, from: Int, to: Int, wording: Str = "") -> Notice {
  midnight = clock.hour_of(Clock.now()) - 10
  wind(:oslo, level, midnight + from, midnight + to, wording: wording)
}

// Opens the review of a desk that has sent one picture, and has another in its draft.
pub fn open_review(issued: [Notice], drafted: [Notice]) -> BrowserTab {
  var desk = Desk(clock.hour_of(Clock.now()))
  issue(edit desk, issued)
  draw(edit desk, drafted)
  tab = open_blank_tab()
  tab.store(:local, "desk", json.encode(desk))
  tab.visit("/")
  tab
}

// Accepts what's undecided in such a review, sends it, and returns its one message's lines from the
// heading on.
pub fn sent_lines(tab: BrowserTab) -> List<Text> {
  accept_the_rest(tab)
  send(tab)
  tab.click("Copy bulletin 2")
  (tab.copied() else "").lines()[3..].map(line => Text(line))
}

pub fn labels(tab: BrowserTab) -> List<Text> { tab.texts(css(".change .headline")) }

pub fn bars(tab: BrowserTab, district: Str) -> List<Text> {
  tab.texts(css("[data-district={district}] .bar .sr-only"))
}

pub fn progress(tab: BrowserTab) -> List<Text> { tab.texts(css(".change .progress")) }

pub fn open_change(tab: BrowserTab, districts: Str) {
  tab.click(css(".change .names small", text: districts))
}

pub fn go_to(tab: BrowserTab, step: Str) { tab.click(role(:tab, step)) }

pub fn choose(tab: BrowserTab, command: Str) {
  tab.click("Desk")
  tab.click(command)
}

// Accepts the open change, and each undecided one after it.
pub fn accept_the_rest(tab: BrowserTab) {
  while tab.is_visible("Accept change") { tab.click("Accept change") }
}

pub fn send(tab: BrowserTab) {
  go_to(tab, "Messages")
  tab.click(css(".panel-foot .primary"))
  tab.click("Send")
}

// Drafts one more warning, unlike any other, accepts all that's drafted, and tries to send it.
pub fn send_a_warning(tab: BrowserTab, wording: Str) {
  go_to(tab, "Draft")
  tab.click("Wind")
  tab.click("New wind warning")
  tab.type("Wording", wording)
  tab.click(css(".panel-foot .primary"))
  accept_the_rest(tab)
  send(tab)
}

pub fn press_repeat(tab: BrowserTab, number: Int) {
  go_to(tab, "Sent")
  tab.click("Repeat message {number}")
}

pub fn repeat(tab: BrowserTab, number: Int) {
  press_repeat(tab, number)
  tab.click("Send")
}

pub fn open_warning(tab: BrowserTab, title: Str) {
  go_to(tab, "Draft")
  tab.click(css(".item .names strong", text: title))
}

// The numbers of the messages on the screen, from the top.
pub fn numbers_shown(tab: BrowserTab) -> List<Int> {
  tab.texts(css(".message .links span")).filter_map(label => (try label.cut_last(' ').1).to_int())
}

// The desk that a reload would open.
pub fn saved(tab: BrowserTab) -> Desk {
  json.try_decode<Desk>(tab.stored(:local, "desk") else "") else panic("no desk is saved")
}
