// Ways for page tests to do what a forecaster does. Some return what that brings up.
import test_tabs { BrowserTab, css, role }

pub fn go_to(tab: BrowserTab, step: Str) { tab.click(role(:tab, step)) }

pub fn open_change(tab: BrowserTab, districts: Str) {
  tab.click(css(".change .names small", text: districts))
}

pub fn open_warning(tab: BrowserTab, title: Str) {
  go_to(tab, "Draft")
  tab.click(css(".item .names strong", text: title))
}

// Accepts the open change, and each undecided one after it.
pub fn accept_the_rest(tab: BrowserTab) {
  while tab.is_visible("Accept change") { tab.click("Accept change") }
}

pub fn send(tab: BrowserTab) {
  go_to(tab, "Messages")
  tab.click(css(".panel-foot .primary"))
  tab.click("Send")
}

// Drafts one more warning, unlike any other, accepts all that's drafted, and tries to send it.
pub fn send_a_warning(tab: BrowserTab, wording: Str) {
  go_to(tab, "Draft")
  tab.click("Wind")
  tab.click("New wind warning")
  tab.type("Wording", wording)
  tab.click(css(".panel-foot .primary"))
  accept_the_rest(tab)
  send(tab)
}

// On the example, sends Vestland's red and keeps all the rest as issued.
pub fn send_vestland(tab: BrowserTab) {
  tab.click("Accept for Vestland")
  tab.click("Keep the rest")
  for _ in 0..7 { tab.click("Keep as issued") }
  send(tab)
}

// Accepts what's undecided in the review, sends it as Bulletin 2, and returns its one message's
// lines from the heading on.
pub fn sent_lines(tab: BrowserTab) -> List<Text> {
  accept_the_rest(tab)
  send(tab)
  tab.click("Copy bulletin 2")
  (tab.copied() else "").lines()[3..].map(line => Text(line))
}

pub fn copied_bulletins(tab: BrowserTab) -> List<Text> {
  go_to(tab, "Sent")
  var texts = List<Text>()
  for number in 1..=tab.count(css(".bulletin")) {
    tab.click("Copy bulletin {number}")
    texts.push(tab.copied() else "")
  }

  texts
}

// Accepts what's undecided, reads the question before sending, and says no.
pub fn question_before_sending(tab: BrowserTab) -> Text {
  go_to(tab, "Messages")
  if tab.is_visible("Go on reviewing") { tab.click("Go on reviewing") }
  accept_the_rest(tab)
  go_to(tab, "Messages")
  tab.click(css(".panel-foot .primary"))
  question = tab.texts(css("dialog p"))[0]
  tab.click("Cancel")
  question
}

pub fn press_repeat(tab: BrowserTab, number: Int) {
  go_to(tab, "Sent")
  tab.click("Repeat message {number}")
}

pub fn repeat(tab: BrowserTab, number: Int) {
  press_repeat(tab, number)
  tab.click("Send")
}

// Reads the question before repeating a message, and says no.
pub fn question_before_repeating(tab: BrowserTab, number: Int) -> Text {
  press_repeat(tab, number)
  question = tab.texts(css("dialog p"))[0]
  tab.click("Cancel")
  question
}

// Picks a command from the Desk menu.
pub fn choose(tab: BrowserTab, command: Str) {
  tab.click("Desk")
  tab.click(command)
}

pub fn discard(tab: BrowserTab) {
  choose(tab, "Discard the draft")
  tab.click("Discard")
}

pub fn skip_three_hours(tab: BrowserTab) {
  choose(tab, "Let 3 hours pass…")
  tab.click("Let them pass")
}

pub fn empty_the_desk(tab: BrowserTab) {
  choose(tab, "Start with an empty desk…")
  tab.click("Erase and start over")
}

pub fn restart_the_example(tab: BrowserTab) {
  choose(tab, "Start the example again…")
  tab.click("Erase and start over")
}

// Returns the file's text.
pub fn handed_over(tab: BrowserTab) -> Text {
  choose(tab, "Hand over")
  tab.downloads().last()?.text() else panic("nothing was downloaded")
}

// Chooses a file to take over, and leaves the question unanswered.
pub fn give(tab: BrowserTab, file: Str) {
  tab.add_file("desk.json", "application/json", file.bytes)
  choose(tab, "Take over…")
  tab.type(css("input[type=file]"), "desk.json")
}
