// Ways for page tests to open the page. Their clock starts on Monday 1 March, at 10:00 in Norway.
import test_tabs { BrowserTab, open_blank_tab, open_tab }
import ../rules/calendar
import ../rules/desk { Desk }
import ../rules/desks { draw, issue }
import ../rules/notices { Notice }
import ../rules/samples { wind }
import ../rules/weather { Level }
import ./pressing { accept_the_rest, send, send_vestland }
import ./storing { store }

pub fn this_hour() -> Int { calendar.hour_of(Clock.now()) }

// Wind for Oslo. The hours are Monday's, so 36 is noon on Tuesday.
pub fn oslo(level: Level, from: Int, to: Int, wording: Str = "") -> Notice {
  midnight = this_hour() - 10
  wind(:oslo, level, midnight + from, midnight + to, wording: wording)
}

// Opens the page on a desk that was saved earlier.
pub fn open_desk(desk: Desk) -> BrowserTab {
  tab = open_blank_tab()
  store(tab, desk)
  tab.visit("/")
  tab
}

// Opens the review of a desk that has sent one picture, and has another in its draft.
pub fn open_review(issued: [Notice], drafted: [Notice]) -> BrowserTab {
  var desk = Desk(this_hour())
  issue(edit desk, issued)
  draw(edit desk, drafted)
  open_desk(desk)
}

// Each browser has its own storage, and starts from the example.
pub fn open_browser(name: Str) -> BrowserTab { open_tab("/", browser: name) }

// Browser A has sent Vestland's red as no. 9, and kept the rest as issued.
pub fn after_sending_vestland() -> BrowserTab {
  a = open_browser("A")
  send_vestland(a)
  a
}

// Browser A has sent all eight changes, as nos. 9 to 18.
pub fn after_sending_all() -> BrowserTab {
  a = open_browser("A")
  accept_the_rest(a)
  send(a)
  a
}
