import test_tabs { BrowserTab, css, open_tab }
import ./reading { accept_the_rest, bars, go_to, send }

with test_tabs

fn choose(tab: BrowserTab, command: Str) {
  tab.click("Desk")
  tab.click(command)
}

test "letting hours pass moves the desk's clock, and says so" {
  tab = open_tab("/")
  for _ in 0..2 {
    choose(tab, "Let 3 hours pass…")
    tab.click("Let them pass")
  }

  expect tab.texts(css(".clock")) == ["Mon 1 Mar 16:00 in Norway 6 h ahead of the real clock"]
  expect bars(tab, "more") == ["Mon 12:00–16:00: Yellow (past)", "Mon 16:00–20:00: Yellow lifted"]
}

test "a discarded draft can be brought back" {
  tab = open_tab("/")
  choose(tab, "Discard the draft")
  expect bars(tab, "vestland") == ["Tue 00:00–14:00: Orange"]
  tab.click("Undo")
  expect tab.is_visible("0 of 8 decided")
}

test "an empty desk can be taken through a first bulletin, and the example brought back" {
  tab = open_tab("/")
  choose(tab, "Start with an empty desk…")
  tab.click("Erase and start over")
  expect tab.is_visible("The draft has no wind warnings.")
  go_to(tab, "Sent")
  expect tab.is_visible("Nothing has been sent yet.")
  go_to(tab, "Review")
  tab.click("Invent a forecast to practise on")
  accept_the_rest(tab)
  send(tab)
  expect tab.texts(css(".message .links span")) == ["Alert no. 1", "Alert no. 2"]

  choose(tab, "Start the example again…")
  tab.click("Erase and start over")
  expect tab.is_visible("0 of 8 decided") and tab.count(css(".open")) == 1
}

test "the review's keys do nothing behind the help" {
  tab = open_tab("/")
  tab.click("How it works")
  tab.press("a")
  tab.click("Close")
  expect tab.is_visible("0 of 8 decided")
}

test "a saved desk that can't be read is reported" {
  tab = open_tab("/")
  tab.store(:local, "desk", "\{ damaged", is_heard: false)
  tab.reload()
  expect tab.is_visible("The saved desk couldn't be read, so this is the example.")

  // The damaged text stays where it is until there's something new to save, and is then set aside.
  expect tab.stored(:local, "desk") == "\{ damaged"
  tab.click("Accept change")
  expect tab.stored(:local, "desk.unread") == "\{ damaged"
}
