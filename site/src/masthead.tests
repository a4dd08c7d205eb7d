import test_tabs { css, open_tab }
import ./testing/pressing {
  accept_the_rest, choose, discard, empty_the_desk, go_to, restart_the_example, send,
  skip_three_hours,
}
import ./testing/reading { bars }
import ./testing/storing { saved }

with test_tabs

test "letting hours pass moves the desk's clock, and says so" {
  tab = open_tab("/")
  for _ in 0..2 { skip_three_hours(tab) }

  expect tab.texts(css(".clock")) == ["Mon 1 Mar 16:00 in Norway 6 h ahead of the real clock"]
  expect bars(tab, "more") == ["Mon 12:00–16:00: Yellow (past)", "Mon 16:00–20:00: Yellow lifted"]
}

test "a discarded draft can be brought back" {
  tab = open_tab("/")
  tab.click("Accept change")
  discard(tab)
  expect tab.is_visible("The draft says just what was issued, so there's nothing to review.")
  tab.click("Wind")
  expect bars(tab, "vestland") == ["Tue 00:00–14:00: Orange"]
  tab.click("Undo")
  expect tab.is_visible("1 of 8 decided")
}

test "discarding or inventing says how many changes the draft has, and a no changes nothing" {
  tab = open_tab("/")
  tab.click("Accept change")
  go_to(tab, "Messages")
  (desk, screen) = (saved(tab), tab.screen())
  choose(tab, each("Discard the draft", "Invent a new forecast"))
  expect tab.has_text(css("dialog"), "The draft has 8 changes.")
  tab.press("ctrl+z")
  if each(false, true) { tab.click("Cancel") } else { tab.press("escape") }
  expect saved(tab) == desk and tab.screen() == screen
}

test "a forecast that's invented over the draft can be undone" {
  tab = open_tab("/")
  tab.click("Accept change")
  desk = saved(tab)
  choose(tab, "Invent a new forecast")
  tab.click("Invent")
  expect saved(tab).work.draft != desk.work.draft and tab.count(css(".open")) == 1
  tab.click("Undo")
  expect saved(tab) == desk
}

test "inventing asks over a change that she turned down, but not when there are none" {
  tab = open_tab("/")
  tab.click("Keep as issued")
  accept_the_rest(tab)
  send(tab)
  choose(tab, "Invent a new forecast")
  expect tab.has_text(css("dialog"), "The draft has 1 change.")
  tab.click("Cancel")

  empty_the_desk(tab)
  choose(tab, "Invent a new forecast")
  expect tab.count(css("dialog")) == 0 and tab.is_visible("0 of 2 decided")
}

test "an empty desk can be taken through a first bulletin, and the example brought back" {
  tab = open_tab("/")
  empty_the_desk(tab)
  expect tab.is_visible("The draft has no wind warnings.")
  go_to(tab, "Sent")
  expect tab.is_visible("Nothing has been sent yet.")
  go_to(tab, "Review")
  tab.click("Invent a forecast to practise on")
  accept_the_rest(tab)
  send(tab)
  expect tab.texts(css(".message .links span")) == ["Alert no. 1", "Alert no. 2"]

  restart_the_example(tab)
  expect tab.is_visible("0 of 8 decided") and tab.count(css(".open")) == 1
}

test "the help explains handing over, and opens at its top on a phone" {
  tab = open_tab("/")
  tab.resize(360, 640)
  tab.click("How it works")
  expect tab.bounding_box(css("dialog h2")).y > 0.0
  expect tab.has_text(css("dialog"), "Hand over in the Desk menu downloads the desk as one file.")
  expect tab.has_text(css("dialog"), "press Repeat on its message in Sent.")
}

test "the review's keys do nothing behind the help" {
  tab = open_tab("/")
  tab.click("How it works")
  tab.press("a")
  tab.click("Close")
  expect tab.is_visible("0 of 8 decided")
}
