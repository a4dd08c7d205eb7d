import json
import random
import test_tabs { BrowserTab, css, open_blank_tab, open_tab, wait }
import ./rules/desk { Desk }
import ./testing/opening { after_sending_all, open_browser, open_review, oslo, this_hour }
import ./testing/pressing {
  accept_the_rest, choose, empty_the_desk, give, go_to, handed_over, press_repeat, send_a_warning,
  skip_three_hours,
}
import ./testing/reading { numbers_shown, titles }
import ./testing/storing { saved }

with test_tabs

const unread = "the saved desk couldn't be read"

fn mentions_it(tab: BrowserTab) -> Bool {
  tab.texts(css(".unread, .toast")).join(" ").lower_ascii().contains(unread)
}

fn spoil(tab: BrowserTab, text: Str) {
  tab.store(:local, "desk", text, is_heard: false)
  tab.reload()
}

fn cut_short(text: Str) -> Text { text.first_bytes(text.size - 1) }

fn expect_unread(tab: BrowserTab, text: Str) {
  go_to(tab, "Sent")
  expect tab.count(css(".bulletin")) == 0
  expect tab.has_text(
    css(".unread"),
    "The saved desk couldn't be read, and warnings may still be in force.",
  )
  tab.click("Download the unread text")
  expect tab.downloads().last()?.text() == text
}

fn draft_and_accept(tab: BrowserTab) {
  go_to(tab, "Draft")
  tab.click("New wind warning")
  tab.click(css(".panel-foot .primary"))
  accept_the_rest(tab)
}

fn expect_refusals(tab: BrowserTab) {
  go_to(tab, "Messages")
  tab.click("Send 1 message")
  expect tab.is_visible("Nothing was sent, since {unread}.") and tab.count(css("dialog")) == 0
  downloads = tab.downloads().size
  choose(tab, "Hand over")
  expect tab.is_visible("Nothing was handed over, since {unread}.")
  expect tab.downloads().size == downloads
}

test "a desk that's cut short gives way to an empty one, which says so until she takes over" {
  set_time_limit(120s)
  tab = after_sending_all()
  file = handed_over(tab)
  text = cut_short(tab.stored(:local, "desk") else "")
  spoil(tab, text)
  expect tab.count(css(".bar")) == 0
  for step in ["Draft", "Review", "Messages", "Sent"] {
    go_to(tab, step)
    expect tab.is_visible(css(".unread")) and tab.is_visible("Download the unread text")
  }

  draft_and_accept(tab)
  wait(1h)
  tab.reload()
  other = open_browser("A")
  for reader in [tab, other] {
    expect_unread(reader, text)
    expect_refusals(reader)
  }

  expect mentions_it(tab) and mentions_it(other)
  give(tab, file)
  tab.click("Take over")
  expect not mentions_it(tab) and not mentions_it(other)
  tab.reload()
  go_to(tab, "Sent")
  expect not mentions_it(tab)
  expect titles(tab) == ["Bulletin 2 Mon 1 Mar 10:00", "Bulletin 1 Mon 1 Mar 04:00"]
  send_a_warning(tab, "Gales.")
  expect numbers_shown(tab)[..2] == [19, 9]
}

// All that can happen to the desk without her yes to replacing it.
type Move =
  | draft
  | undo
  | invent
  | let_hours_pass
  | wait_an_hour
  | fill_storage
  | make_room
  | reload

fn make(tab: BrowserTab, move: Move) {
  match move {
    :draft => draft_and_accept(tab)
    :undo => tab.press("ctrl+z")
    :invent => {
      choose(tab, "Invent a new forecast")
      if tab.is_visible("Invent") { tab.click("Invent") }
    }
    :let_hours_pass => skip_three_hours(tab)
    :wait_an_hour => wait(1h)
    :fill_storage => tab.set_storage_full(true)
    :make_room => tab.set_storage_full(false)
    :reload => tab.reload()
  }
}

test "however a desk is spoiled and whatever two tabs then do, it's unread until she starts over" {
  set_time_limit(120s)
  warnings = [oslo(:red, 12, 20, wording: "Storm i Møre.\n\"Bli inne.\"")]
  tabs = [open_review(warnings, warnings), open_tab("/")]
  sound = tabs[0].stored(:local, "desk") else ""
  texts: List<Text> = [
    "",
    "null",
    "\{}",
    "\{ damaged",
    cut_short(sound),
    "{sound}\n{sound}",
    sound.replace("red", "purple"),
    sound.replace("red", "clear"),
  ]
  seed = each(0..8)
  var dice = random.new(seed)

  // Both tabs are open as it happens.
  tabs[0].store(:local, "desk", texts[seed])
  for _ in 0..5 {
    for reader in tabs { expect_unread(reader, texts[seed]) }
    make(tabs[dice.below(2)], Move.all[dice.below(Move.all.size)])
  }

  tabs[0].set_storage_full(false)
  for tab in tabs {
    tab.reload()
    expect_unread(tab, texts[seed])
  }

  empty_the_desk(tabs[0])
  for tab in tabs { expect not mentions_it(tab) }
  send_a_warning(tabs[0], "Gales.")
  tabs[0].reload()
  expect not mentions_it(tabs[0]) and saved(tabs[0]).record.bulletins.size == 1
}

test "an example that couldn't be saved at first never replaces what's been saved since" {
  tab = open_blank_tab()
  tab.set_storage_full(true)
  tab.visit("/")
  tab.set_storage_full(false)
  text = each(json.encode(Desk(this_hour())), "\{ damaged")
  tab.store(:local, "desk", text)
  tab.press("a")
  expect tab.stored(:local, "desk") == text
}

test "nothing goes out if the desk is spoiled while she's being asked, heard of or not" {
  tab = open_tab("/")
  if each(false, true) {
    press_repeat(tab, 5)
  } else {
    accept_the_rest(tab)
    go_to(tab, "Messages")
    tab.click("Send 10 messages")
  }

  tab.store(:local, "desk", "\{ damaged", is_heard: each(false, true))
  tab.click("Send")
  expect tab.is_visible("Nothing was sent, since {unread}.")
  expect_unread(tab, "\{ damaged")
}

test "the desk stays unread after a no, or a taking over that can't be saved" {
  tab = open_tab("/")
  file = handed_over(tab)
  spoil(tab, "\{ damaged")
  choose(tab, "Start the example again…")
  tab.click("Cancel")
  tab.set_storage_full(true)
  give(tab, file)
  tab.click("Take over")
  expect tab.is_visible("Nothing was taken over, since the desk couldn't be saved.")
  expect_unread(tab, "\{ damaged")
  tab.reload()
  expect_unread(tab, "\{ damaged")
}

test "a phone's first screen says so, where an empty chart could pass for a calm day" {
  tab = open_tab("/")
  tab.resize(390, 640)
  spoil(tab, "\{ damaged")
  box = tab.bounding_box(css(".unread"))
  expect box.y >= 0.0
    and box.y + box.height <= 640.0
    and not tab.overflows_horizontally(css("html"))
}
