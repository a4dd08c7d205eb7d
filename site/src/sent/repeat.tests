import test_tabs { BrowserTab, css, open_tab, wait }
import ../testing/opening { after_sending_all, after_sending_vestland, open_browser }
import ../testing/pressing {
  accept_the_rest, copied_bulletins, empty_the_desk, give, go_to, handed_over, press_repeat, repeat,
  send, send_vestland, skip_three_hours,
}
import ../testing/reading { bars, facts, numbers_shown, progress, titles }
import ../testing/sentences { unsaved }
import ../testing/storing { saved }

with test_tabs

fn question(tab: BrowserTab) -> Text { tab.texts(css("dialog h2, dialog p")).join(" ") }

fn links(tab: BrowserTab, number: Int) -> List<Text> {
  tab.texts(css("#message-{number} .links > *"))
}

const fifth_again = """
  Weather warnings, Mon 1 Mar 10:00. All times are Norwegian.

  Repeat no. 9
  Wind warning still in force
  To: Vestland, Rogaland and Agder
  Replaces no. 5 for these districts.
  Still in force: Orange wind, Tue 2 Mar 00:00–14:00. Westerly gusts of 33 m/s. Avoid exposed places. Ferries may be cancelled.

  """

test "a repeat asks first, replaces the message that she picked, and leaves the review alone" {
  tab = open_tab("/")
  press_repeat(tab, 5)
  expect question(tab)
    == "Repeat no. 5? Vestland, Rogaland and Agder will be told that the wind warning is still in force. Nothing from the draft is sent."
  tab.click("Send")
  expect tab.is_visible("Repeated no. 5 as no. 9.") and tab.is_focused(css("#message-9"))

  if each(false, true) { tab.reload() }
  expect copied_bulletins(tab)[1..] == [fifth_again]
  tab.click("Download bulletin 2")
  expect tab.downloads().map(file => (file.name, file.text()))
    == [("warnings-9-9.txt", fifth_again)]
  expect links(tab, 5) == ["Alert no. 5", "Replaced by no. 9 in Vestland, Rogaland and Agder"]
  expect links(tab, 9) == ["Repeat no. 9", "Replaces no. 5"]
  go_to(tab, "Review")
  expect progress(tab) == List.filled(8, Text("To decide"))
}

test "the next updates link to the repeat, and have no button until they're sent" {
  tab = open_tab("/")
  repeat(tab, 5)
  go_to(tab, "Review")
  accept_the_rest(tab)
  go_to(tab, "Messages")
  expect tab.count(css(".message")) == 10 and tab.count(css(".message footer > button")) == 0
  send(tab)
  expect titles(tab)[0] == "Bulletin 3 Mon 1 Mar 10:00"
  expect numbers_shown(tab)[..11] == [10, 11, 12, 13, 14, 15, 16, 17, 18, 19, 9]
  expect tab.texts(css("#message-10 header div, #message-10 .shifts b"))
    == ["Wind warning raised To Vestland", "Raised from orange to red"]
  expect tab.texts(css("#message-15 header div")) == ["Wind warning extended To Rogaland and Agder"]
  for number in [10, 15] {
    expect links(tab, number) == ["Update no. {number}", "Replaces no. 9"]
  }
}

test "neither the district that she's listening in nor a change that she accepted alters a repeat" {
  tab = open_tab("/")
  tab.click("Accept change")
  work = saved(tab).work
  go_to(tab, "Sent")
  tab.type("As heard in", "Telemark")
  repeat(tab, 8)
  expect saved(tab).record.bulletins[1].messages.size == 1 and saved(tab).work == work
  expect links(tab, 9) == ["Repeat no. 9", "Replaces no. 8"]
  expect tab.texts(css("#message-9 header div"))
    == ["Snow warning still in force To Telemark, Buskerud and Innlandet"]
  go_to(tab, "Review")
  expect tab.is_visible("1 of 8 decided") and tab.is_disabled("Undo")
  tab.click("Wind")
  expect tab.attribute(css("[data-district=vestland] .was"), "data-level") == "orange"
}

test "an urgent message's repeat isn't urgent, and can be repeated, but a cancellation can't" {
  tab = open_tab("/")
  accept_the_rest(tab)
  send(tab)
  expect links(tab, 17)[0] == "Cancellation no. 17" and not tab.is_visible("Repeat message 17")
  expect tab.count(css(".message footer > button")) == 17
  for (picked, number) in [(10, 19), (19, 20)] {
    repeat(tab, picked)
    card = "#message-{number}"
    expect tab.texts(css("{card} header"))
      == ["Snow warning still in force To Telemark and Buskerud Repeat"]
    expect tab.attribute(css("{card} .headline"), "data-weight") == "unchanged"
    expect tab.texts(css("{card} li")) == [
      "Still in force: Orange snow, Tue 2 Mar 08:00–16:00. 40 cm of snow in eight hours. Roads may close.",
      "Still in force: Yellow snow, Tue 2 Mar 02:00–22:00. 15 to 25 cm of snow above 400 m. Allow extra time.",
    ]
    expect links(tab, number) == ["Repeat no. {number}", "Replaces no. {picked}"]
    expect copied_bulletins(tab).last()?.lines()[3] == "Snow warning still in force"
  }
}

test "a no, or a repeat that can't be saved, changes nothing, and it goes out once there's room" {
  tab = open_tab("/")
  tab.click("Accept change")
  press_repeat(tab, 1)
  tab.click("Cancel")
  expect titles(tab).size == 1 and tab.is_enabled("Undo")
  tab.set_storage_full(true)
  repeat(tab, 1)
  expect tab.is_visible(unsaved) and titles(tab).size == 1 and tab.is_enabled("Undo")

  is_undone = each(false, true)
  if is_undone { tab.click("Undo") }
  tab.set_storage_full(false)
  repeat(tab, 1)
  expect not tab.screen().contains("Nothing was sent")
  tab.reload()
  expect tab.is_visible("{if is_undone { 0 } else { 1 }} of 8 decided")
  go_to(tab, "Sent")
  expect numbers_shown(tab) == [9, 1, 2, 3, 4, 5, 6, 7, 8]
}

test "a repeat is handed over like any message, and the question before the next says so" {
  (a, b) = (open_browser("A"), open_browser("B"))
  repeat(a, 5)
  give(b, handed_over(a))
  expect facts(b) == [
    "The file has 1 new bulletin, with message no. 9.",
    "No district's issued level goes up.",
    "The draft becomes the file's, with every change undecided. This can't be undone.",
  ]
  expect b.count(css(".choice, .too-late")) == 0
  b.click("Take over")
  for tab in [a, b] { expect copied_bulletins(tab)[1..] == [fifth_again] }

  for number in [8, 10] {
    press_repeat(a, number)
    expect question(a).ends_with(
      " is sent. This desk was handed over on Mon 1 Mar at 10:00, and the other desk may have changed the warnings since. Sending from both desks would repeat message numbers."
    )
    a.click("Send")
  }
}

test "a repeat goes out at the desk's hour, and the question says if that's ahead of the clock" {
  tab = open_tab("/")
  skip_three_hours(tab)
  press_repeat(tab, 1)
  expect question(tab).ends_with(
    " is sent. The desk is 3 hours ahead of the real clock. Those hours count as past and can't be changed."
  )
  tab.click("Send")
  expect titles(tab)[0] == "Bulletin 2 Mon 1 Mar 13:00"
  expect tab.texts(css("#message-9 .audience, #message-9 li")) == [
    "To Finnmark",
    "Still in force: Yellow wind, Tue 2 Mar 08:00–18:00. Northerly gusts of 27 m/s. Mountain passes may close.",
  ]
}

test "a district that has heard something since is left out, and the question says so" {
  tab = after_sending_vestland()
  tab.type("As heard in", "Vestland")
  press_repeat(tab, 5)
  expect question(tab)
    == "Repeat no. 5? Rogaland and Agder will be told that the wind warning is still in force. This leaves out Vestland, where no. 5 has been replaced. Nothing from the draft is sent."
  tab.click("Send")
  expect tab.texts(css("#message-10 .audience")) == ["To Rogaland and Agder"]
  expect links(tab, 5)[1..]
    == ["Replaced by no. 9 in Vestland", "Replaced by no. 10 in Rogaland and Agder"]
  expect bars(tab, "vestland") == ["Tue 00:00–14:00: Red"]
}

test "a message that's been raised or cancelled everywhere isn't repeated, and the page says why" {
  tab = after_sending_all()
  (desk, number) = (saved(tab), each(5, 6))
  press_repeat(tab, number)
  wait(1m)
  expect tab.is_visible(
    "Nothing was sent, since no. {number} has been replaced in all its districts."
  )
  expect tab.count(css("dialog")) == 0 and saved(tab) == desk
}

test "on a phone, earlier refusals don't cover the question, and are still there after a no" {
  tab = after_sending_all()
  for number in [1, 2, 3] { press_repeat(tab, number) }
  press_repeat(tab, 9)
  tab.resize(360, 640)
  refusal = "Nothing was sent, since no. 3 has been replaced in all its districts."
  expect not tab.is_visible(refusal)
  tab.click("Cancel")
  expect tab.is_visible(refusal)
}

test "a warning under way is repeated from this hour, and one that has ended isn't repeated" {
  tab = open_tab("/")
  repeat(tab, 4)
  expect tab.texts(css("#message-9 li b")) == ["Yellow wind, Mon 1 Mar 10:00–20:00."]
  expect bars(tab, "more") == ["Mon 07:00–10:00: Yellow (past)", "Mon 10:00–20:00: Yellow"]

  go_to(tab, "Review")
  tab.click("Accept change")
  for _ in 0..4 { skip_three_hours(tab) }
  desk = saved(tab)
  press_repeat(tab, 9)
  expect tab.is_visible("Nothing was sent, since all the hours in no. 9 are past.")
  expect tab.count(css("dialog")) == 0 and saved(tab) == desk and tab.is_enabled("Undo")
}

test "a yes looks at the clock, in case the hour or the warning ended a moment ago" {
  // The page looks every ten seconds, so the first five of each hour now go unwatched.
  tab = open_tab("/")
  wait(5s)
  tab.reload()
  press_repeat(tab, 4)
  wait(1h - 4s)
  tab.click("Send")
  expect titles(tab)[0] == "Bulletin 2 Mon 1 Mar 11:00"
  expect tab.texts(css("#message-9 li b")) == ["Yellow wind, Mon 1 Mar 11:00–20:00."]

  press_repeat(tab, 9)
  wait(9h)
  tab.click("Send")
  expect tab.is_visible("Nothing was sent, since all the hours in no. 9 are past.")
  expect titles(tab).size == 2
}

test "two tabs that are both about to repeat never share a number, or repeat one message twice" {
  (tab, other) = (open_tab("/"), open_tab("/"))
  is_same = each(false, true)
  press_repeat(tab, 5)
  repeat(other, if is_same { 5 } else { 8 })
  tab.click("Send")
  if is_same {
    expect tab.is_visible("Nothing was sent, since no. 5 has been replaced in all its districts.")
    expect numbers_shown(tab)[..2] == [9, 1]
  } else {
    expect numbers_shown(tab)[..3] == [10, 9, 1] and links(tab, 10)[1] == "Replaces no. 5"
  }
}

test "nothing is repeated if another tab has made the question untrue" {
  (tab, other) = (open_tab("/"), open_tab("/"))
  press_repeat(tab, 5)
  if each(false, true) { send_vestland(other) } else { empty_the_desk(other) }

  desk = saved(other)
  tab.click("Send")
  expect saved(tab) == desk
    and tab.is_visible(
      "Nothing was sent, since another tab has changed the desk meanwhile. Please pick the message again."
    )
}

test "another tab's repeat stops Undo, and the messages that were about to take its number" {
  (tab, other) = (open_tab("/"), open_tab("/"))
  accept_the_rest(tab)
  go_to(tab, "Messages")
  tab.click("Send 10 messages")
  repeat(other, 5)
  tab.click("Send")
  expect tab.is_visible(
    "Nothing was sent, since the messages have changed. Please read them again."
  )
  expect tab.is_disabled("Undo")
  send(tab)
  expect numbers_shown(tab)[..11] == [10, 11, 12, 13, 14, 15, 16, 17, 18, 19, 9]
}

test "a repeat from a tab that has missed a bulletin doesn't erase that, or reuse its number" {
  (tab, other) = (open_tab("/"), open_tab("/"))
  tab.set_storage_full(true)
  tab.click("Accept change")
  tab.set_storage_full(false)
  repeat(other, 8)
  record = saved(other).record
  repeat(tab, 5)
  expect tab.is_visible(unsaved) and saved(tab).record == record
}

// This was written by the version before there were repeats.
const old_file = [
  `{"record":{"now":501079,"entries":[{"notice":{"hazard":"wind","district":"agder","terms":`,
  `{"level":"yellow","from":501079,"to":501090,"wording":"Gusts."}},"message":1}],"bulletins":`,
  `[{"hour":501079,"messages":[{"number":1,"districts":["agder"],"content":{"hazard":"wind",`,
  `"revision":{"before":[],"after":[{"level":"yellow","from":501079,"to":501090,"wording":`,
  `"Gusts."}]},"replaces":[]}}]}]},"draft":[{"hazard":"wind","districts":["agder"],"terms":`,
  `{"level":"yellow","from":501079,"to":501090,"wording":"Gusts."}}]}`,
].join("")

test "a file that was already handed over can be taken, and its message repeated" {
  tab = open_tab("/")
  empty_the_desk(tab)
  give(tab, old_file)
  tab.click("Take over")
  repeat(tab, 1)
  expect tab.texts(css(".message li")) == [
    "Still in force: Yellow wind, Mon 1 Mar 10:00–19:00. Gusts.",
    "Yellow added Mon 08:00–19:00",
    "In force: Yellow wind, Mon 1 Mar 08:00–19:00. Gusts.",
  ]
}
