import test_tabs { css, open_tab, wait }
import ../testing/pressing { accept_the_rest, go_to, send, send_vestland, skip_three_hours }
import ../testing/reading { bars, numbers_shown, progress, titles }
import ../testing/sentences { usual_question }

with test_tabs

test "each district gets the message that it needs, linked to the one that it had" {
  tab = open_tab("/")
  accept_the_rest(tab)
  tab.click("Read the messages")
  expect tab.texts(css(".message header div")) == [
    "Wind warning raised To Vestland",
    "Snow warning raised To Telemark and Buskerud",
    "New snow warning To Oslo and Akershus",
    "Wind warning extended To Finnmark",
    "Wind warning extended To Troms",
    "Wind warning extended To Rogaland and Agder",
    "Snow warning lowered To Troms",
    "Wind warning shortened To Trøndelag and Møre og Romsdal",
    "Wind warning cancelled To Vestfold and Østfold",
    "Wind warning reworded To Nordland",
  ]
  expect tab.texts(css("#message-9 .terms li")) == [
    "Withdrawn: Orange wind, Tue 2 Mar 00:00–14:00",
    "In force: Red wind, Tue 2 Mar 00:00–14:00. Westerly gusts of 42 m/s. Stay indoors. Ferries will be cancelled.",
  ]
  expect tab.attribute(css("#message-10 .sign"), "data-level") == "orange"
  expect tab.texts(css(".count")) == ["10"]
  expect tab.texts(css("#message-17 .links > *")) == ["Cancellation no. 17", "Replaces no. 6"]
  tab.click("Replaces no. 6")
  expect tab.texts(css(".followed .audience")) == ["To Vestfold and Østfold"]
    and tab.is_focused(css("#message-6"))
}

test "the list can be narrowed to what one district hears" {
  tab = open_tab("/")
  accept_the_rest(tab)
  go_to(tab, "Messages")
  tab.type("As heard in", "Troms")
  expect tab.texts(css(".message strong")) == ["Wind warning extended", "Snow warning lowered"]
  tab.type("As heard in", "Innlandet")
  expect tab.is_visible("Nothing here is for Innlandet.") and tab.is_visible("Send 10 messages")
}

test "nothing can be sent while a change is undecided" {
  tab = open_tab("/")
  tab.click("Accept change")
  go_to(tab, "Messages")
  expect tab.is_disabled("Send 2 messages")
  expect bars(tab, "telemark") == ["Tue 02:00–22:00: Yellow"]
  tab.click("Go on reviewing")
  expect tab.texts(css(".open .names small")) == ["Telemark and Buskerud"]
}

test "sending issues what was settled, and a rise that's held back is pointed out" {
  tab = open_tab("/")
  tab.click("Keep as issued")
  accept_the_rest(tab)
  go_to(tab, "Messages")
  expect tab.is_visible("You're holding back a rise in Vestland, Rogaland and Agder.")
  send(tab)
  expect tab.is_visible("Sent 8 messages.")
  expect bars(tab, "vestland") == ["Tue 00:00–14:00: Orange"]
  expect bars(tab, "finnmark") == ["Tue 04:00–18:00: Yellow"] and bars(tab, "vestfold").is_empty()
  expect tab.texts(css("#message-6 .links button"))
    == ["Replaced by no. 15 in Vestfold and Østfold"]

  tab.click("Download bulletin 2")
  tab.click("Copy bulletin 2")
  file = tab.downloads()[0]
  expect file.name == "warnings-9-16.txt" and tab.copied() == file.text()
  expect file.text()
    .contains("Cancellation no. 15\nWind warning cancelled\nTo: Vestfold and Østfold")
}

test "a change that she turned down outlasts sending, and goes out once she accepts it" {
  tab = open_tab("/")
  tab.click("Keep as issued")
  accept_the_rest(tab)
  send(tab)
  expect numbers_shown(tab)[..9] == [9, 10, 11, 12, 13, 14, 15, 16, 1] and tab.is_disabled("Undo")
  go_to(tab, "Review")
  expect tab.texts(css(".change .names strong")) == ["Orange wind split into 2"]
  expect progress(tab) == ["To decide"]

  tab.reload()
  expect tab.texts(css(".change .names strong")) == ["Orange wind split into 2"]
  expect progress(tab) == ["To decide"]
  tab.click("Accept change")
  send(tab)
  expect numbers_shown(tab)[..3] == [17, 18, 9]
  expect tab.texts(css(".message header div"))[..2]
    == ["Wind warning raised To Vestland", "Wind warning extended To Rogaland and Agder"]
  expect tab.texts(css("#message-17 .terms li")).last()
    == "In force: Red wind, Tue 2 Mar 00:00–14:00. Westerly gusts of 42 m/s. Stay indoors. Ferries will be cancelled."
  for number in [17, 18] {
    expect tab.texts(css("#message-{number} .links button")) == ["Replaces no. 5"]
  }

  tab.reload()
  expect tab.is_visible("The draft says just what was issued, so there's nothing to review.")
}

test "one district's red can go out alone, and all the rest later" {
  tab = open_tab("/")
  send_vestland(tab)
  expect numbers_shown(tab)[..2] == [9, 1]
  expect tab.texts(css("#message-9 .audience")) == ["To Vestland"]

  go_to(tab, "Messages")
  tab.click("Go on reviewing")
  expect tab.is_visible("0 of 8 decided")
  expect not tab.has_text(css(".change .names small"), "Vestland")
  accept_the_rest(tab)
  send(tab)
  expect numbers_shown(tab)[..10] == [10, 11, 12, 13, 14, 15, 16, 17, 18, 9]
  expect not tab.texts(css(".message .audience"))[..9].any(it => it.contains("Vestland"))
  expect tab.texts(css("#message-14 header div")) == ["Wind warning extended To Rogaland and Agder"]
  expect tab.texts(css("#message-14 .links button")) == ["Replaces no. 5"]
}

test "declining the question sends nothing" {
  tab = open_tab("/")
  accept_the_rest(tab)
  go_to(tab, "Messages")
  tab.click("Send 10 messages")
  tab.press("escape")
  expect tab.is_enabled("Send 10 messages")
}

test "the question says nothing of the clock while the desk keeps time" {
  tab = open_tab("/")
  accept_the_rest(tab)
  go_to(tab, "Messages")
  tab.click("Send 10 messages")
  expect tab.texts(css("dialog p")) == [usual_question]
}

test "the question says how far the desk is ahead of the real clock, and she may still send" {
  tab = open_tab("/")
  for _ in 0..2 { skip_three_hours(tab) }

  accept_the_rest(tab)
  go_to(tab, "Messages")
  tab.click("Send 10 messages")
  expect tab.texts(css("dialog p")) == [
    "{usual_question} The desk is 6 hours ahead of the real clock. Those hours count as past and can't be changed.",
  ]
  tab.click("Send")
  expect titles(tab)[0] == "Bulletin 2 Mon 1 Mar 16:00"
}

test "the question counts the hours by the clock as it is at that moment" {
  // As below, the first five seconds of each hour go unwatched.
  tab = open_tab("/")
  wait(5s)
  tab.reload()
  skip_three_hours(tab)
  accept_the_rest(tab)
  go_to(tab, "Messages")
  wait(2h - 4s)
  expect tab.texts(css(".clock small")) == ["2 h ahead of the real clock"]
  tab.click("Send 10 messages")
  expect tab.texts(css("dialog p")) == [
    "{usual_question} The desk is 1 hour ahead of the real clock. That hour counts as past and can't be changed.",
  ]
}

test "if the hour ends while she's being asked, she has to read the messages again" {
  tab = open_tab("/")
  accept_the_rest(tab)
  go_to(tab, "Messages")
  tab.click("Send 10 messages")
  wait(1h)
  tab.click("Send")
  expect tab.is_visible(
    "Nothing was sent, since the messages have changed. Please read them again."
  )
  send(tab)
  tab.click("Snow")
  expect bars(tab, "troms") == ["Mon 08:00–11:00: Orange (past)", "Mon 11:00–22:00: Yellow"]
}

test "sending looks at the clock, in case the hour ended a moment ago" {
  // The page looks every ten seconds, so loading it five seconds into an hour leaves the first five
  // of the next hour unwatched.
  tab = open_tab("/")
  wait(5s)
  tab.reload()
  accept_the_rest(tab)
  go_to(tab, "Messages")
  tab.click("Send 10 messages")
  wait(1h - 4s)
  expect tab.texts(css(".clock")) == ["Mon 1 Mar 10:00 in Norway"]
  tab.click("Send")
  expect tab.is_visible(
    "Nothing was sent, since the messages have changed. Please read them again."
  )
}

test "two tabs that are both about to send, send once" {
  (first, second) = (open_tab("/"), open_tab("/"))
  accept_the_rest(first)
  for tab in [first, second] {
    go_to(tab, "Messages")
    tab.click("Send 10 messages")
  }

  for tab in [first, second] { tab.click("Send") }
  go_to(second, "Sent")
  expect second.count(css(".bulletin")) == 2 and second.count(css(".message")) == 18
}

test "nothing is sent if another tab drafts a change while she's being asked" {
  (tab, other) = (open_tab("/"), open_tab("/"))
  accept_the_rest(tab)
  go_to(tab, "Messages")
  tab.click("Send 10 messages")
  go_to(other, "Draft")
  other.click("New wind warning")
  tab.click("Send")
  expect tab.is_visible("Nothing was sent, since there's a new change to decide.")
  go_to(tab, "Review")
  expect tab.is_visible("8 of 9 decided")
}
