// Taking over, where it succeeds. A and B are different browsers, which both start from the
// example.
import test_tabs { BrowserTab, css }
import ../rules/weather { District }
import ../testing/opening { after_sending_all, after_sending_vestland, open_browser }
import ../testing/pressing {
  accept_the_rest, choose, copied_bulletins, discard, empty_the_desk, give, go_to, handed_over,
  open_warning, question_before_sending, send, skip_three_hours,
}
import ../testing/reading { bars, facts, numbers_shown, progress, titles }
import ../testing/sentences { reminded, usual_question }
import ../testing/storing { saved }

with test_tabs

fn choices(tab: BrowserTab) -> List<Text> { tab.texts(css(".choice legend")) }

fn has_nothing_to_review(tab: BrowserTab) -> Bool {
  go_to(tab, "Review")
  tab.is_visible("The draft says just what was issued, so there's nothing to review.")
}

const no_choices =
  "The draft becomes the file's, with every change undecided. This can't be undone."

test "an empty desk takes over, and its numbers and links carry on" {
  (a, b) = (after_sending_vestland(), open_browser("B"))
  empty_the_desk(b)
  give(b, handed_over(a))
  expect facts(b) == [
    "The file has 2 new bulletins, with messages nos. 1 to 9.",
    "The issued level goes up in Finnmark, Troms, Nordland, Trøndelag, Møre og Romsdal, Vestland, Rogaland, Agder, Telemark, Vestfold, Østfold, Buskerud and Innlandet.",
    no_choices,
  ]
  expect choices(b).is_empty()
  b.click("Take over")
  expect b.is_visible("Took over the desk.")

  if each(false, true) { b.reload() }
  expect progress(b) == List.filled(8, Text("To decide")) and b.is_disabled("Undo")
  expect copied_bulletins(b) == copied_bulletins(a) and copied_bulletins(b).size == 2
  go_to(b, "Review")
  accept_the_rest(b)
  send(b)
  expect titles(b)[0] == "Bulletin 3 Mon 1 Mar 10:00"
  expect numbers_shown(b)[..10] == [10, 11, 12, 13, 14, 15, 16, 17, 18, 9]
  expect b.texts(css("#message-14 header div")) == ["Wind warning extended To Rogaland and Agder"]
  expect b.texts(css("#message-14 .links button")) == ["Replaces no. 5"]
}

test "the desk is handed back, which ends the reminder, and the same file can be taken twice" {
  (a, b) = (after_sending_vestland(), open_browser("B"))
  empty_the_desk(b)
  give(b, handed_over(a))
  b.click("Take over")
  accept_the_rest(b)
  send(b)
  expect question_before_sending(a) == reminded
  a.reload()
  expect question_before_sending(a) == reminded

  file = handed_over(b)
  give(a, file)
  expect facts(a) == [
    "The file has 1 new bulletin, with messages nos. 10 to 18.",
    "The issued level goes up in Finnmark, Troms, Rogaland, Agder, Telemark, Oslo, Akershus and Buskerud.",
    no_choices,
  ]
  a.click("Take over")
  expect has_nothing_to_review(a)

  // This time it's taking over alone that ends the reminder, since no bulletin comes.
  record = saved(a).record
  choose(a, "Hand over")
  give(a, file)
  expect facts(a)
    == ["The file has no new bulletins.", "No district's issued level goes up.", no_choices]
  a.click("Take over")
  expect saved(a).record == record and has_nothing_to_review(a)

  go_to(a, "Draft")
  a.click("Wind")
  a.click("New wind warning")
  expect question_before_sending(a) == usual_question and numbers_shown(a) == [19]
}

test "the desk takes the later hour, and the past is what the public was told" {
  (a, b) = (after_sending_all(), open_browser("B"))
  discard(b)
  skip_three_hours(if each(false, true) { a } else { b })
  give(b, handed_over(a))
  expect b.texts(css(".reading > *")).size == 1
    and facts(b) == [
      "The file has 1 new bulletin, with messages nos. 9 to 18.",
      "The issued level goes up in Finnmark, Troms, Vestland, Rogaland, Agder, Telemark, Oslo, Akershus and Buskerud.",
      "The desk is 3 hours ahead of the real clock. Those hours count as past and can't be changed.",
      no_choices,
    ]
  b.click("Take over")
  expect b.texts(css(".clock")) == ["Mon 1 Mar 13:00 in Norway 3 h ahead of the real clock"]
  expect has_nothing_to_review(b)
  b.click("Snow")
  expect bars(b, "troms") == [
    "Mon 09:00–10:00: Orange (past)",
    "Mon 10:00–13:00: Yellow (past)",
    "Mon 13:00–22:00: Yellow",
  ]
}

test "she keeps her own draft where she picks it, and takes the file's elsewhere" {
  (a, b) = (after_sending_all(), open_browser("B"))
  discard(b)
  b.click("Wind")
  open_warning(b, "Orange wind for Vestland, Rogaland and Agder")
  b.type("Until", "Tue 16:00")
  b.click("New wind warning")
  give(b, handed_over(a))
  expect choices(b) == ["Wind in Vestland", "Wind in Rogaland", "Wind in Agder", "Wind in Oslo"]
  expect b.texts(css("#choice-wind-vestland label")) == [
    "Keep mine Orange, Tue 2 Mar 00:00–16:00. Westerly gusts of 33 m/s. Avoid exposed places. Ferries may be cancelled.",
    "Take the file's Red, Tue 2 Mar 00:00–14:00. Westerly gusts of 42 m/s. Stay indoors. Ferries will be cancelled.",
  ]
  expect b.texts(css("#choice-wind-oslo label")) == [
    "Keep mine Yellow, Mon 1 Mar 10:00–16:00. Strong gusts are expected. Secure loose objects.",
    "Take the file's No warning",
  ]
  expect b.count(css(".theirs :checked")) == 4

  if each(false, true) {
    b.click("Take over")
    expect has_nothing_to_review(b)
    return
  }

  for district in ["vestland", "agder", "oslo"] {
    b.click(css("#choice-wind-{district} .mine input"))
  }

  b.click(css("#choice-wind-agder .theirs input"))
  b.click("Take over")
  expect b.texts(css(".change .names small")).sorted() == ["Oslo", "Vestland"]
  expect progress(b) == ["To decide", "To decide"] and b.is_disabled("Undo")
  expect bars(b, "oslo") == ["Mon 10:00–16:00: Yellow added"]
  expect bars(b, "vestland")
    == ["Tue 00:00–14:00: Lowered from red to orange", "Tue 14:00–16:00: Orange added"]
  for district in ["rogaland", "agder"] { expect bars(b, district) == ["Tue 00:00–19:00: Orange"] }
}

test "the question shows what she drafted for hours that are past in the file" {
  (a, b) = (open_browser("A"), open_browser("B"))
  skip_three_hours(a)
  give(b, handed_over(a))
  expect choices(b).is_empty()
    and b.texts(css(".too-late > *")) == [
      "Snow in Troms",
      "You drafted Yellow, Mon 1 Mar 10:00–13:00. 20 cm of snow, with drifting. Allow extra time.",
      "The public was told Orange, Mon 1 Mar 10:00–13:00. 40 cm of snow, with drifting. Roads may close.",
    ]
}

test "a warning for all 15 districts names none of them, in its bulletin or in the question" {
  (a, b) = (open_browser("A"), open_browser("B"))
  for tab in [a, b] { empty_the_desk(tab) }
  a.click("New wind warning")
  for district in District.all {
    if district != :oslo { a.click(district.label) }
  }

  a.click("Review 1 change")
  accept_the_rest(a)
  send(a)
  a.click("Download bulletin 1")
  expect a.downloads()[0].name == "warnings-1-1.txt"
  expect a.downloads()[0].text() == """
    Weather warnings, Mon 1 Mar 10:00. All times are Norwegian.

    Alert no. 1
    URGENT: New wind warning
    To: All districts
    - Yellow added, Mon 1 Mar 10:00–16:00
    In force: Yellow wind, Mon 1 Mar 10:00–16:00. Strong gusts are expected. Secure loose objects.

    """

  give(b, handed_over(a))
  expect facts(b) == [
    "The file has 1 new bulletin, with message no. 1.",
    "The issued level goes up in every district.",
    no_choices,
  ]
}

// This was written by the version before there was any handing over.
const old_desk = [
  `{"record":{"now":501080,"entries":[{"notice":{"hazard":"wind","district":"agder","terms":`,
  `{"level":"yellow","from":501079,"to":501080,"wording":"Gusts."}},"message":1},{"notice":`,
  `{"hazard":"wind","district":"agder","terms":{"level":"red","from":501080,"to":501090,`,
  `"wording":"Gusts."}},"message":2}],"bulletins":[{"hour":501079,"messages":[{"number":1,`,
  `"districts":["agder"],"content":{"hazard":"wind","revision":{"before":[],"after":[{"level":`,
  `"yellow","from":501079,"to":501090,"wording":"Gusts."}]},"replaces":[]}}]},{"hour":501080,`,
  `"messages":[{"number":2,"districts":["agder"],"content":{"hazard":"wind","revision":{"before":`,
  `[{"level":"yellow","from":501080,"to":501090,"wording":"Gusts."}],"after":[{"level":"red",`,
  `"from":501080,"to":501090,"wording":"Gusts."}]},"replaces":[1]}}]}]},"work":{"draft":`,
  `{"items":[],"next_id":2},"decisions":[]}}`,
].join("")

test "a desk that was already saved opens, and can be handed over" {
  (a, b) = (open_browser("A"), open_browser("B"))
  a.store(:local, "desk", old_desk, is_heard: false)
  a.reload()
  empty_the_desk(b)
  give(b, handed_over(a))
  b.click("Take over")
  for tab in [a, b] {
    expect bars(tab, "agder") == [
      "Mon 08:00–09:00: Yellow (past)",
      "Mon 09:00–10:00: Red (past)",
      "Mon 10:00–19:00: Red lifted",
    ]
  }
}
