import random
import test_tabs { BrowserTab, css }
import ../audience { Reading, Redrawing, expect_told, read_bulletin }
import ../rules/desk { Desk }
import ../rules/desks { draw, issue }
import ../rules/notices { Notice }
import ../rules/samples { Sketch, wind }
import ../testing/opening { open_desk, this_hour }
import ../testing/pressing { go_to, send }

with test_tabs

// Opens the messages of a desk that has issued one picture, and accepted another in its place.
fn open_messages(issued: [Notice], settled: [Notice]) -> BrowserTab {
  var desk = Desk(this_hour())
  if not issued.is_empty() { issue(edit desk, issued) }
  draw(edit desk, settled)
  desk.decide(desk.proposals(), :accept)
  tab = open_desk(desk)
  go_to(tab, "Messages")
  tab
}

// The first list of cards is the newest.
const cards = "ol.messages:first-of-type > .message"

fn read_cards(tab: BrowserTab) -> List<Reading> {
  List.filled_by(tab.count(css(cards)), at => {
    card = "{cards}:nth-child({at + 1})"
    Reading {
      kind: tab.texts(css("{card} .links span"))[0].cut(' ').0,
      is_urgent: tab.attribute(css("{card} .headline"), "data-weight") == "urgent",
      subject: tab.texts(css("{card} header strong"))[0],
      audience: tab.texts(css("{card} .audience"))[0],
      shifts: tab.texts(css("{card} .shifts li")),
      warnings: tab.texts(css("{card} .terms li")),
    }
  })
}

test "a card lists each of several withdrawn, new and standing warnings" {
  now = this_hour()
  standing = [
    wind(:oslo, :orange, now + 9, now + 10),
    wind(:oslo, :red, now + 11, now + 12, wording: "Storm."),
  ]
  tab = open_messages(
    standing.list() + [wind(:oslo, :red, now, now + 1), wind(:oslo, :yellow, now + 2, now + 3)],
    standing.list()
      + [wind(:oslo, :yellow, now + 4, now + 5), wind(:oslo, :yellow, now + 6, now + 7)],
  )
  expect tab.texts(css(".message .terms li")) == [
    "Withdrawn: Red wind, Mon 1 Mar 10:00–11:00",
    "Withdrawn: Yellow wind, Mon 1 Mar 12:00–13:00",
    "In force: Yellow wind, Mon 1 Mar 14:00–15:00. Gusts.",
    "In force: Yellow wind, Mon 1 Mar 16:00–17:00. Gusts.",
    "Still in force: Orange wind, Mon 1 Mar 19:00–20:00. Gusts.",
    "Still in force: Red wind, Mon 1 Mar 21:00–22:00. Storm.",
  ]
  expect tab.texts(css(".message .shifts li")) == [
    "Red lifted Mon 10:00–11:00",
    "Yellow lifted Mon 12:00–13:00",
    "Yellow added Mon 14:00–15:00",
    "Yellow added Mon 16:00–17:00",
  ]
  expect tab.texts(css(".message .headline")) == ["Moved"]
  expect tab.attribute(css(".message .headline"), "data-weight") == "urgent"
  expect tab.attribute(css(".message .sign"), "data-level") == "red"
}

fn some_sketches(edit dice: random.Rng) -> List<Sketch> {
  List.filled_by(dice.below(7), _ => Sketch {
    is_snow: dice.below(4) == 0,
    district: dice.below(3),
    level: dice.below(3),
    start: dice.below(7),
    length: dice.below(3),
    is_terse: dice.below(2) == 0,
  })
}

// Each run opens a page, so this takes a few crowded pictures and not hundreds of generated ones.
test "the cards, before and after sending, and the copied text tell each district all its news" {
  set_time_limit(120s)
  var dice = random.new(each(0..24))
  redrawing = Redrawing {
    standing: some_sketches(edit dice),
    dropped: some_sketches(edit dice),
    added: some_sketches(edit dice),
  }

  now = this_hour()
  (issued, settled) = (redrawing.issued(now), redrawing.settled(now))
  tab = open_messages(issued, settled)
  expect_told(read_cards(tab), :card, issued, settled, now)
  previewed = tab.texts(css(cards))
  if previewed.is_empty() { return }

  send(tab)
  expect tab.texts(css(cards))
    == previewed.map(card => if card.contains("Cancellation no.") { card } else { "{card} Repeat" })
  tab.click("Copy bulletin {if issued.is_empty() { 1 } else { 2 }}")
  expect_told(read_bulletin(tab.copied() else ""), :text, issued, settled, now)
}

test "a rise under a higher warning is marked in the review and in its message" {
  now = this_hour()
  red = wind(:oslo, :red, now, now + 6)
  tab = open_messages(
    [red, wind(:oslo, :yellow, now, now + 2)],
    [red, wind(:oslo, :orange, now, now + 2)],
  )
  expect tab.texts(css(".message header")) == ["Wind warning revised To Oslo Revised"]
  go_to(tab, "Review")
  expect tab.texts(css(".change .headline[data-weight=covered]")) == ["Revised"]
  expect tab.texts(css(".proposal small")) == ["A level changes under a higher warning."]
}

test "a card says Cancelled only when nothing is left standing" {
  now = this_hour()
  red = wind(:oslo, :red, now + 4, now + 6)
  tab = open_messages(
    [wind(:agder, :yellow, now, now + 2), wind(:oslo, :yellow, now, now + 2), red],
    [red],
  )
  expect tab.texts(css(".message .audience")) == ["To Agder", "To Oslo"]
  expect tab.texts(css(".message .headline")) == ["Cancelled", "Partly cancelled"]
}
