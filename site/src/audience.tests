// What the public has to be told, worked out from the two pictures alone. It uses none of the
// rules' code, so both a bulletin's text and the page's cards can be held to it.
import ./rules/notices { Notice }
import ./rules/samples { Sketch }
import ./rules/weather { District, Hazard }
import ./words/clock

// A picture as it was issued and as it's redrawn, with some warnings in common.
pub data Redrawing { standing: List<Sketch>, dropped: List<Sketch>, added: List<Sketch> }

pub fn Redrawing.issued(self, now: Int) -> List<Notice> {
  sketched(@dropped, now) + sketched(@standing, now)
}

pub fn Redrawing.settled(self, now: Int) -> List<Notice> {
  sketched(@standing, now) + sketched(@added, now)
}

fn sketched(sketches: [Sketch], now: Int) -> List<Notice> {
  sketches.first_items(6).map(sketch => sketch.notice(now))
}

// One message, in the words that were read.
pub data Reading {
  kind: Text,
  is_urgent: Bool,
  subject: Text,
  audience: Text,
  shifts: List<Text>,
  warnings: List<Text>,
}

// The text and the cards punctuate these two kinds of line differently.
pub type Medium = text | card

const colors = ["none", "yellow", "orange", "red"]
const titles = ["None", "Yellow", "Orange", "Red"]

// No warning may last for more than a day from `now`.
pub fn expect_told(
  readings: [Reading],
  medium: Medium,
  issued: [Notice],
  settled: [Notice],
  now: Int,
) {
  for hazard in Hazard.all {
    for district in District.all {
      heard = readings.filter(
        it => it.audience.contains(district.label)
          and it.subject.lower_ascii().contains(hazard.name)
      )
      before = Set.of(issued.filter(it => it.hazard == hazard and it.district == district))
      after = Set.of(settled.filter(it => it.hazard == hazard and it.district == district))
      expect heard.size == if before == after { 0 } else { 1 }
      if heard is [reading] {
        expect_news(reading, medium, hazard, before.keys(), after.keys(), now)
      }
    }
  }
}

fn expect_news(
  reading: Reading,
  medium: Medium,
  hazard: Hazard,
  before: [Notice],
  after: [Notice],
  now: Int,
) {
  levels = List.filled_by(24, at => (now + at, highest(before, now + at), highest(after, now + at)))
  expect reading.is_urgent == levels.any(((_, was, becomes)) => becomes > was)
  if levels.any(((_, was, becomes)) => 0 < was < becomes) {
    expect reading.subject.ends_with(" raised")
  }

  expect reading.subject.ends_with("warning cancelled") == after.is_empty()
  expect reading.kind
    == if after.is_empty() {
      "Cancellation"
    } else if before.is_empty() {
      "Alert"
    } else {
      "Update"
    }

  runs = levels.chunks_by(((_, was, becomes)) => (was, becomes)).filter(run => run[0].1 != run[0].2)
  expect reading.shifts == runs.map(run => {
    (from, was, becomes) = run[0]
    match medium {
      :text => "{movement(was, becomes)}, {clock.long_span(from, from + run.size)}"
      :card => "{movement(was, becomes)} {clock.short_span(from, from + run.size)}"
    }
  })

  var warnings = List<Text>()
  stop = if medium == :text { "." } else { "" }
  for notice in before {
    if not after.has(notice) { warnings.push("Withdrawn: {heading(notice)}{stop}") }
  }

  for notice in after {
    label = if before.has(notice) { "Still in force" } else { "In force" }
    warnings.push("{label}: {heading(notice)}. {notice.terms.wording}")
  }

  if after.is_empty() { warnings.push("No {hazard.name} warning is left in force.") }
  expect reading.warnings.sorted() == warnings.sorted()
}

fn highest(notices: [Notice], hour: Int) -> Int {
  notices.filter(it => it.terms.from <= hour < it.terms.to).map(it => Int(it.terms.level)).max()
    else 0
}

fn movement(was: Int, becomes: Int) -> Text {
  if was == 0 { return "{titles[becomes]} added" }
  if becomes == 0 { return "{titles[was]} lifted" }
  "{if becomes > was { "Raised" } else { "Lowered" }} from {colors[was]} to {colors[becomes]}"
}

fn heading(notice: Notice) -> Text {
  hours = clock.long_span(notice.terms.from, notice.terms.to)
  "{titles[Int(notice.terms.level)]} {notice.hazard.name}, {hours}"
}

// Takes a bulletin's text apart. A blank line ends a message, and every line counts.
pub fn read_bulletin(text: Str) -> List<Reading> {
  text.trim().split_text("\n\n").list()[1..].map(block => {
    lines = block.lines()
    rest = lines[3..].filter(line => not line.starts_with("Replaces no. "))
    Reading {
      kind: lines[0].cut(' ').0,
      is_urgent: lines[1].starts_with("URGENT: "),
      subject: lines[1].strip_prefix("URGENT: ") else lines[1],
      audience: lines[2],
      shifts: rest.filter_map(line => Text(try line.strip_prefix("- "))),
      warnings: rest.filter(line => not line.starts_with("- ")).map(line => Text(line)),
    }
  })
}
