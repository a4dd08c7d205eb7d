import ../review/summary { summarize }
import ../words/bulletins
import ./changes { compare }
import ./compose { compose }
import ./notices { Notice }
import ./proposals { Proposal, is_accepted, settle }
import ./record { Record }
import ./revision { Weight }
import ./samples { Few, Sketch, spell }
import ./weather { District, Hazard }

fn judge(before: List<Terms>, after: List<Terms>) -> (Headline, Weight) {
  revision = Revision { before, after }
  (headline_of(revision), revision.weight())
}

const orange = spell(:orange, 4, 10)

expect judge([], [orange]) == (:new, :urgent)
expect judge([orange], []) == (:cancelled, :easing)
expect judge([orange], [spell(:red, 4, 10)]) == (:raised, :urgent)
expect judge([orange], [spell(:yellow, 4, 10)]) == (:lowered, :easing)
expect judge([orange], [spell(:orange, 4, 12)]) == (:extended, :urgent)
expect judge([orange], [spell(:orange, 6, 12)]) == (:moved, :urgent)
expect judge([orange], [spell(:orange, 6, 10)]) == (:shortened, :easing)
expect judge([orange], [spell(:orange, 4, 10, wording: "Storm.")]) == (:reworded, :minor)
expect judge([orange], [spell(:orange, 4, 7), spell(:orange, 7, 10)]) == (:restated, :minor)
expect judge([orange], [orange]) == (:repeated, :unchanged)

test "a warning that's added under one of its level is reworded only if it has new words" {
  expect judge([orange], [orange, spell(:orange, 5, 6, wording: "Storm.")]) == (:reworded, :minor)
  expect judge([orange], [orange, spell(:orange, 5, 6)]) == (:restated, :minor)
}

test "one worse hour outweighs any amount of easing" {
  expect judge([orange], [spell(:yellow, 4, 9), spell(:red, 9, 10)]) == (:raised, :urgent)
}

test "a core drawn over a warning that stands is a rise, and not just something new" {
  expect judge([orange], [orange, spell(:red, 6, 8)]) == (:raised, :urgent)
}

test "a warning that comes back worse at other hours is raised, and not just moved" {
  expect judge([orange], [spell(:red, 10, 16)]) == (:raised, :urgent)
}

test "a cancellation isn't minor, even under a higher warning" {
  expect judge([spell(:yellow, 5, 6), orange], [orange]) == (:cancelled, :easing)
}

test "a level that changes under a higher warning isn't minor, though a rewording there is" {
  (red, yellow) = (spell(:red, 2, 12), spell(:yellow, 4, 10))
  reworded_red = spell(:red, 2, 12, wording: "Storm.")
  expect judge([red, yellow], [red, orange]) == (:revised, :covered)
  expect judge([red, yellow], [reworded_red, orange]) == (:revised, :covered)
  expect judge([red], [red, orange]) == (:revised, :covered)
  expect judge([red, orange], [red, yellow]) == (:revised, :covered)
  expect judge([red, yellow], [reworded_red]) == (:revised, :covered)
  expect judge([red, yellow], [reworded_red, yellow]) == (:reworded, :minor)
}

// From here on, cards and messages are both held to the changes that a district has when it's
// reviewed alone.

// Warnings on different days are often too far apart for one to have moved to the other.
data Drawn { sketch: Sketch, day: Few }
data Forecasts { standing: List<Drawn>, dropped: List<Drawn>, added: List<Drawn> }

// Each warning is for its own district and those before it, so that many are shared.
fn picture(warnings: [Drawn]) -> List<Notice> {
  warnings.first_items(5).flat_map(it => {
    notice = it.sketch.notice(12 * it.day)
    District.all[..it.sketch.district + 1].map(district => Notice { ..notice, district })
  })
}

fn Forecasts.issued(self) -> List<Notice> { picture(@dropped) + picture(@standing.first_items(2)) }

fn Forecasts.drafted(self) -> List<Notice> { picture(@added) + picture(@standing.first_items(2)) }

// The labels of those of a district's separate changes that are part of these proposals.
fn Forecasts.labels(self, hazard: Hazard, district: District, within: [Proposal]) -> List<Text> {
  issued = @issued()
  drafted = issued.filter(it => it.hazard != hazard or it.district != district)
    + @drafted().filter(it => it.hazard == hazard and it.district == district)
  compare(issued, drafted)
    .flat_map(change => change.proposals)
    .filter(it => is_accepted(Notice { hazard, district, terms: (it.ended + it.begun)[0] }, within))
    .map(it => Text(headline_of_single_change(it.revision(issued)).name))
}

const by_importance = [
  "raised", "new", "extended", "moved", "lowered", "shortened", "cancelled", "revised", "reworded",
  "restated",
]

fn most_important(labels: [Text]) -> Text {
  by_importance.first_where(word => labels.has(word)) else panic("there's no change")
}

test "a message is headed by the most important of its district's accepted changes" (
  forecasts: Forecasts,
  refused: u64,
) {
  (issued, drafted) = (forecasts.issued(), forecasts.drafted())
  var accepted = List<Proposal>(), record = Record(0)
  for at, proposal in compare(issued, drafted).flat_map(change => change.proposals) {
    if (refused >> at) & 1 == 0 { accepted.push(proposal) }
  }

  record.apply(compose(record, issued))
  for message in compose(record, settle(issued, drafted, accepted)) {
    words = bulletins.subject(message.content).lower_ascii().split(' ').list()
    for district in message.districts {
      expect words.has(most_important(forecasts.labels(message.content.hazard, district, accepted)))
    }
  }
}

test "a card is labelled by the most important change that it holds for any district" (
  forecasts: Forecasts,
) {
  issued = forecasts.issued()
  for card in summarize(compare(issued, forecasts.drafted()), issued) {
    held = card.change.proposals
    labels = held.flat_map(it => forecasts.labels(it.hazard, it.district, held))
    expect card.headline.name == most_important(labels)
  }
}
