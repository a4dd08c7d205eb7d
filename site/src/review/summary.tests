// Cards and messages are both held to the changes that a district has when it's reviewed alone.
import ../rules/changes { compare }
import ../rules/compose { compose }
import ../rules/proposals { Proposal, is_accepted, settle }
import ../rules/record { Record }
import ../rules/samples { Few, Sketch }
import ../rules/weather { District, Hazard }
import ../words/bulletins

// Warnings on different days are often too far apart for one to have moved to the other.
data Drawn { sketch: Sketch, day: Few }
data Forecasts { standing: List<Drawn>, dropped: List<Drawn>, added: List<Drawn> }

// Each warning is for its own district and those before it, so that many are shared.
fn picture(warnings: [Drawn]) -> List<Notice> {
  warnings.first_items(5).flat_map(it => {
    notice = it.sketch.notice(12 * it.day)
    District.all[..it.sketch.district + 1].map(district => Notice { ..notice, district })
  })
}

fn Forecasts.issued(self) -> List<Notice> { picture(@dropped) + picture(@standing.first_items(2)) }

fn Forecasts.drafted(self) -> List<Notice> { picture(@added) + picture(@standing.first_items(2)) }

// The labels of those of a district's separate changes that are part of these proposals.
fn Forecasts.labels(self, hazard: Hazard, district: District, within: [Proposal]) -> List<Text> {
  issued = @issued()
  drafted = issued.filter(it => it.hazard != hazard or it.district != district)
    + @drafted().filter(it => it.hazard == hazard and it.district == district)
  compare(issued, drafted)
    .flat_map(change => change.proposals)
    .filter(it => is_accepted(Notice { hazard, district, terms: (it.ended + it.begun)[0] }, within))
    .map(it => Text(it.revision(issued).label().name))
}

const by_importance = [
  "raised", "new", "extended", "moved", "lowered", "shortened", "cancelled", "revised", "reworded",
  "restated",
]

fn most_important(labels: [Text]) -> Text {
  by_importance.first_where(word => labels.has(word)) else panic("there's no change")
}

test "a message is headed by the most important of its district's accepted changes" (
  forecasts: Forecasts,
  refused: u64,
) {
  (issued, drafted) = (forecasts.issued(), forecasts.drafted())
  var accepted = List<Proposal>(), record = Record(0)
  for at, proposal in compare(issued, drafted).flat_map(change => change.proposals) {
    if (refused >> at) & 1 == 0 { accepted.push(proposal) }
  }

  record.apply(compose(record, issued))
  for message in compose(record, settle(issued, drafted, accepted)) {
    words = bulletins.subject(message.content).lower_ascii().split(' ').list()
    for district in message.districts {
      expect words.has(most_important(forecasts.labels(message.content.hazard, district, accepted)))
    }
  }
}

test "a card is labelled by the most important change that it holds for any district" (
  forecasts: Forecasts,
) {
  issued = forecasts.issued()
  for card in summarize(compare(issued, forecasts.drafted()), issued) {
    held = card.change.proposals
    labels = held.flat_map(it => forecasts.labels(it.hazard, it.district, held))
    expect card.headline.name == most_important(labels)
  }
}
