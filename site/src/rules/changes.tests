import ./notices { lane }
import ./proposals { settle }
import ./samples { Sketch, snow, wind }
import ./terms { level_at }

fn outline(issued: [Notice], drafted: [Notice]) -> List<Text> {
  compare(issued, drafted).map(change => {
    districts = change.proposals.map(proposal => Text(proposal.district.name)).join("+")
    "{change.shape().name} {districts}"
  })
}

const south = [wind(:rogaland, :orange, 4, 10), wind(:agder, :orange, 4, 10)]

expect outline(south, south).is_empty()
expect outline([], south) == ["added rogaland+agder"]
expect outline(south, []) == ["withdrawn rogaland+agder"]

test "a warning that gains or loses a district is revised there alone" {
  expect outline(south, south.list() + [wind(:oslo, :orange, 4, 10)]) == ["revised oslo"]
  expect outline(south, [wind(:agder, :orange, 4, 10)]) == ["revised rogaland"]
}

test "a split by district is recognized, and is a merger when it's read backward" {
  apart = [wind(:rogaland, :orange, 4, 10), wind(:agder, :red, 6, 9)]
  expect outline(south, apart) == ["split agder"]
  expect outline(apart, south) == ["merged agder"]
}

test "a district that's split off and moved to later hours is a split, and not a cancellation" {
  later = [wind(:rogaland, :orange, 4, 10), wind(:agder, :orange, 10, 16)]
  expect outline(south, later) == ["split agder"]
  expect outline(later, south) == ["merged agder"]
}

test "a split by hour is recognized" {
  halves = [wind(:oslo, :orange, 4, 7), wind(:oslo, :yellow, 7, 10)]
  expect outline([wind(:oslo, :orange, 4, 10)], halves) == ["split oslo"]
}

test "two warnings that trade hours are one change, so that no decision can leave a gap" {
  issued = [wind(:oslo, :orange, 4, 7), wind(:oslo, :yellow, 7, 10)]
  expect outline(issued, [wind(:oslo, :orange, 4, 9), wind(:oslo, :yellow, 9, 10)])
    == ["redrawn oslo"]
}

test "two warnings that only touch are revised separately" {
  issued = [wind(:oslo, :orange, 4, 7), wind(:oslo, :yellow, 7, 10)]
  drafted = [wind(:oslo, :red, 4, 7), wind(:oslo, :yellow, 7, 12)]
  expect outline(issued, drafted) == ["revised oslo", "revised oslo"]
}

test "a warning that comes back within six hours has moved, and a later one is new" {
  issued = [wind(:oslo, :orange, 4, 7)]
  expect outline(issued, [wind(:oslo, :orange, 13, 15)]) == ["revised oslo"]
  expect outline(issued, [wind(:oslo, :orange, 14, 15)]) == ["withdrawn oslo", "added oslo"]
}

test "wind is never taken for snow" {
  expect outline([wind(:oslo, :red, 4, 7)], [snow(:oslo, :red, 4, 7)])
    == ["withdrawn oslo", "added oslo"]
}

fn sketched(sketches: [Sketch]) -> List<Notice> {
  sketches.first_items(6).map(sketch => sketch.notice(0))
}

test "each difference is in just one proposal, and nothing else is in any" (
  shared: List<Sketch>,
  only_issued: List<Sketch>,
  only_drafted: List<Sketch>,
) {
  (issued, drafted) =
    (sketched(shared) + sketched(only_issued), sketched(only_drafted) + sketched(shared))
  proposals = compare(issued, drafted).flat_map(change => change.proposals)
  for notice in issued + drafted {
    differences = if issued.has(notice) == drafted.has(notice) { 0 } else { 1 }
    expect proposals.count(proposal => proposal.concerns(notice)) == differences
  }

  expect Set.of(settle(issued, drafted, proposals)) == Set.of(drafted)
}

test "whichever proposals are accepted, the levels change just as those ones showed" (
  shared: List<Sketch>,
  only_issued: List<Sketch>,
  only_drafted: List<Sketch>,
  picks: u32,
) {
  (issued, drafted) =
    (sketched(shared) + sketched(only_issued), sketched(only_drafted) + sketched(shared))
  var accepted = List<Proposal>()
  for at, proposal in compare(issued, drafted).flat_map(change => change.proposals) {
    if (picks >> at) & 1 == 0 { accepted.push(proposal) }
  }

  settled = settle(issued, drafted, accepted)
  for notice in issued + drafted {
    place = notice.place()
    here = accepted.filter(proposal => proposal.place() == place)
    shown = here.flat_map(proposal => proposal.revision(issued).shifts())
    for hour in notice.terms.from..notice.terms.to {
      was = level_at(lane(issued, place), hour)
      expected = shown.first_where(shift => shift.covers(hour))?.after else was
      expect level_at(lane(settled, place), hour) == expected
    }
  }
}

test "what's one change for a district stays one, whichever others share its warnings" (
  only_issued: List<Sketch>,
  only_drafted: List<Sketch>,
  picks: u32,
) {
  (issued, drafted) = (sketched(only_issued), sketched(only_drafted))
  var also_issued = List<Notice>(), also_drafted = List<Notice>()
  for at, notice in issued + drafted {
    if (picks >> (2 * at)) & 1 == 1 { also_issued.push(Notice { ..notice, district: :oslo }) }
    if (picks >> (2 * at)) & 2 == 2 { also_drafted.push(Notice { ..notice, district: :oslo }) }
  }

  with_oslo =
    compare(issued + also_issued, drafted + also_drafted).flat_map(change => change.proposals)
  for alone in compare(issued, drafted).flat_map(change => change.proposals) {
    notices = (alone.ended + alone.begun).map(terms => {
      Notice { hazard: alone.hazard, district: alone.district, terms }
    })

    expect with_oslo.any(proposal => notices.all(notice => proposal.concerns(notice)))
  }
}
