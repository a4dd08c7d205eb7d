import json
import ./desks { issue, send_all }
import ./draft { Edit }
import ./samples { Few, Sketch, wind }
import ./warnings { Warning }

// Yellow was issued for Rogaland and Agder from 4 to 10. It's warning 1 in the draft.
fn with_yellow() -> Desk {
  var desk = Desk(0)
  issue(edit desk, [wind(:rogaland, :yellow, 4, 10), wind(:agder, :yellow, 4, 10)])
  desk
}

fn edited(change: Edit) -> Desk {
  var desk = with_yellow()
  desk.redraft(draft => draft.apply(1, change))
  desk
}

test "one district can take a change while another keeps what it was told" {
  var desk = edited(:set_level(:red))
  desk.decide(desk.proposals()[..1], :accept)
  expect desk.send(desk.messages()) fails SendRefusal.undecided
  desk.decide(desk.undecided(), :keep)
  desk.send(desk.messages())
  expect Set.of(desk.record.in_force())
    == Set.of([wind(:rogaland, :red, 4, 10), wind(:agder, :yellow, 4, 10)])
  expect desk.undecided().map(proposal => proposal.district) == [:agder]

  desk.decide(desk.undecided(), :accept)
  desk.send(desk.messages())
  expect desk.record.in_force().has(wind(:agder, :red, 4, 10)) and desk.changes().is_empty()
}

test "accepting a rewording doesn't accept the rise that's drawn after it" {
  var desk = edited(:reword("Gales."))
  desk.decide(desk.undecided_minor(), :accept)
  expect desk.undecided().is_empty()
  desk.redraft(draft => draft.apply(1, :set_level(:red)))
  expect desk.undecided().size == 2 and desk.undecided_minor().is_empty()
  expect desk.messages().is_empty()
}

test "accepting a change doesn't accept the cancellation that's drawn after it" {
  var desk = edited(:set_level(:red))
  desk.decide(desk.proposals(), :accept)
  desk.redraft(draft => draft.apply(1, :remove))
  expect desk.undecided().size == 2 and desk.messages().is_empty()
}

test "decisions outlast the hour, but messages that were read before it have to be read again" {
  var desk = edited(:set_level(:red))
  desk.decide(desk.proposals(), :accept)
  reviewed = desk.messages()
  desk.advance(6)
  expect desk.send(reviewed) fails SendRefusal.outdated
  desk.send(desk.messages())
  expect desk.record.past() == [wind(:rogaland, :yellow, 4, 6), wind(:agder, :yellow, 4, 6)]
  expect desk.record.in_force() == [wind(:rogaland, :red, 6, 10), wind(:agder, :red, 6, 10)]
}

test "a change to hours that have since passed is dropped" {
  var desk = edited(:set_hours(2, 10))
  desk.advance(4)
  expect desk.changes().is_empty()
  expect desk.send([]) fails SendRefusal.nothing_to_send
}

test "the same messages can't be sent twice" {
  var desk = edited(:remove)
  desk.decide(desk.proposals(), :accept)
  reviewed = desk.messages()
  desk.send(reviewed)
  expect desk.send(reviewed) fails SendRefusal.outdated
}

test "a desk reads back as it was saved" {
  var desk = edited(:set_level(:red))
  desk.decide(desk.proposals(), :keep)
  expect json.try_decode<Desk>(json.encode(desk)) == desk
}

test "only a change that leaves every level alone is offered as minor" {
  minor: List<Edit> = [:reword("Gales."), :split_at(6)]
  for change in minor { expect edited(change).undecided_minor().size == 2 }

  serious: List<Edit> = [
    :remove, :toggle(:agder), :toggle(:oslo), :set_hours(4, 9), :set_hours(5, 11), :set_level(:red),
  ]
  for change in serious {
    desk = edited(change)
    expect desk.undecided_minor().is_empty() and not desk.undecided().is_empty()
  }
}

test "a lowering isn't minor, and nor is a change that she has kept as issued" {
  var desk = edited(:set_level(:red))
  send_all(edit desk)
  desk.redraft(draft => draft.apply(1, :set_level(:orange)))
  expect desk.undecided().size == 2 and desk.undecided_minor().is_empty()

  var reworded = edited(:reword("Gales."))
  reworded.decide(reworded.proposals()[..1], :keep)
  expect reworded.undecided_minor().map(proposal => proposal.district) == [:agder]
}

test "a warning that's raised under a higher one isn't offered as minor, or listed as held back" {
  var desk = with_yellow()
  desk.redraft(draft => _ = draft.add(gather([wind(:agder, :red, 2, 12)])[0]))
  send_all(edit desk)
  desk.redraft(draft => draft.apply(1, :set_level(:orange)))
  expect desk.undecided().map(proposal => proposal.district) == [:rogaland, :agder]
  expect desk.undecided_minor().is_empty()
  desk.decide(desk.undecided(), :keep)
  expect desk.held_back() == [:rogaland]
}

test "a rise that she turns down is held back, but not one that's accepted or undecided" {
  var desk = edited(:set_level(:red))
  expect desk.held_back().is_empty()
  desk.decide(desk.proposals()[..1], :accept)
  desk.decide(desk.undecided(), :keep)
  expect desk.held_back() == [:agder]
}

test "a new district or a longer warning is a rise to hold back, and an easing or a rewording isn't" {
  cases: List<(Edit, List<District>)> = [
    (:toggle(:oslo), [:oslo]),
    (:set_hours(6, 11), [:rogaland, :agder]),
    (:set_hours(6, 10), []),
    (:remove, []),
    (:reword("Gales."), []),
  ]
  for (change, expected) in cases {
    var desk = edited(change)
    desk.decide(desk.proposals(), :keep)
    expect desk.held_back() == expected
  }
}

type Move = draw(Sketch) | erase(Few) | decide(Few, Choice) | accept_minor | wait(Few) | send

fn decide_the_rest(edit desk: Desk) {
  for at, proposal in desk.undecided() {
    desk.decide([proposal], if at % 3 == 2 { :keep } else { :accept })
  }
}

// Each notice that these would end or begin, however they're grouped.
fn differences(proposals: [Proposal]) -> Set<Notice> {
  Set.of(proposals.flat_map(it => {
    (it.ended + it.begun).map(terms => Notice { hazard: it.hazard, district: it.district, terms })
  }))
}

test "time doesn't alter what she decided, and sending leaves just what she turned down" (
  moves: List<Move>,
) {
  var desk = with_yellow()
  for move in moves.first_items(20) {
    match move {
      :draw(sketch) => {
        notice = sketch.notice(desk.record.now)
        warning = Warning {
          hazard: notice.hazard,
          districts: [notice.district],
          terms: notice.terms,
        }

        desk.redraft(draft => _ = draft.add(warning))
      }
      :erase(at) => {
        id = desk.work.draft.items.get(at)?.id else continue
        desk.redraft(draft => draft.apply(id, :remove))
      }
      :decide(at, choice) => desk.decide([desk.proposals().get(at) else continue], choice)
      :accept_minor => desk.decide(desk.undecided_minor(), :accept)
      :wait(hours) => {
        decide_the_rest(edit desk)
        (settled, later) = (desk.settled(), desk.record.now + hours + 1)
        desk.advance(later)

        // A change that has fallen into parts is put to her again, and can't be sent until then.
        if not desk.undecided().is_empty() { continue }
        expect Set.of(desk.settled()) == Set.of(settled.filter_map(notice => notice.since(later)))
      }
      :send => {
        decide_the_rest(edit desk)
        if desk.messages().is_empty() { continue }
        drafted = desk.drafted()
        kept = desk.proposals().filter(proposal => desk.choice_for(proposal) == :keep)
        desk.send(desk.messages())
        expect desk.drafted() == drafted and desk.undecided() == desk.proposals()
        expect differences(desk.proposals()) == differences(kept)
        expect json.try_decode<Desk>(json.encode(desk)) == desk
      }
    }
  }
}

test "a change that falls into parts as time passes is put to her again" {
  var desk = edited(:set_hours(11, 12))
  desk.redraft(draft => _ = draft.add(gather([wind(:agder, :red, 14, 15)])[0]))
  desk.decide(desk.proposals(), :accept)
  desk.advance(10)
  expect desk.undecided().map(proposal => proposal.district) == [:agder, :agder]
}
