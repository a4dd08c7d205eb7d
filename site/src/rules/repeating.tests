import ./desk { Choice, Desk }
import ./desks { Move, issue, play }
import ./example
import ./handover
import ./notices { Notice }
import ./places { Place }
import ./proposals { Proposal }
import ./samples { spell, wind }

fn sent(desk: Desk) -> List<Message> { desk.record.bulletins.flat_map(it => it.messages) }

// No. 1 tells Agder and Oslo of orange from 4 to 10.
fn with_orange() -> Desk {
  var desk = Desk(0)
  issue(edit desk, [wind(:agder, :orange, 4, 10), wind(:oslo, :orange, 4, 10)])
  desk
}

test "a repeat takes the next number, and the place of the message that it repeats" {
  var desk = with_orange()
  desk.repeat(sent(desk)[0], [:agder, :oslo])
  orange: List<Terms> = [spell(:orange, 4, 10)]
  revision = Revision { before: orange, after: orange }
  content = Content { hazard: :wind, revision, replaces: [1] }
  expect sent(desk)[1..] == [Message { number: 2, districts: [:agder, :oslo], content }]
  expect desk.record.sources(Place { hazard: :wind, district: :oslo }) == [2]
  expect repeat_of(desk.record, sent(desk)[0]) fails RepeatRefusal.replaced
}

test "a district whose warning was raised, cancelled or added to doesn't hear the old one again" {
  pictures: List<List<Notice>> = [
    [wind(:agder, :red, 4, 10)],
    [],
    [wind(:agder, :orange, 4, 10), wind(:agder, :red, 5, 6)],
  ]
  for in_agder in pictures {
    var desk = with_orange()
    issue(edit desk, in_agder + [wind(:oslo, :orange, 4, 10)])
    expect repeat_of(desk.record, sent(desk)[0]).districts == [:oslo]
  }
}

test "a message stays replaced, even if its warning is issued again" {
  var desk = with_orange()
  picture = desk.record.in_force()
  issue(edit desk, [])
  issue(edit desk, picture)
  expect repeat_of(desk.record, sent(desk)[0]) fails RepeatRefusal.replaced
  expect repeat_of(desk.record, sent(desk)[1]) fails RepeatRefusal.past
  expect repeat_of(desk.record, sent(desk)[2]).districts == [:agder, :oslo]
}

test "past hours are left out, and two warnings that then say the same are listed once" {
  var desk = Desk(0)
  issue(edit desk, [
    wind(:oslo, :red, 0, 3), wind(:oslo, :yellow, 1, 6), wind(:oslo, :yellow, 2, 6),
  ])
  for hour in [3, 5] {
    desk.advance(hour)
    expect repeat_of(desk.record, sent(desk)[0]).content.revision.after == [spell(:yellow, hour, 6)]
  }

  desk.advance(6)
  expect repeat_of(desk.record, sent(desk)[0]) fails RepeatRefusal.past
}

test "nothing goes out unless it's this desk's message, for the districts that she was asked about" {
  var desk = with_orange()
  picked = copy sent(desk)[0]
  issue(edit desk, [wind(:oslo, :orange, 4, 10)])
  before = copy desk
  expect desk.repeat(picked, [:agder, :oslo]) fails RepeatRefusal.outdated
  expect desk == before
  expect repeat_of(example.desk(100).record, picked) fails RepeatRefusal.outdated
}

// A plain model. A message stands in a district until that gets another about the same hazard.
fn still_told(messages: [Message], picked: Message) -> List<District> {
  picked.districts.filter(district => not messages.any(later => {
    later.number > picked.number
      and later.content.hazard == picked.content.hazard
      and later.districts.has(district)
  }))
}

fn still_to_come(picked: Message, now: Hour) -> Set<Terms> {
  warnings = picked.content.revision.after.filter(terms => terms.to > now)
  Set.of(warnings.map(terms => Terms { ..terms, from: max(terms.from, now) }))
}

fn in_order(warnings: [Terms]) -> List<Terms> {
  warnings.sorted_by(terms => (terms.from, terms.to, Int(terms.level), terms.wording[..]))
}

// Each thing that she has to decide, with what she has decided.
fn review(desk: Desk) -> Set<(Proposal, Choice?)> {
  Set.of(desk.proposals().map(it => {
    (Proposal { ..it, ended: in_order(it.ended), begun: in_order(it.begun) }, desk.choice_for(it))
  }))
}

data Round { moves: List<Move>, decided: u8, pick: u8 }

test "whatever she repeats, the public hears just what's in force, and her work is left alone" (
  rounds: List<Round>,
) {
  var desk = example.desk(100)
  for round in rounds.first_items(5) {
    play(edit desk, round.moves.first_items(5))
    for at, proposal in desk.proposals() {
      if (round.decided >> (at % 8)) & 1 == 1 {
        desk.decide([proposal], if at % 3 == 0 { :keep } else { :accept })
      }
    }

    (before, messages) = (copy desk, sent(desk))
    picked = messages[messages.size - 1 - Int(round.pick) % messages.size]
    (districts, warnings) = (still_told(messages, picked), still_to_come(picked, desk.record.now))
    if districts.is_empty() or warnings.is_empty() {
      if warnings.is_empty() {
        expect desk.repeat(picked, picked.districts) fails RepeatRefusal.past
      } else {
        expect desk.repeat(picked, picked.districts) fails RepeatRefusal.replaced
      }

      expect desk == before
      continue
    }

    desk.repeat(picked, districts)
    repeat = sent(desk)[messages.size]
    expect sent(desk).size == messages.size + 1 and repeat.number == messages.size + 1
    expect repeat.kind() == :repeat and repeat.districts == districts
    expect Set.of(repeat.content.revision.standing()) == warnings
    expect Set.of(desk.record.in_force()) == Set.of(before.record.in_force())
    expect desk.work == before.work and review(desk) == review(before)
    expect handover.read(handover.write(desk))?.record == desk.record
  }
}
