import ./desks { Move, draw, issue, play }
import ./example
import ./samples { snow, spell, wind }
import ./weather { Level }

fn file_of(desk: Desk) -> Handover {
  handover.read(handover.write(desk)) else panic("a desk's own file was refused")
}

fn drafting(desk: Desk, picture: [Notice]) -> Desk {
  var drafted = copy desk
  draw(edit drafted, picture)
  drafted
}

fn sending(desk: Desk, picture: [Notice]) -> Desk {
  var sent = copy desk
  issue(edit sent, picture)
  sent
}

fn at_hour(desk: Desk, hour: Hour) -> Desk {
  var later = copy desk
  later.advance(hour)
  later
}

const yellow = wind(:agder, :yellow, 0, 10)
const orange = wind(:agder, :orange, 0, 10)
const red = wind(:agder, :red, 0, 10)

fn with_yellow() -> Desk { sending(Desk(0), [yellow]) }

test "a file that lacks the latest bulletins is older, and one that parts from them differs" {
  desk = sending(sending(with_yellow(), [orange]), [red])
  expect ask(desk, file_of(Desk(0)), 0) fails TakeoverRefusal.older(1, 3)
  expect ask(desk, file_of(with_yellow()), 0) fails TakeoverRefusal.older(2, 3)
  expect ask(desk, file_of(sending(with_yellow(), [red])), 0) fails TakeoverRefusal.differs(2)

  // The same messages at another hour are another bulletin.
  later = wind(:agder, :red, 5, 10)
  expect ask(
    sending(Desk(0), [later]),
    file_of(sending(Desk(1), [later])),
    0,
  ) fails TakeoverRefusal.differs(1)
}

test "the question counts the new bulletins and their messages" {
  file = file_of(sending(sending(with_yellow(), [orange, snow(:oslo, :red, 0, 4)]), [red]))
  for (desk, count, numbers) in [(Desk(0), 3, (1, 5)), (with_yellow(), 2, (2, 5))] {
    question = ask(desk, file, 0)
    expect question.bulletin_count == count and question.numbers == numbers
  }

  question = ask(with_yellow(), file_of(with_yellow()), 0)
  expect question.bulletin_count == 0 and question.numbers is none and question.rises.is_empty()
}

test "a rise counts unless it's past at either desk, or was taken back" {
  other = sending(with_yellow(), [yellow, wind(:agder, :red, 0, 4), snow(:oslo, :yellow, 3, 5)])
  expect ask(at_hour(with_yellow(), 3), file_of(other), 0).rises == [:agder, :oslo]
  expect ask(at_hour(with_yellow(), 4), file_of(other), 0).rises == [:oslo]
  expect ask(with_yellow(), file_of(at_hour(other, 4)), 0).rises == [:oslo]
  expect ask(with_yellow(), file_of(sending(other, [yellow])), 0).rises.is_empty()
}

test "the hours ahead are those of the later desk" {
  (early, late) = (at_hour(with_yellow(), 2), at_hour(with_yellow(), 5))
  expect ask(early, file_of(late), 2).hours_early == 3
    and ask(late, file_of(early), 2).hours_early == 3
  expect ask(early, file_of(early), 2).hours_early == 0
}

const agder = Place { hazard: :wind, district: :agder }

test "she has a choice just where her draft differs from both the issued one and the file's" {
  file = file_of(sending(with_yellow(), [orange]))
  for mine in [yellow, orange] {
    expect ask(drafting(with_yellow(), [mine]), file, 0).choices.is_empty()
  }

  reworded = wind(:agder, :orange, 0, 10, wording: "Gales.")
  drafts: List<List<Notice>> = [[red], [reworded], [], [yellow, red]]
  for mine in drafts {
    expect ask(drafting(with_yellow(), mine), file, 0).choices
      == [Clash { place: agder, mine: mine.map(it => it.terms), theirs: [orange.terms] }]
  }
}

test "what she drafted for hours that the file has left behind is shown, but isn't a choice" {
  desk = drafting(with_yellow(), [yellow, wind(:agder, :red, 1, 3)])
  question = ask(desk, file_of(at_hour(with_yellow(), 3)), 0)
  expect question.choices.is_empty()
  told = spell(:yellow, 0, 3)
  expect question.too_late
    == [Clash { place: agder, mine: [told, spell(:red, 1, 3)], theirs: [told] }]

  // Nothing is lost if those hours were past here too, or if the public was told the same.
  expect ask(at_hour(desk, 3), file_of(with_yellow()), 0).too_late.is_empty()
  expect ask(desk, file_of(at_hour(sending(desk, desk.drafted()), 3)), 0).too_late.is_empty()
}

test "keeping hers in one district splits both drafts' warnings, and decides nothing" {
  (here, there) = (wind(:rogaland, :red, 0, 10), wind(:rogaland, :orange, 0, 10))
  var desk = drafting(with_yellow(), [here, red, snow(:agder, :red, 0, 4)])
  desk.decide(desk.proposals(), :accept)
  file = file_of(drafting(with_yellow(), [there, orange, wind(:oslo, :red, 0, 4)]))

  // Oslo isn't a choice, so picking it does nothing.
  desk.take_over(file, ask(desk, file, 0), [agder, Place { hazard: :wind, district: :oslo }], 0)
  expect Set.of(desk.drafted()) == Set.of([there, red, wind(:oslo, :red, 0, 4)])
  expect desk.undecided().size == 3
}

test "nothing is taken over once the question is untrue, but an hour that alters none of it may pass" {
  file = file_of(sending(with_yellow(), [orange]))
  asked = ask(with_yellow(), file, 0)
  for changed in [
    sending(with_yellow(), [red]),
    sending(with_yellow(), [orange]),
    drafting(with_yellow(), [red]),
    at_hour(with_yellow(), 1),
  ] {
    var desk = copy changed
    expect desk.take_over(file, asked, [], 0) fails TakeoverRefusal.outdated
    expect desk == changed
  }

  var desk = at_hour(with_yellow(), 1)
  desk.take_over(file, asked, [], 1)
  expect desk.record.past() == [wind(:agder, :orange, 0, 1)]
}

// A plain model. An hour has what its district was last told, in a bulletin sent by that hour.
fn told_at(bulletins: [Bulletin], place: Place, hour: Int) -> Set<(Level, Text)> {
  var told = List<Terms>()
  for bulletin in bulletins {
    for message in bulletin.messages {
      is_heard = message.content.hazard == place.hazard and message.districts.has(place.district)
      if is_heard and bulletin.hour <= hour { told = copy message.content.revision.after }
    }
  }

  words_at(told, hour)
}

fn words_at(warnings: [Terms], hour: Int) -> Set<(Level, Text)> {
  Set.of(warnings.filter(it => it.from <= hour < it.to).map(it => (it.level, it.wording)))
}

fn highest(told: Set<(Level, Text)>) -> Int {
  var level = 0
  for said in told { level = max(level, Int(said.0)) }
  level
}

fn terms_in(picture: [Notice], place: Place) -> List<Terms> {
  picture
    .filter(it => it.hazard == place.hazard and it.district == place.district)
    .map(it => it.terms)
}

test "two desks that have drifted apart come together as a plain model says" (
  shared: List<Move>,
  here: List<Move>,
  there: List<Move>,
  keeps_wind: Bool,
) {
  var desk = example.desk(100)
  play(edit desk, shared)
  var other = copy desk
  play(edit other, there + [:send] + shared)
  play(edit desk, here.filter(move => move != :send))

  (before, file) = (copy desk, file_of(other))
  question = ask(desk, file, 100)
  kept = question.choices.map(it => it.place).filter(it => (it.hazard == :wind) == keeps_wind)
  desk.take_over(file, question, kept, 100)
  now = max(before.record.now, other.record.now)
  expect desk.record.now == now and desk.record.bulletins == other.record.bulletins

  var risen = Set<District>()
  for hazard in Hazard.all {
    // The moves draw in just these districts.
    for district in District.all[..3] {
      place = Place { hazard, district }
      (past, issued) =
        (terms_in(desk.record.past(), place), terms_in(desk.record.in_force(), place))
      for hour in 90..now + 40 {
        told = told_at(other.record.bulletins, place, hour)
        expect words_at(if hour < now { past } else { issued }, hour) == told
        if hour >= now and highest(told) > highest(told_at(before.record.bulletins, place, hour)) {
          risen.add(district)
        }
      }

      mine = Set.of(terms_in(at_hour(before, now).drafted(), place))
      theirs = Set.of(terms_in(at_hour(other, now).drafted(), place))
      is_her_own = mine != Set.of(terms_in(at_hour(before, now).record.in_force(), place))
      expect question.offers(place) == (is_her_own and mine != theirs)
      expect Set.of(terms_in(desk.drafted(), place)) == if kept.has(place) { mine } else { theirs }
    }
  }

  for district in District.all[..3] { expect question.rises.has(district) == risen.has(district) }

  // The desk carries on, and can be handed back.
  play(edit desk, [:send])
  expect ask(other, file_of(desk), 100).bulletin_count <= 1
}
