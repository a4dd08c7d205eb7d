import ./draft { Draft }
import ./handover { send_all }
import ./samples { snow, spell, wind }
import ./warnings { gather }

fn file_of(desk: Desk) -> Handover {
  handover.read(handover.write(desk)) else panic("a desk's own file was refused")
}

fn drafting(desk: Desk, picture: [Notice]) -> Desk {
  var drafted = copy desk
  drafted.work.draft = Draft(gather(picture))
  drafted
}

fn sending(desk: Desk, picture: [Notice]) -> Desk {
  var sent = drafting(desk, picture)
  send_all(edit sent)
  sent
}

fn at_hour(desk: Desk, hour: Hour) -> Desk {
  var later = copy desk
  later.advance(hour)
  later
}

const yellow = wind(:agder, :yellow, 0, 10)
const orange = wind(:agder, :orange, 0, 10)
const red = wind(:agder, :red, 0, 10)

fn with_yellow() -> Desk { sending(Desk(0), [yellow]) }

test "a file that lacks the latest bulletins is older, and one that parts from them differs" {
  desk = sending(sending(with_yellow(), [orange]), [red])
  expect ask(desk, file_of(Desk(0)), 0) fails Objection.older(1, 3)
  expect ask(desk, file_of(with_yellow()), 0) fails Objection.older(2, 3)
  expect ask(desk, file_of(sending(with_yellow(), [red])), 0) fails Objection.differs(2)

  // The same messages at another hour are another bulletin.
  later = wind(:agder, :red, 5, 10)
  expect ask(
    sending(Desk(0), [later]),
    file_of(sending(Desk(1), [later])),
    0,
  ) fails Objection.differs(1)
}

test "the question counts the new bulletins and their messages" {
  file = file_of(sending(sending(with_yellow(), [orange, snow(:oslo, :red, 0, 4)]), [red]))
  for (desk, count, numbers) in [(Desk(0), 3, (1, 5)), (with_yellow(), 2, (2, 5))] {
    question = ask(desk, file, 0)
    expect question.bulletin_count == count and question.numbers == numbers
  }

  question = ask(with_yellow(), file_of(with_yellow()), 0)
  expect question.bulletin_count == 0 and question.numbers is none and question.rises.is_empty()
}

test "a rise counts unless it's past at either desk, or was taken back" {
  other = sending(with_yellow(), [yellow, wind(:agder, :red, 0, 4), snow(:oslo, :yellow, 3, 5)])
  expect ask(at_hour(with_yellow(), 3), file_of(other), 0).rises == [:agder, :oslo]
  expect ask(at_hour(with_yellow(), 4), file_of(other), 0).rises == [:oslo]
  expect ask(with_yellow(), file_of(at_hour(other, 4)), 0).rises == [:oslo]
  expect ask(with_yellow(), file_of(sending(other, [yellow])), 0).rises.is_empty()
}

test "the hours ahead are those of the later desk" {
  (early, late) = (at_hour(with_yellow(), 2), at_hour(with_yellow(), 5))
  expect ask(early, file_of(late), 2).hours_early == 3
    and ask(late, file_of(early), 2).hours_early == 3
  expect ask(early, file_of(early), 2).hours_early == 0
}

const agder = Place { hazard: :wind, district: :agder }

test "she has a choice just where her draft differs from both the issued one and the file's" {
  file = file_of(sending(with_yellow(), [orange]))
  for mine in [yellow, orange] {
    expect ask(drafting(with_yellow(), [mine]), file, 0).choices.is_empty()
  }

  reworded = wind(:agder, :orange, 0, 10, wording: "Gales.")
  drafts: List<List<Notice>> = [[red], [reworded], [], [yellow, red]]
  for mine in drafts {
    expect ask(drafting(with_yellow(), mine), file, 0).choices
      == [Clash { place: agder, mine: mine.map(it => it.terms), theirs: [orange.terms] }]
  }
}

test "what she drafted for hours that the file has left behind is shown, but isn't a choice" {
  desk = drafting(with_yellow(), [yellow, wind(:agder, :red, 1, 3)])
  question = ask(desk, file_of(at_hour(with_yellow(), 3)), 0)
  expect question.choices.is_empty()
  told = spell(:yellow, 0, 3)
  expect question.too_late
    == [Clash { place: agder, mine: [told, spell(:red, 1, 3)], theirs: [told] }]

  // Nothing is lost if those hours were past here too, or if the public was told the same.
  expect ask(at_hour(desk, 3), file_of(with_yellow()), 0).too_late.is_empty()
  expect ask(desk, file_of(at_hour(sending(desk, desk.drafted()), 3)), 0).too_late.is_empty()
}
