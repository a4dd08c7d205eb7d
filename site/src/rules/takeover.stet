// Whether a desk may take a file over, what its forecaster has to be asked first, and what becomes
// of her draft.
import ./compose { differs, is_lane }
import ./desk { Desk }
import ./draft { Draft, tidied }
import ./handover { Handover }
import ./messages { Bulletin }
import ./notices { Notice, lane }
import ./places { Place }
import ./record { Record }
import ./revision { Revision }
import ./terms { Hour, Terms, level_at }
import ./warnings { Warning }
import ./weather { District, Hazard }

// Bulletins are named by their numbers, which count from 1.
pub type TakeoverRefusal = older(first: Int, last: Int) | differs(Int) | outdated

// Her own draft there, and what would take its place.
pub data Clash { key place: Place, mine: List<Terms>, theirs: List<Terms> }

// This holds just what she's shown, so it's still true for as long as it comes out the same.
pub data Question {
  bulletin_count: Int,
  numbers: (Int, Int)?,
  rises: List<District>,
  hours_early: Int,
  // She picks between her draft and the file's in each of these.
  choices: List<Clash>,
  // What she drafted for hours that are already past in the file, and what the public was told.
  too_late: List<Clash>,
}

pub fn ask(desk: Desk, file: Handover, real_hour: Hour) -> Question {
  spec hour = max(desk.record.now, file.record.now)
  claim succeeds == desk.record.bulletins.is_prefix_of(file.record.bulletins)
  claim if succeeds {
    result.bulletin_count == file.record.bulletins.size - desk.record.bulletins.size
      and result.hours_early == max(hour - real_hour, 0)
  }

  claim if succeeds {
    every district: District {
      result.rises.has(district) == goes_up_in(
        district,
        desk.record.as_of(hour).in_force(),
        file.record.as_of(hour).in_force(),
      )
    }
  }

  claim if succeeds {
    are_the_clashes(
      result.choices,
      desk.work.draft.notices(hour),
      desk.record.as_of(hour).in_force(),
      file.draft.notices(hour),
    )
  }

  check_bulletins(desk.record.bulletins, file.record.bulletins)
  added = file.record.bulletins[desk.record.bulletins.size..]
  now = max(desk.record.now, file.record.now)
  (ours, theirs) = (desk.record.as_of(now), file.record.as_of(now))
  Question {
    bulletin_count: added.size,
    numbers: first_and_last(added),
    rises: rises(ours.in_force(), theirs.in_force()),
    hours_early: max(now - real_hour, 0),
    choices: clashes(desk.work.draft.notices(now), ours.in_force(), file.draft.notices(now)),
    too_late: clashes(
      desk.drafted().filter_map(notice => notice.until(now)),
      desk.record.in_force().filter_map(notice => notice.until(now)),
      theirs.past().filter_map(notice => notice.since(desk.record.now)),
    ),
  }
}

pub fn Question.offers(self, place: Place) -> Bool { @choices.any(choice => choice.place == place) }

fn check_bulletins(ours: [Bulletin], theirs: [Bulletin]) {
  claim succeeds == ours.is_prefix_of(theirs)

  for at, bulletin in ours {
    if at == theirs.size { fail TakeoverRefusal.older(at + 1, ours.size) }
    if bulletin != theirs[at] { fail TakeoverRefusal.differs(at + 1) }
  }
}

fn first_and_last(bulletins: [Bulletin]) -> (Int, Int)? {
  messages = bulletins.flat_map(bulletin => bulletin.messages)
  (try messages.first()?.number, try messages.last()?.number)
}

fn rises(before: [Notice], after: [Notice]) -> List<District> {
  claim every district: District { result.has(district) == goes_up_in(district, before, after) }

  District.all.filter(district => {
    Hazard.all.any(hazard => is_rise(before, after, Place { hazard, district }))
  })
}

spec fn goes_up_in(district: District, before: [Notice], after: [Notice]) -> Bool {
  any hazard: Hazard { goes_up(before, after, Place { hazard, district }) }
}

spec fn goes_up(before: [Notice], after: [Notice], place: Place) -> Bool {
  any hour: Int {
    level_at(lane(after, place), hour).is_above(level_at(lane(before, place), hour))
  }
}

fn is_rise(before: [Notice], after: [Notice], place: Place) -> Bool {
  claim result == goes_up(before, after, place)

  revision_at(place, before, after).weight() == :urgent
}

// Whether her draft differs here both from what was issued and from what would replace it.
spec fn is_contested(place: Place, mine: [Notice], issued: [Notice], theirs: [Notice]) -> Bool {
  differs(issued, mine, place) and differs(theirs, mine, place)
}

spec fn Clash.shows(self, mine: [Notice], theirs: [Notice]) -> Bool {
  is_lane(@mine, mine, @place) and is_lane(@theirs, theirs, @place)
}

// Whether these are for just the contested places, and show all of both sides there.
pub spec fn are_the_clashes(
  found: [Clash],
  mine: [Notice],
  issued: [Notice],
  theirs: [Notice],
) -> Bool {
  (every clash in found {
    is_contested(clash.place, mine, issued, theirs) and clash.shows(mine, theirs)
  })
    and every place: Place {
      if is_contested(place, mine, issued, theirs) {
        any clash in found { clash.place == place }
      }
    }
}

// All that she has added to the issued warnings, or taken from them, is in the file or put to her.
pub proof fn work_is_offered(
  question: Question,
  mine: [Notice],
  issued: [Notice],
  theirs: [Notice],
  notice: Notice,
) {
  require are_the_clashes(question.choices, mine, issued, theirs)
  claim mine.has(notice) == issued.has(notice)
    or mine.has(notice) == theirs.has(notice)
    or question.offers(notice.place())
}

fn clashes(mine: [Notice], issued: [Notice], theirs: [Notice]) -> List<Clash> {
  claim are_the_clashes(result, mine, issued, theirs)

  Hazard.all.flat_map(hazard => District.all.filter_map(district => {
    clash_at(Place { hazard, district }, mine, issued, theirs)
  }))
}

fn clash_at(place: Place, mine: [Notice], issued: [Notice], theirs: [Notice]) -> Clash? {
  claim (result is not none) == is_contested(place, mine, issued, theirs)
  claim if result is some(clash) { clash.place == place and clash.shows(mine, theirs) }

  replacing = revision_at(place, mine, theirs)
  if replacing.changes_nothing() or revision_at(place, issued, mine).changes_nothing() {
    return none
  }

  Clash { place, mine: replacing.before, theirs: replacing.after }
}

fn revision_at(place: Place, before: [Notice], after: [Notice]) -> Revision {
  Revision { before: lane(before, place), after: lane(after, place) }
}

// Her draft in the places where she keeps it, and the file's everywhere else.
pub fn combine(mine: Draft, theirs: Draft, kept: [Place]) -> Draft {
  claim every now: Hour {
    every notice: Notice {
      result.notices(now).has(notice)
        == if kept.has(notice.place()) {
          mine.notices(now).has(notice)
        } else {
          theirs.notices(now).has(notice)
        }
    }
  }

  // Its ids are new even if nothing else is, which tells other tabs that their Undo stops here.
  claim result.next_id > mine.next_id

  warnings = shares(theirs, kept, is_kept: false) + shares(mine, kept, is_kept: true)
  var draft = Draft { items: [], next_id: mine.next_id + 1 }
  for at, warning in warnings {
    invariant draft.items.map(item => item.warning) == warnings[..at]

    _ = draft.add(warning)
  }

  prove every now: Hour {
    every notice: Notice {
      draft.notices(now).has(notice) == any warning in warnings { drafts(warning, notice, now) }
    }
  }

  draft
}

spec fn drafts(warning: Warning, notice: Notice, now: Hour) -> Bool {
  warning.hazard == notice.hazard
    and warning.districts.has(notice.district)
    and tidied(warning).terms.since(now) == notice.terms
}

// Each warning, for just those of its districts that are kept, or just those that aren't.
fn shares(draft: Draft, kept: [Place], is_kept: Bool) -> List<Warning> {
  claim every now: Hour {
    every notice: Notice {
      (any warning in result { drafts(warning, notice, now) })
        == (kept.has(notice.place()) == is_kept and draft.notices(now).has(notice))
    }
  }

  draft.items.filter_map(item => share(item.warning, kept, is_kept))
}

fn share(warning: Warning, kept: [Place], is_kept: Bool) -> Warning? {
  claim every now: Hour {
    every notice: Notice {
      (result is some(shared) and drafts(shared, notice, now))
        == (kept.has(notice.place()) == is_kept and drafts(warning, notice, now))
    }
  }

  districts = warning.districts.filter(
    district => kept.has(Place { hazard: warning.hazard, district }) == is_kept
  )
  if districts.is_empty() { return none }
  Warning { ..warning, districts }
}
