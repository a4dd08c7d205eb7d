// Whether a desk may take a file over, what its forecaster has to be asked first, and what becomes
// of her draft.
import ./compose { differs, is_lane }
import ./desk { Desk }
import ./draft { Draft }
import ./handover { Handover }
import ./messages { Bulletin }
import ./notices { Notice, lane }
import ./record { Record }
import ./revision { Revision }
import ./terms { Hour, Terms, level_at }
import ./warnings { Warning }
import ./weather { District, Hazard }

// Bulletins are named by their numbers, which count from 1.
pub type Objection = damaged | older(first: Int, last: Int) | differs(Int) | outdated | unsaved

// One district's wind or snow.
pub data Place { hazard: Hazard, district: District }

pub fn place_of(notice: Notice) -> Place {
  Place { hazard: notice.hazard, district: notice.district }
}

// Her own draft there, and what would take its place.
pub data Clash { key place: Place, mine: List<Terms>, theirs: List<Terms> }

// This holds just what she's shown, so it's still true for as long as it comes out the same.
pub data Question {
  bulletin_count: Int,
  numbers: (Int, Int)?,
  rises: List<District>,
  hours_early: Int,
  // She picks between her draft and the file's in each of these.
  choices: List<Clash>,
  // What she drafted for hours that are already past in the file, and what the public was told.
  too_late: List<Clash>,
}

pub fn ask(desk: Desk, file: Handover, real_hour: Hour) -> Question {
  spec hour = max(desk.record.now, file.record.now)
  claim succeeds == desk.record.bulletins.is_prefix_of(file.record.bulletins)
  claim if succeeds {
    result.bulletin_count == file.record.bulletins.size - desk.record.bulletins.size
      and result.hours_early == max(hour - real_hour, 0)
  }

  check_bulletins(desk.record.bulletins, file.record.bulletins)
  added = file.record.bulletins[desk.record.bulletins.size..]
  now = max(desk.record.now, file.record.now)
  (ours, theirs) = (desk.record.as_of(now), file.record.as_of(now))
  Question {
    bulletin_count: added.size,
    numbers: first_and_last(added),
    rises: rises(ours.in_force(), theirs.in_force()),
    hours_early: max(now - real_hour, 0),
    choices: clashes(desk.work.draft.notices(now), ours.in_force(), file.draft.notices(now)),
    too_late: clashes(
      desk.drafted().filter_map(notice => notice.until(now)),
      desk.record.in_force().filter_map(notice => notice.until(now)),
      theirs.past().filter_map(notice => notice.since(desk.record.now)),
    ),
  }
}

pub fn Question.offers(self, place: Place) -> Bool { @choices.any(choice => choice.place == place) }

fn check_bulletins(ours: [Bulletin], theirs: [Bulletin]) {
  claim succeeds == ours.is_prefix_of(theirs)

  for at, bulletin in ours {
    if at == theirs.size { fail Objection.older(at + 1, ours.size) }
    if bulletin != theirs[at] { fail Objection.differs(at + 1) }
  }
}

fn first_and_last(bulletins: [Bulletin]) -> (Int, Int)? {
  messages = bulletins.flat_map(bulletin => bulletin.messages)
  (try messages.first()?.number, try messages.last()?.number)
}

fn rises(before: [Notice], after: [Notice]) -> List<District> {
  claim every district: District {
    result.has(district) == any hazard: Hazard {
      any hour: Int {
        level_at(lane(after, hazard, district), hour)
          .is_above(level_at(lane(before, hazard, district), hour))
      }
    }
  }

  District.all.filter(district => Hazard.all.any(hazard => {
    revision_at(Place { hazard, district }, before, after).weight() == :urgent
  }))
}

// The places where her draft differs both from what was issued and from what would replace it.
fn clashes(mine: [Notice], issued: [Notice], theirs: [Notice]) -> List<Clash> {
  claim every place: Place {
    (any clash in result { clash.place == place })
      == (differs(issued, mine, place.hazard, place.district)
        and differs(theirs, mine, place.hazard, place.district))
  }

  claim every clash in result {
    is_lane(clash.mine, mine, clash.place.hazard, clash.place.district)
      and is_lane(clash.theirs, theirs, clash.place.hazard, clash.place.district)
  }

  Hazard.all.flat_map(hazard => District.all.filter_map(district => {
    clash_at(Place { hazard, district }, mine, issued, theirs)
  }))
}

fn clash_at(place: Place, mine: [Notice], issued: [Notice], theirs: [Notice]) -> Clash? {
  replacing = revision_at(place, mine, theirs)
  if replacing.changes_nothing() or revision_at(place, issued, mine).changes_nothing() {
    return none
  }

  Clash { place, mine: replacing.before, theirs: replacing.after }
}

fn revision_at(place: Place, before: [Notice], after: [Notice]) -> Revision {
  Revision {
    before: lane(before, place.hazard, place.district),
    after: lane(after, place.hazard, place.district),
  }
}

// Her draft in the places where she keeps it, and the file's everywhere else.
pub fn combine(mine: Draft, theirs: Draft, kept: [Place]) -> Draft {
  claim every now: Hour {
    every notice: Notice {
      result.notices(now).has(notice)
        == if kept.has(place_of(notice)) {
          mine.notices(now).has(notice)
        } else {
          theirs.notices(now).has(notice)
        }
    }
  }

  // Its ids are new even if nothing else is, which tells other tabs that their Undo stops here.
  claim result.next_id > mine.next_id

  var draft = Draft { items: [], next_id: mine.next_id + 1 }
  for warning in shares(theirs, kept, is_kept: false) + shares(mine, kept, is_kept: true) {
    _ = draft.add(warning)
  }

  draft
}

// Each warning, for just those of its districts that are kept, or just those that aren't.
fn shares(draft: Draft, kept: [Place], is_kept: Bool) -> List<Warning> {
  draft.items.filter_map(item => share(item.warning, kept, is_kept))
}

fn share(warning: Warning, kept: [Place], is_kept: Bool) -> Warning? {
  districts = warning.districts.filter(
    district => kept.has(Place { hazard: warning.hazard, district }) == is_kept
  )
  if districts.is_empty() { return none }
  Warning { ..warning, districts }
}
