// Says a sent message again. A repeat is only ever news of what's in force, so it leaves out the
// hours that are past, and the districts that have heard something since.
import ./compose { is_lane }
import ./messages { Content, Message }
import ./notices { Notice, lane, notice_in }
import ./record { Record, brings }
import ./revision { Revision }
import ./sending { Slot, keeps_promises, level }
import ./terms { Hour, Terms, same_level }
import ./weather { District }

pub type RepeatRefusal = unread | past | replaced | outdated

// Whether this is one of the message's warnings, less the hours that are past.
spec fn is_left_of(rest: Terms, revision: Revision, now: Hour) -> Bool {
  any terms in revision.after { terms.since(now) == rest }
}

// Whether it's the one message in force in the district, and what's left of it is all that stands.
pub spec fn is_current(picked: Message, district: District, record: Record) -> Bool {
  place = picked.content.place_in(district)
  picked.districts.has(district)
    and record.sources(place) == [picked.number]
    and every terms: Terms {
      record.in_force().has(notice_in(place, terms))
        == is_left_of(terms, picked.content.revision, record.now)
    }
}

// Whether each of its districts is told of all its warnings, with none added, withdrawn or changed,
// and of just the messages that are in force there.
pub spec fn says_what_stands(message: Message, record: Record) -> Bool {
  content = message.content
  message.kind() == :repeat and every district in message.districts {
    is_lane(content.revision.after, record.in_force(), content.place_in(district))
      and content.replaces == record.sources(content.place_in(district))
  }
}

pub fn repeat_of(record: Record, picked: Message) -> Message {
  claim succeeds
    == ((any bulletin in record.bulletins { bulletin.messages.has(picked) })
      and any district: District { is_current(picked, district, record) })
  claim if succeeds {
    result.number == record.next_number()
      and result.content.hazard == picked.content.hazard
      and result.content.replaces == [picked.number]
      and every district: District {
        result.districts.has(district) == is_current(picked, district, record)
      }
  }

  claim if succeeds { says_what_stands(result, record) }

  // Another tab may have started over since she picked it.
  if not record.bulletins.any(bulletin => bulletin.messages.has(picked)) {
    fail RepeatRefusal.outdated
  }

  warnings = what_is_left(picked.content.revision, record.now)
  if warnings.is_empty() { fail RepeatRefusal.past }
  districts = picked.districts.filter(district => stands_in(district, picked, warnings, record))
  if districts.is_empty() { fail RepeatRefusal.replaced }
  Message {
    number: record.next_number(),
    districts,
    content: Content {
      hazard: picked.content.hazard,
      revision: Revision { before: warnings, after: warnings },
      replaces: [picked.number],
    },
  }
}

// A message's warnings from the hour under way, in the order that it listed them.
fn what_is_left(revision: Revision, now: Hour) -> List<Terms> {
  claim every rest: Terms { result.has(rest) == is_left_of(rest, revision, now) }

  var left = List<Terms>()
  listed = revision.begun() + revision.standing()
  for at, terms in listed {
    invariant every rest: Terms {
      left.has(rest) == any done in listed[..at] { done.since(now) == rest }
    }

    if terms.since(now) is some(rest) { left.push_unique(rest) }
  }

  left
}

fn stands_in(district: District, picked: Message, warnings: [Terms], record: Record) -> Bool {
  claim result
    == (record.sources(picked.content.place_in(district)) == [picked.number]
      and is_lane(warnings, record.in_force(), picked.content.place_in(district)))

  place = picked.content.place_in(district)
  issued = lane(record.in_force(), place)
  record.sources(place) == [picked.number]
    and Revision { before: issued, after: warnings }.changes_nothing()
}

// A repeat keeps the brief's promises, with the issued warnings as the settled picture.
pub fn send(edit record: Record, message: Message) {
  proved require says_what_stands(message, record)
  claim keeps_promises([message], old record, record, (old record).in_force())
  claim record.now == old record.now

  spec before = record
  record.apply([message])
  prove every notice: Notice {
    record.in_force().has(notice) == before.in_force().has(notice)
  } by {
    outcome_is_as_issued(message, before, notice)
  }

  // All that was in force in its districts is replaced, so the next update there links to it alone.
  prove every district in message.districts {
    every entry in before.entries {
      if entry.is_in_force(message.content.place_in(district), before.now) {
        entry.is_replaced_by([message])
      }
    }
  }

  prove every district in message.districts {
    every entry in record.entries {
      if entry.is_in_force(message.content.place_in(district), record.now) {
        entry.message == message.number
      }
    }
  }

  prove every district in message.districts {
    every number in record.sources(message.content.place_in(district)) { number == message.number }
  }

  prove every slot: Slot { level(before, slot) == level(record, slot) }
}

// A place that hears the repeat gets back the lane that it had, and the others are left alone.
proof fn outcome_is_as_issued(message: Message, record: Record, notice: Notice) {
  require says_what_stands(message, record)
  claim (record.spares(notice, [message]) or brings([message], notice, record.now))
    == record.in_force().has(notice)

  prove every given: Notice {
    if message.announces(given) {
      record.in_force().has(given) and given.since(record.now) == given
    }
  }

  if message.reaches(notice.place()) {
    prove message.announces(notice) == record.in_force().has(notice)
    prove every entry in record.entries {
      if entry.notice.since(record.now) == notice { entry.is_replaced_by([message]) }
    }
  }
}
