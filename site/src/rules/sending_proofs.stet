part of sending

// A place that gets a message is replaced whole, and one that gets none was already as settled.
proof fn outcome_is_settled(
  messages: [Message],
  record: Record,
  settled: [Notice],
  notice: Notice,
) {
  require tells_all(messages, record, settled)
  require every other in settled { other.terms.from >= record.now }
  claim (record.spares(notice, messages) or brings(messages, notice, record.now))
    == settled.has(notice)

  place = notice.place()
  prove every message in messages {
    every given: Notice {
      if message.announces(given) { settled.has(given) and given.since(record.now) == given }
    }
  }

  if messages.first_where(message => message.reaches(place)) is some(message) {
    prove is_right_for(message.content, place.district, record, settled)

    // The message brings the place's settled notices.
    prove message.announces(notice) == settled.has(notice)

    // And it replaces all that was in force there.
    prove every entry in record.entries {
      if entry.notice.since(record.now) == notice { entry.is_replaced_by(messages) }
    }
  } else {
    // With no message, the place had no news.
    prove not differs(record.in_force(), settled, place)
  }
}

// A message's own account of the levels is the record's.
proof fn levels_agree(
  message: Message,
  before: Record,
  after: Record,
  settled: [Notice],
  slot: Slot,
) {
  require shows_exactly(after, settled) and message.content.hazard == slot.place.hazard
  require is_right_for(message.content, slot.place.district, before, settled)
  claim level_at(message.content.revision.before, slot.hour) == level(before, slot)
  claim level_at(message.content.revision.after, slot.hour) == level(after, slot)

  revision = message.content.revision
  same_level(revision.before, lane(before.in_force(), slot.place), slot.hour)
  same_level(revision.after, lane(after.in_force(), slot.place), slot.hour)
}

proof fn losses_are_told(messages: [Message], before: Record, after: Record, settled: [Notice]) {
  require tells_all(messages, before, settled) and shows_exactly(after, settled)
  claim tells_each_loss(messages, before, after)

  prove every notice in before.in_force() {
    settled.has(notice) or any message in messages { withdraws(message, notice) }
  } by {
    place = notice.place()
    if messages.first_where(message => message.reaches(place)) is some(message) {
      prove is_right_for(message.content, place.district, before, settled)
      prove settled.has(notice) or withdraws(message, notice)
    } else {
      // With no message, the place had no news, and so lost nothing.
      prove not differs(before.in_force(), settled, place)
    }
  }
}

proof fn shifts_are_told(messages: [Message], before: Record, after: Record, settled: [Notice]) {
  require tells_all(messages, before, settled) and shows_exactly(after, settled)
  claim tells_each_shift(messages, before, after)

  prove every slot: Slot {
    level(before, slot) == level(after, slot)
      or any message in messages { spells_out(message, slot, before, after) }
  } by {
    place = slot.place
    if messages.first_where(message => message.reaches(place)) is some(message) {
      levels_agree(message, before, after, settled, slot)
      prove level(before, slot) == level(after, slot) or spells_out(message, slot, before, after)
    } else {
      // A place that gets no message has the same warnings as before, and so the same levels.
      same_level(lane(before.in_force(), place), lane(after.in_force(), place), slot.hour)
    }
  }
}

proof fn rises_are_plain(messages: [Message], before: Record, after: Record, settled: [Notice]) {
  require tells_all(messages, before, settled) and shows_exactly(after, settled)
  claim hides_no_rise(messages, before, after)

  prove every slot: Slot {
    every message in messages {
      if message.reaches(slot.place) {
        level_at(message.content.revision.before, slot.hour) == level(before, slot)
          and level_at(message.content.revision.after, slot.hour) == level(after, slot)
          and message.content.revision.rises_at(slot.hour)
            == level(after, slot).is_above(level(before, slot))
      }
    }
  } by {
    levels_agree(message, before, after, settled, slot)
  }
}

proof fn kinds_are_right(messages: [Message], before: Record, after: Record, settled: [Notice]) {
  require tells_all(messages, before, settled) and shows_exactly(after, settled)
  claim names_each_kind(messages, before, after)

  prove every message in messages {
    every district in message.districts { has_right_kind(message, district, before, after) }
  } by {
    kind_is_right(message, district, before, after, settled)
  }
}

proof fn kind_is_right(
  message: Message,
  district: District,
  before: Record,
  after: Record,
  settled: [Notice],
) {
  require is_right_for(message.content, district, before, settled) and shows_exactly(after, settled)
  claim has_right_kind(message, district, before, after)

  (place, revision) = (message.content.place_in(district), message.content.revision)
  if revision.after.first() is some(terms) { prove after.in_force().has(notice_in(place, terms)) }

  prove revision.after.is_empty() == not is_warned(after, place)
}
