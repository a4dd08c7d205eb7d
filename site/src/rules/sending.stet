// The brief's four promises, stated of the record before and after a bulletin goes out.
import ./compose { compose, differs, is_lane, is_right_for, tells_all, tells_once }
import ./headlines { headline_of }
import ./messages { Bulletin, Message }
import ./notices { Notice, lane, notice_in }
import ./places { Place }
import ./record { Record, brings }
import ./terms { Terms, level_at, same_level }
import ./weather { District, Level }

part sending_proofs

// One hour of one place.
pub data Slot { place: Place, hour: Int }

// The level that a district is told to expect in an hour that isn't past.
pub spec fn level(record: Record, slot: Slot) -> Level {
  level_at(lane(record.in_force(), slot.place), slot.hour)
}

// Applying the messages gives exactly the settled picture.
pub spec fn shows_exactly(record: Record, settled: [Notice]) -> Bool {
  every notice: Notice { record.in_force().has(notice) == settled.has(notice) }
}

// No district loses a warning, or any part of one, without a message that lists it as ended.
pub spec fn tells_each_loss(messages: [Message], before: Record, after: Record) -> Bool {
  every notice in before.in_force() {
    after.in_force().has(notice) or any message in messages { withdraws(message, notice) }
  }
}

pub spec fn withdraws(message: Message, notice: Notice) -> Bool {
  message.reaches(notice.place()) and message.content.revision.ended().has(notice.terms)
}

// Each hour whose level goes up or down is spelled out to its district, with both of the levels.
pub spec fn tells_each_shift(messages: [Message], before: Record, after: Record) -> Bool {
  every slot: Slot {
    level(before, slot) == level(after, slot)
      or any message in messages { spells_out(message, slot, before, after) }
  }
}

pub spec fn spells_out(message: Message, slot: Slot, before: Record, after: Record) -> Bool {
  message.reaches(slot.place) and any shift in message.content.revision.shifts() {
    shift.covers(slot.hour)
      and shift.before == level(before, slot)
      and shift.after == level(after, slot)
  }
}

// An increase in severity is never hidden. Its message is urgent, and is headed "Raised" if the
// hour already had a warning, whatever else the message has to say.
pub spec fn hides_no_rise(messages: [Message], before: Record, after: Record) -> Bool {
  every slot: Slot {
    every message in messages {
      if level(after, slot).is_above(level(before, slot)) and message.reaches(slot.place) {
        message.content.revision.weight() == :urgent
          and (level(before, slot) == :clear or headline_of(message.content.revision) == :raised)
      }
    }
  }
}

// Nobody hears of a cancellation while a warning still stands, or of an update to nothing.
pub spec fn names_each_kind(messages: [Message], before: Record, after: Record) -> Bool {
  every message in messages {
    every district in message.districts { has_right_kind(message, district, before, after) }
  }
}

pub spec fn has_right_kind(
  message: Message,
  district: District,
  before: Record,
  after: Record,
) -> Bool {
  (message.kind() == :cancel) == not is_warned(after, message.content.place_in(district))
    and (message.kind() == :alert) == not is_warned(before, message.content.place_in(district))
}

pub spec fn is_warned(record: Record, place: Place) -> Bool {
  any notice in record.in_force() { notice.place() == place }
}

// The messages are kept as they were sent, and a district's next one will link to the one it got.
pub spec fn files_each(messages: [Message], before: Record, after: Record) -> Bool {
  after.bulletins == before.bulletins + [Bulletin { hour: before.now, messages }]
    and every message in messages {
      every district in message.districts {
        every number in after.sources(message.content.place_in(district)) {
          number == message.number
        }
      }
    }
}

pub spec fn keeps_promises(
  messages: [Message],
  before: Record,
  after: Record,
  settled: [Notice],
) -> Bool {
  shows_exactly(after, settled)
    and after.keeps_past_of(before)
    and tells_each_loss(messages, before, after)
    and tells_each_shift(messages, before, after)
    and hides_no_rise(messages, before, after)
    and names_each_kind(messages, before, after)
    and tells_once(messages)
    and files_each(messages, before, after)
}

// Issues the settled warnings, and returns the messages that did it.
pub fn send(edit record: Record, settled: [Notice]) -> List<Message> {
  proved require every notice in settled { notice.terms.from >= record.now }
  claim result == compose(old record, settled) and record.now == old record.now
  claim shows_exactly(record, settled)
  claim record.keeps_past_of(old record)
  claim tells_each_loss(result, old record, record)
  claim tells_each_shift(result, old record, record)
  claim hides_no_rise(result, old record, record)
  claim names_each_kind(result, old record, record)
  claim files_each(result, old record, record)

  messages = compose(record, settled)
  spec before = record
  record.apply(messages)
  prove every notice: Notice { record.in_force().has(notice) == settled.has(notice) } by {
    outcome_is_settled(messages, before, settled, notice)
  }

  // All that was in force in a place that gets a message is replaced, so only that message is left.
  prove every message in messages {
    every district in message.districts {
      every entry in record.entries {
        if entry.is_in_force(message.content.place_in(district), record.now) {
          entry.message == message.number
        }
      }
    }
  }

  proof losses_are_told(messages, before, record, settled)
  proof shifts_are_told(messages, before, record, settled)
  proof rises_are_plain(messages, before, record, settled)
  proof kinds_are_right(messages, before, record, settled)
  messages
}
