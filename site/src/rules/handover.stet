// The file that takes a desk to the next shift. It comes from outside, so it's only believed if its
// bulletins bear it out.
import json { Json }
import ./desk { Desk }
import ./draft { Draft }
import ./messages { Bulletin, Message }
import ./record { Record }
import ./warnings { Warning }

data Contents { record: Record, draft: List<Warning> }
Contents is Json { is_saved = true }

// Only `read` makes one.
pub type Handover { pub readonly record: Record, pub readonly draft: Draft }
  claim @record.is_as_told() and is_numbered(@record.bulletins)

// Her decisions aren't handed over, since the next forecaster makes her own.
pub fn write(desk: Desk) -> Text {
  // A desk that only stands in for another would pass for one with no warnings.
  proved require desk.unread is none

  draft = desk.work.draft.items.map(item => item.warning)
  json.encode(Contents { record: desk.record, draft })
}

// Gives none if the file is damaged.
pub fn read(text: Str) -> Handover? {
  contents = try json.try_decode<Contents>(text)
  if not is_sound(contents.record) { return none }
  Handover { record: contents.record, draft: Draft(contents.draft) }
}

fn is_sound(record: Record) -> Bool {
  claim result == (record.is_as_told() and is_numbered(record.bulletins))

  var replayed = Record(0)
  for at, bulletin in record.bulletins {
    invariant replayed.is_as_told()
    invariant if record.is_as_told() {
      replayed.bulletins == record.bulletins[..at]
        and replayed.now == if at == 0 { 0 } else { record.bulletins[at - 1].hour }
    }

    replayed.advance(bulletin.hour)
    replayed.apply(bulletin.messages)
  }

  replayed.advance(record.now)
  replayed == record and is_numbered(record.bulletins)
}

// Whether each bulletin has messages, and they're numbered from 1 with no gap.
pub fn is_numbered(bulletins: [Bulletin]) -> Bool {
  claim result
    == ((every bulletin in bulletins { bulletin.messages.size > 0 })
      and every at, message in bulletins.flat_map(it => it.messages) { message.number == at + 1 })

  for at, message in bulletins.flat_map(bulletin => bulletin.messages) {
    if message.number != at + 1 { return false }
  }

  bulletins.all(bulletin => not bulletin.messages.is_empty())
}

// A bulletin that starts from the next number leaves no gap.
pub proof fn numbers_carry_on(before: Record, after: Record, messages: [Message]) {
  spec earlier = before.bulletins.flat_map(it => it.messages)

  require after.bulletins == before.bulletins + [Bulletin { hour: before.now, messages }]
  require not messages.is_empty()
  require every at, message in messages { message.number == earlier.size + at + 1 }

  claim if is_numbered(before.bulletins) { is_numbered(after.bulletins) }
}
