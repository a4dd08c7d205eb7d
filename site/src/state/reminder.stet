// The reminder that this desk was handed over, which the question before any sending gives.
//
// Handing over begins it, and taking over or starting over ends it. It also lapses once the desk
// has sent changes, though not a repeat. That's read from the bulletins, so it holds in every tab,
// and doesn't depend on a second write that could fail.
import json { Json }
import storage
import ../rules/desk { Desk }
import ../rules/record { Record }
import ../rules/terms { Hour }
import ../words/clock
import ./store

// The desk's hour when it was last handed over, and how many bulletins went with it. This is saved
// apart from the desk, so that handing over on full storage leaves the desk with no unsaved edit.
data Reminder { hour: Hour, bulletin_count: Int }
Reminder is Json

live slot = storage.slot<Reminder?>("handed-over", none, shows_notice: false)

internal fn begin(handed: Desk) {
  @slot.set(Reminder { hour: handed.record.now, bulletin_count: handed.record.bulletins.size })
}

internal fn end() { @slot.set(none) }

fn Reminder.has_lapsed(self, record: Record) -> Bool {
  last_changes = record.bulletins.find_last_where(
    bulletin => bulletin.messages.any(message => message.kind() != :repeat)
  )
  last_changes is some(at) and at >= @bulletin_count
}

// What she has to be told, for as long as the reminder lasts.
pub fn caution() -> Text? {
  noted = try @slot.value
  if noted.has_lapsed(store.desk.record) { return none }
  when = "{clock.day(noted.hour)} at {clock.time_of_day(noted.hour)}"
  "This desk was handed over on {when}, and the other desk may have changed the warnings since. Sending from both desks would repeat message numbers."
}

// Full storage may have room again.
task save_again {
  run while @slot.has_failed

  loop {
    await sleep(1s)
    @slot.set(copy @slot.value)
  }
}
