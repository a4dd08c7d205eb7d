// Says a sent message again. A repeat is only ever news of what's in force, so it leaves out the
// hours that are past, and the districts that have heard something since.
import ./messages { Content, Message }
import ./notices { lane }
import ./record { Record }
import ./revision { Revision }
import ./terms { Hour, Terms }
import ./weather { District }

pub type Obstacle = past | replaced | outdated | unsaved

pub fn repeat_of(record: Record, picked: Message) -> Message {
  // Another tab may have started over since she picked it.
  if not record.bulletins.any(bulletin => bulletin.messages.has(picked)) { fail Obstacle.outdated }
  warnings = what_is_left(picked.content.revision, record.now)
  if warnings.is_empty() { fail Obstacle.past }
  districts = picked.districts.filter(district => stands_in(district, picked, warnings, record))
  if districts.is_empty() { fail Obstacle.replaced }
  Message {
    number: record.next_number(),
    districts,
    content: Content {
      hazard: picked.content.hazard,
      revision: Revision { before: warnings, after: warnings },
      replaces: [picked.number],
    },
  }
}

// A message's warnings from the hour under way, in the order that it listed them.
fn what_is_left(revision: Revision, now: Hour) -> List<Terms> {
  var left = List<Terms>()
  for terms in revision.begun() + revision.standing() {
    if terms.since(now) is some(rest) { left.push_unique(rest) }
  }

  left
}

fn stands_in(district: District, picked: Message, warnings: [Terms], record: Record) -> Bool {
  hazard = picked.content.hazard
  issued = lane(record.in_force(), hazard, district)
  record.sources(hazard, district) == [picked.number]
    and Revision { before: issued, after: warnings }.changes_nothing()
}
