// What the public has been told. Only time and messages change it, and neither touches a past hour.
import json { Json }
import ./messages { Bulletin, Message }
import ./notices { Notice, lane, notice_in }
import ./places { Place }
import ./terms { Hour, level_at }
import ./weather { Level }

part record_proofs

// A notice, and the number of the message that gave it.
pub data Entry { notice: Notice, message: Int }

pub type Record {
  pub readonly now: Hour,
  pub readonly entries: List<Entry> = [],
  pub readonly bulletins: List<Bulletin> = [],
}
  // These hold for any method that's added later, too.
  claim every method { @keeps_past_of(old self) }
  claim every method { (old @bulletins).is_prefix_of(@bulletins) }
  claim every method {
    if (old self).is_as_told() { @is_as_told() }
  }

pub Record is Json

pub fn Record.new(now: Hour) -> Record {
  claim result.is_as_told()

  Record { now }
}

// Whether the issued warnings and the past are just what the bulletins give.
pub spec fn Record.is_as_told(self) -> Bool {
  @entries == entries_given(@bulletins)
    and are_in_order(@bulletins)
    and every bulletin in @bulletins { bulletin.hour <= @now }
}

pub spec fn are_in_order(bulletins: [Bulletin]) -> Bool {
  every j, later in bulletins {
    every i in 0..j { bulletins[i].hour <= later.hour }
  }
}

// What these bulletins leave, if each is applied in turn at the hour when it was sent.
pub spec fn entries_given(bulletins: [Bulletin]) -> [Entry] {
  last = bulletins.last() else return []
  entries_given(bulletins[..bulletins.size - 1])
      .filter_map(entry => entry.after(last.messages, last.hour))
    + arriving(last.messages, last.hour)
}

// Whether this hour had these words at this level, in this place. The notice's own hours don't
// count.
pub spec fn Record.says(self, told: Notice, hour: Int) -> Bool {
  any entry in @entries { says(entry.notice, told, hour) }
}

pub spec fn says(notice: Notice, told: Notice, hour: Int) -> Bool {
  notice.place() == told.place()
    and notice.terms.covers(hour)
    and notice.terms.level == told.terms.level
    and notice.terms.wording == told.terms.wording
}

pub spec fn Record.keeps_past_of(self, earlier: Record) -> Bool {
  @now >= earlier.now and every told: Notice {
    every hour in 0..earlier.now { @says(told, hour) == earlier.says(told, hour) }
  }
}

// The issued warnings, from the hour under way.
pub fn Record.in_force(self) -> List<Notice> {
  claim every notice in result { notice.terms.from >= @now }
  claim every told: Notice {
    every hour: Int {
      (hour >= @now and @says(told, hour)) == any notice in result { says(notice, told, hour) }
    }
  }

  @entries.filter_map(entry => entry.notice.since(@now))
}

// What was in force in each of the hours that have ended.
pub fn Record.past(self) -> List<Notice> {
  claim every notice in result { notice.terms.to <= @now }
  claim every told: Notice {
    every hour: Int {
      (hour < @now and @says(told, hour)) == any notice in result { says(notice, told, hour) }
    }
  }

  @entries.filter_map(entry => entry.notice.until(@now))
}

pub spec fn Record.past_level(self, place: Place, hour: Int) -> Level {
  level_at(lane(@past(), place), hour)
}

// A past hour's level stays as it is, through all that keeps the past.
pub proof fn past_levels_stay(earlier: Record, later: Record, place: Place, hour: Int) {
  require later.keeps_past_of(earlier) and hour < earlier.now
  claim later.past_level(place, hour) == earlier.past_level(place, hour)

  levels_match(later.past(), earlier.past(), place, hour)
}

// An hour passes into the past at the level that was in force for it.
pub proof fn hours_pass_as_issued(earlier: Record, later: Record, place: Place, hour: Int) {
  require later.entries == earlier.entries and earlier.now <= hour < later.now
  claim later.past_level(place, hour) == level_at(lane(earlier.in_force(), place), hour)

  levels_match(later.past(), earlier.in_force(), place, hour)
}

// Two records that share their first bulletins agree on each hour before the first of the others.
pub proof fn agree_until_they_part(shorter: Record, longer: Record, told: Notice, hour: Int) {
  require shorter.is_as_told() and longer.is_as_told()
  require shorter.bulletins.is_prefix_of(longer.bulletins)
  claim (any added in longer.bulletins[shorter.bulletins.size..] { added.hour <= hour })
    or longer.says(told, hour) == shorter.says(told, hour)

  if any added in longer.bulletins[shorter.bulletins.size..] { added.hour <= hour } { return }
  later_bulletins_spare(longer.bulletins, shorter.bulletins.size, told, hour)
}

// The numbers of the messages that are in force in a place.
pub fn Record.sources(self, place: Place) -> List<Int> {
  claim every number: Int {
    result.has(number)
      == any entry in @entries { entry.message == number and entry.is_in_force(place, @now) }
  }

  claim result.is_empty() == every notice in @in_force() { notice.place() != place }

  var numbers = List<Int>()
  for entry in @entries {
    if entry.is_in_force(place, @now) { numbers.push_unique(entry.message) }
  }

  numbers
}

pub fn Entry.is_in_force(self, place: Place, now: Hour) -> Bool {
  @notice.place() == place and @notice.terms.to > now
}

pub fn Record.next_number(self) -> Int {
  claim result == @bulletins.flat_map(bulletin => bulletin.messages).size + 1

  @bulletins.sum(bulletin => bulletin.messages.size) + 1
}

// A device's clock can be set back, but that doesn't reopen the past.
pub fn Record.advance(edit self, hour: Hour) {
  claim @now == max(old @now, hour)
  claim @entries == old @entries and @bulletins == old @bulletins

  @now = max(@now, hour)
}

pub fn Record.as_of(self, hour: Hour) -> Record {
  claim result.now == max(@now, hour)
    and result.entries == @entries
    and result.bulletins == @bulletins

  var later = copy self
  later.advance(hour)
  later
}

pub fn Entry.is_replaced_by(self, messages: [Message]) -> Bool {
  messages.any(message => {
    message.content.replaces.has(@message) and message.reaches(@notice.place())
  })
}

// This is the only way in which the issued warnings change. It keeps the past whatever the messages
// say.
pub fn Record.apply(edit self, messages: [Message]) {
  claim @keeps_past_of(old self) and @now == old @now
  claim @bulletins == old @bulletins + [Bulletin { hour: @now, messages }]
  claim every notice: Notice {
    @in_force().has(notice)
      == ((old self).spares(notice, messages) or brings(messages, notice, @now))
  }

  // What's in force is filed under the message that gave it, which is what later ones link to.
  claim every entry in @entries {
    entry.notice.terms.to <= @now
      or ((old @entries).has(entry) and not entry.is_replaced_by(messages))
      or entry.came_in(messages)
  }

  claim every entry in old @entries { entry.is_replaced_by(messages) or @entries.has(entry) }

  @entries = surviving(@entries, messages, @now) + arriving(messages, @now)
  @bulletins.push(Bulletin { hour: @now, messages })
}

pub spec fn Entry.came_in(self, messages: [Message]) -> Bool {
  any message in messages {
    message.number == @message and message.reaches(@notice.place())
  }
}

// Whether a notice is in force, and none of these messages replaces it.
pub spec fn Record.spares(self, notice: Notice, messages: [Message]) -> Bool {
  any entry in @entries {
    entry.notice.since(@now) == notice and not entry.is_replaced_by(messages)
  }
}

pub spec fn brings(messages: [Message], notice: Notice, now: Hour) -> Bool {
  any message in messages {
    any given: Notice { message.announces(given) and given.since(now) == notice }
  }
}

fn surviving(entries: [Entry], messages: [Message], now: Hour) -> List<Entry> {
  entries.filter_map(entry => entry.after(messages, now))
}

fn Entry.after(self, messages: [Message], now: Hour) -> Entry? {
  if not @is_replaced_by(messages) { return self }
  Entry { ..self, notice: try @notice.until(now) }
}

fn arriving(messages: [Message], now: Hour) -> List<Entry> {
  claim every entry in result {
    brings(messages, entry.notice, now) and entry.came_in(messages)
  }

  claim every notice: Notice {
    if brings(messages, notice, now) {
      any entry in result { entry.notice == notice }
    }
  }

  messages.flat_map(message => entries_of(message, now))
}

fn entries_of(message: Message, now: Hour) -> List<Entry> {
  message.notices()
    .filter_map(given => Entry { notice: try given.since(now), message: message.number })
}
