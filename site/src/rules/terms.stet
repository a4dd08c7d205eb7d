// What a warning says, and the level that several of them add up to.
import ./weather { Level }

// This keeps every hour within the years that a date can have.
pub const last_hour = 70_000_000

// Hours are counted from the start of 1970 in UTC, so summer time neither repeats nor skips one.
pub type Hour = Int where 0 <= it <= last_hour

// A warning runs from the start of the hour `from` to the start of the hour `to`.
pub data Terms { level: Level, from: Hour, to: Hour, wording: Text }
  where from < to and level != :clear

pub fn Terms.covers(self, hour: Int) -> Bool { @from <= hour < @to }

pub fn Terms.overlaps(self, other: Terms) -> Bool { @from < other.to and other.from < @to }

// The part that isn't past. An hour is past once it has ended, so this includes the hour `now`.
pub fn Terms.since(self, now: Hour) -> Terms? {
  claim (result is none) == (@to <= now)
  claim if result is some(rest) {
    rest.level == @level
      and rest.wording == @wording
      and every hour: Int { rest.covers(hour) == (@covers(hour) and hour >= now) }
  }

  if @to <= now { return none }
  Terms { ..self, from: max(@from, now) }
}

// The part that's past.
pub fn Terms.until(self, now: Hour) -> Terms? {
  claim (result is none) == (@from >= now)
  claim if result is some(past) {
    past.level == @level
      and past.wording == @wording
      and every hour: Int { past.covers(hour) == (@covers(hour) and hour < now) }
  }

  if @from >= now { return none }
  Terms { ..self, to: min(@to, now) }
}

// Warnings may overlap, as a red core does inside a wide yellow one. The highest is what counts.
pub fn level_at(lane: [Terms], hour: Int) -> Level {
  claim every terms in lane { not (terms.covers(hour) and terms.level.is_above(result)) }
  claim result == :clear or any terms in lane { terms.covers(hour) and terms.level == result }

  var highest = Level.clear
  for terms in lane {
    if terms.covers(hour) and terms.level.is_above(highest) { highest = terms.level }
  }

  highest
}

// An hour's level depends only on which warnings cover it.
pub proof fn same_level(a: [Terms], b: [Terms], hour: Int) {
  require every terms: Terms {
    if terms.covers(hour) { a.has(terms) == b.has(terms) }
  }

  claim level_at(a, hour) == level_at(b, hour)
}
