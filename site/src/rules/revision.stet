// What becomes of one lane, and how much that matters to the people who live there. The
// forecaster's review and the public's messages are both described by this, so they can't disagree.
import ./shifts { Shift }
import ./terms { Terms, level_at }
import ./weather { Level }

pub data Revision { before: List<Terms>, after: List<Terms> }

// These are in order of importance. A covered change moves a level only under a higher warning.
pub table Weight | label: Str {
  unchanged      | "Unchanged"
  minor          | "Minor"
  covered        | "Covered"
  easing         | "Easing"
  urgent         | "Urgent"
}

pub fn Revision.ended(self) -> List<Terms> {
  claim every terms: Terms {
    result.has(terms) == (@before.has(terms) and not @after.has(terms))
  }

  @before.filter(terms => not @after.has(terms))
}

pub fn Revision.begun(self) -> List<Terms> {
  claim every terms: Terms {
    result.has(terms) == (@after.has(terms) and not @before.has(terms))
  }

  @after.filter(terms => not @before.has(terms))
}

pub fn Revision.standing(self) -> List<Terms> {
  claim every terms: Terms {
    result.has(terms) == (@after.has(terms) and @before.has(terms))
  }

  @after.filter(terms => @before.has(terms))
}

pub fn Revision.changes_nothing(self) -> Bool {
  @only_ends() and @before.all(terms => @after.has(terms))
}

// A repeat gives a district just the warnings that it already has.
pub fn Revision.is_repeat(self) -> Bool {
  claim result
    == (@after.size > 0 and every terms: Terms { @before.has(terms) == @after.has(terms) })

  not @after.is_empty() and @changes_nothing()
}

pub fn Revision.shifts(self) -> List<Shift> { shifts.between(@before, @after) }

pub spec fn Revision.rises_at(self, hour: Int) -> Bool {
  level_at(@after, hour).is_above(level_at(@before, hour))
}

pub spec fn Revision.keeps_levels(self) -> Bool {
  every hour: Int { level_at(@before, hour) == level_at(@after, hour) }
}

// Whether every hour has warnings of just the levels that it had, counting those under a higher
// one.
pub spec fn Revision.keeps_lower_levels_too(self) -> Bool {
  every hour: Int {
    every level: Level {
      has_level(@before, level, hour) == has_level(@after, level, hour)
    }
  }
}

spec fn has_level(lane: [Terms], level: Level, hour: Int) -> Bool {
  any terms in lane { terms.level == level and terms.covers(hour) }
}

pub fn Revision.weight(self) -> Weight {
  claim never panics
  claim (result == :urgent) == any hour: Int { @rises_at(hour) }
  claim if result == :minor { @keeps_lower_levels_too() }

  // A plain withdrawal isn't minor, even under a higher warning that keeps the level up.
  claim (result is :minor | :covered)
    == (@keeps_levels() and any terms in @after { not @before.has(terms) })
  claim if result == :covered { not @keeps_lower_levels_too() }
  claim (result == :unchanged) == @is_repeat()

  if @is_repeat() { return :unchanged }
  found = @shifts()
  if found.any(shift => shift.is_rise()) { return :urgent }
  if not found.is_empty() or @only_ends() { return :easing }
  if is_matched(@before, @after) and is_matched(@after, @before) { :minor } else { :covered }
}

// Whether each hour of each warning has one of the same level among the others.
fn is_matched(warnings: [Terms], others: [Terms]) -> Bool {
  claim never panics
  claim result == every terms in warnings {
    every hour in terms.from..terms.to { has_level(others, terms.level, hour) }
  }

  for terms in warnings {
    for hour in terms.from..terms.to {
      if not others.any(other => other.level == terms.level and other.covers(hour)) { return false }
    }
  }

  true
}

pub fn Revision.only_ends(self) -> Bool { @after.all(terms => @before.has(terms)) }
