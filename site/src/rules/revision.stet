// What becomes of one lane, and how much that matters to the people who live there. The
// forecaster's review and the public's messages are both described by this, so they can't disagree.
import ./changes { are_the_differences, compare }
import ./notices { Notice }
import ./proposals { Proposal }
import ./shifts { Shift }
import ./terms { Terms, level_at, same_level }
import ./weather { Level }
import ./wording_boxes { pairs }

part revision_proofs

pub data Revision { before: List<Terms>, after: List<Terms> }

// These are in order of importance. A covered change moves a level only under a higher warning.
pub table Weight | label: Str {
  unchanged      | "Unchanged"
  minor          | "Minor"
  covered        | "Covered"
  easing         | "Easing"
  urgent         | "Urgent"
}

// These are in order of importance too, with the most important first.
pub table Headline | label: Str {
  raised           | "Raised"
  new              | "New"
  extended         | "Extended"
  moved            | "Moved"
  lowered          | "Lowered"
  shortened        | "Shortened"
  cancelled        | "Cancelled"
  revised          | "Revised"
  reworded         | "Reworded"
  restated         | "Same level"
  repeated         | "Repeat"
}

pub fn Revision.ended(self) -> List<Terms> {
  claim every terms: Terms {
    result.has(terms) == (@before.has(terms) and not @after.has(terms))
  }

  @before.filter(terms => not @after.has(terms))
}

pub fn Revision.begun(self) -> List<Terms> {
  claim every terms: Terms {
    result.has(terms) == (@after.has(terms) and not @before.has(terms))
  }

  @after.filter(terms => not @before.has(terms))
}

pub fn Revision.standing(self) -> List<Terms> {
  claim every terms: Terms {
    result.has(terms) == (@after.has(terms) and @before.has(terms))
  }

  @after.filter(terms => @before.has(terms))
}

pub fn Revision.changes_nothing(self) -> Bool {
  @only_ends() and @before.all(terms => @after.has(terms))
}

// A repeat gives a district just the warnings that it already has.
pub fn Revision.is_repeat(self) -> Bool {
  claim result
    == (@after.size > 0 and every terms: Terms { @before.has(terms) == @after.has(terms) })

  not @after.is_empty() and @changes_nothing()
}

pub fn Revision.shifts(self) -> List<Shift> { shifts.between(@before, @after) }

pub spec fn Revision.rises_at(self, hour: Int) -> Bool {
  level_at(@after, hour).is_above(level_at(@before, hour))
}

spec fn Revision.is_lifted_at(self, hour: Int) -> Bool {
  level_at(@before, hour) != :clear and level_at(@after, hour) == :clear
}

spec fn Revision.is_lowered_at(self, hour: Int) -> Bool {
  level_at(@after, hour) != :clear and level_at(@before, hour).is_above(level_at(@after, hour))
}

pub spec fn Revision.keeps_levels(self) -> Bool {
  every hour: Int { level_at(@before, hour) == level_at(@after, hour) }
}

// Whether every hour has warnings of just the levels that it had, counting those under a higher
// one.
pub spec fn Revision.keeps_lower_levels_too(self) -> Bool {
  every hour: Int {
    every level: Level {
      has_level(@before, level, hour) == has_level(@after, level, hour)
    }
  }
}

spec fn has_level(lane: [Terms], level: Level, hour: Int) -> Bool {
  any terms in lane { terms.level == level and terms.covers(hour) }
}

pub fn Revision.weight(self) -> Weight {
  claim never panics
  claim (result == :urgent) == any hour: Int { @rises_at(hour) }
  claim if result == :minor { @keeps_lower_levels_too() }

  // A plain withdrawal isn't minor, even under a higher warning that keeps the level up.
  claim (result is :minor | :covered)
    == (@keeps_levels() and any terms in @after { not @before.has(terms) })
  claim if result == :covered { not @keeps_lower_levels_too() }
  claim (result == :unchanged) == @is_repeat()

  if @is_repeat() { return :unchanged }
  found = @shifts()
  if found.any(shift => shift.is_rise()) { return :urgent }
  if not found.is_empty() or @only_ends() { return :easing }
  if is_matched(@before, @after) and is_matched(@after, @before) { :minor } else { :covered }
}

// Whether each hour of each warning has one of the same level among the others.
fn is_matched(warnings: [Terms], others: [Terms]) -> Bool {
  claim never panics
  claim result == every terms in warnings {
    every hour in terms.from..terms.to { has_level(others, terms.level, hour) }
  }

  for at, terms in warnings {
    invariant every done in warnings[..at] {
      every hour in done.from..done.to { has_level(others, done.level, hour) }
    }

    for hour in terms.from..terms.to {
      invariant every earlier in terms.from..hour { has_level(others, terms.level, earlier) }

      if not others.any(other => other.level == terms.level and other.covers(hour)) { return false }
    }
  }

  true
}

fn Revision.only_ends(self) -> Bool { @after.all(terms => @before.has(terms)) }

// The one word that sums it up, which is the label of its most important change.
pub fn Revision.headline(self) -> Headline {
  claim never panics
  claim @only_ends()
    or ((any change in @separate_changes() { change.label() == result })
      and every change in @separate_changes() { Int(result) <= Int(change.label()) })

  // However the changes are told apart, no rise is played down, and none is made up.
  claim if any hour: Int { @rises_at(hour) and level_at(@before, hour) != :clear } {
    result == :raised
  }

  claim (result is :raised | :new | :extended | :moved) == any hour: Int { @rises_at(hour) }
  claim if result is :revised | :reworded | :restated { @keeps_levels() }
  claim (result == :repeated) == @is_repeat()
  claim if @only_ends() and not @is_repeat() { result == :cancelled }

  if @only_ends() { return @label() }
  labels = @separate_changes().map(change => change.label())
  labels.min_by(label => Int(label)) else panic("a warning begins in no change")
}

// What each change would do by itself, if the review had only this lane's to find.
fn Revision.separate_changes(self) -> List<Revision> {
  claim never panics
  claim every terms in @begun() {
    any change in result { change.begun().has(terms) }
  }

  claim every change in result {
    change.before == @before and every hour: Int {
      level_at(change.after, hour) == level_at(@before, hour)
        or level_at(change.after, hour) == level_at(@after, hour)
    }
  }

  claim every hour: Int {
    level_at(@before, hour) == level_at(@after, hour)
      or any change in result { level_at(change.after, hour) == level_at(@after, hour) }
  }

  (ended, begun) = (in_one_lane(@ended()), in_one_lane(@begun()))
  proposals = compare(ended, begun).flat_map(change => change.proposals)
  proof differences_are_its_changes(self, proposals, ended, begun)
  changes =
    proposals.map(proposal => Revision { before: @before, after: proposal.applied_to(@before) })
  prove every at, change in changes {
    every hour: Int {
      level_at(change.after, hour)
        == level_at(if touches(proposals[at], hour) { @after } else { @before }, hour)
    }
  } by {
    settles_its_hours(self, proposals, proposals[at], change.after, hour)
  }

  prove every hour: Int {
    level_at(@before, hour) == level_at(@after, hour)
      or any change in changes { level_at(change.after, hour) == level_at(@after, hour) }
  } by {
    is_touched_or_kept(self, proposals, hour)
  }

  changes
}

// The review treats every lane alike, so it makes no difference which this is.
fn in_one_lane(lane: [Terms]) -> List<Notice> {
  claim is_in_one_lane(result, lane)

  lane.map(terms => Notice { hazard: :wind, district: :oslo, terms })
}

// The word for it, if it's a single change. Where several fit, it's the one that people most need
// to hear.
pub fn Revision.label(self) -> Headline {
  claim never panics
  claim if any hour: Int { @rises_at(hour) and level_at(@before, hour) != :clear } {
    result == :raised
  }

  claim (result is :raised | :new | :extended | :moved) == any hour: Int { @rises_at(hour) }

  // The other words are true as well.
  claim (result is :reworded | :restated) == (@weight() == :minor)
  claim if result == :restated {
    every pair in pairs(@ended(), @begun()) { pair.earlier.wording == pair.later.wording }
  }

  claim (result == :revised) == (@weight() == :covered)
  claim if result is :revised | :reworded | :restated | :repeated { @keeps_levels() }
  claim (result is :cancelled | :repeated) == every terms in @after { @before.has(terms) }
  claim (result == :repeated) == @is_repeat()
  claim if result == :new { @ended().is_empty() }
  claim if result == :extended {
    not any hour: Int { @is_lifted_at(hour) }
  }

  claim if result is :moved | :shortened {
    any hour: Int { @is_lifted_at(hour) }
  }

  claim if result == :lowered {
    any hour: Int { @is_lowered_at(hour) }
  }

  claim if result == :shortened {
    not any hour: Int { @is_lowered_at(hour) }
  }

  if @is_repeat() { return :repeated }
  found = @shifts()
  prove every shift in found {
    if shift.after == :clear { @is_lifted_at(shift.from) }
  }

  ended = @ended()
  if found.any(shift => is_escalation(shift, ended)) { return :raised }
  if found.any(shift => shift.is_rise()) {
    if ended.is_empty() { return :new }
    return if found.any(shift => shift.after == :clear) { :moved } else { :extended }
  }

  if @only_ends() { return :cancelled }
  if found.any(shift => shift.after != :clear) { return :lowered }
  if not found.is_empty() { return :shortened }
  if @weight() == :covered { return :revised }
  if @is_reworded() { :reworded } else { :restated }
}

// A warning that's added under another has nothing to be paired with, but may bring new words.
fn Revision.is_reworded(self) -> Bool {
  pairs(@ended(), @begun()).any(pair => pair.is_reworded())
    or @begun().any(terms => not @before.any(earlier => earlier.wording == terms.wording))
}

// A yellow morning that gives way to an orange afternoon raises no hour that had a warning. It's
// still an escalation, and mustn't pass for an extension.
fn is_escalation(shift: Shift, ended: [Terms]) -> Bool {
  if not shift.is_rise() { return false }
  if shift.before != :clear { return true }
  not ended.is_empty() and ended.all(terms => shift.after.is_above(terms.level))
}
