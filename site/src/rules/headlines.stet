// The word that heads a message or a card of the review. Both get it from here, so they can't
// disagree.
import ./revision { Revision }
import ./separating { separate_changes }
import ./shifts { Shift }
import ./terms { Terms, level_at }
import ./wording_boxes { pairs }

// These are in order of importance, with the most important first.
pub table Headline | label: Str {
  raised           | "Raised"
  new              | "New"
  extended         | "Extended"
  moved            | "Moved"
  lowered          | "Lowered"
  shortened        | "Shortened"
  cancelled        | "Cancelled"
  revised          | "Revised"
  reworded         | "Reworded"
  restated         | "Same level"
  repeated         | "Repeat"
}

// The one word that sums it up, which is the headline of its most important change.
pub fn headline_of(revision: Revision) -> Headline {
  claim never panics
  claim revision.only_ends()
    or ((any change in separate_changes(revision) { headline_of_single_change(change) == result })
      and every change in separate_changes(revision) {
        Int(result) <= Int(headline_of_single_change(change))
      })

  // However the changes are told apart, no rise is played down, and none is made up.
  claim if any hour: Int {
    revision.rises_at(hour) and level_at(revision.before, hour) != :clear
  } {
    result == :raised
  }

  claim (result is :raised | :new | :extended | :moved) == any hour: Int { revision.rises_at(hour) }
  claim if result is :revised | :reworded | :restated { revision.keeps_levels() }
  claim (result == :repeated) == revision.is_repeat()
  claim if revision.only_ends() and not revision.is_repeat() { result == :cancelled }

  if revision.only_ends() { return headline_of_single_change(revision) }
  headlines = separate_changes(revision).map(change => headline_of_single_change(change))
  headlines.min_by(headline => Int(headline)) else panic("a warning begins in no change")
}

spec fn is_lifted_at(revision: Revision, hour: Int) -> Bool {
  level_at(revision.before, hour) != :clear and level_at(revision.after, hour) == :clear
}

spec fn is_lowered_at(revision: Revision, hour: Int) -> Bool {
  level_at(revision.after, hour) != :clear
    and level_at(revision.before, hour).is_above(level_at(revision.after, hour))
}

// Where several words fit, this is the one that people most need to hear. It's private, since it's
// wrong for more than one change: a cancellation and a new warning a day later would read "Moved".
fn headline_of_single_change(change: Revision) -> Headline {
  claim never panics
  claim if any hour: Int {
    change.rises_at(hour) and level_at(change.before, hour) != :clear
  } {
    result == :raised
  }

  claim (result is :raised | :new | :extended | :moved) == any hour: Int { change.rises_at(hour) }

  // The other words are true as well.
  claim (result is :reworded | :restated) == (change.weight() == :minor)
  claim if result == :restated {
    every pair in pairs(change.ended(), change.begun()) {
      pair.earlier.wording == pair.later.wording
    }
  }

  claim (result == :revised) == (change.weight() == :covered)
  claim if result is :revised | :reworded | :restated | :repeated { change.keeps_levels() }
  claim (result is :cancelled | :repeated)
    == every terms in change.after { change.before.has(terms) }
  claim (result == :repeated) == change.is_repeat()
  claim if result == :new { change.ended().is_empty() }
  claim if result == :extended {
    not any hour: Int { is_lifted_at(change, hour) }
  }

  claim if result is :moved | :shortened {
    any hour: Int { is_lifted_at(change, hour) }
  }

  claim if result == :lowered {
    any hour: Int { is_lowered_at(change, hour) }
  }

  claim if result == :shortened {
    not any hour: Int { is_lowered_at(change, hour) }
  }

  if change.is_repeat() { return :repeated }
  found = change.shifts()
  prove every shift in found {
    if shift.after == :clear { is_lifted_at(change, shift.from) }
  }

  ended = change.ended()
  if found.any(shift => is_escalation(shift, ended)) { return :raised }
  if found.any(shift => shift.is_rise()) {
    if ended.is_empty() { return :new }
    return if found.any(shift => shift.after == :clear) { :moved } else { :extended }
  }

  if change.only_ends() { return :cancelled }
  if found.any(shift => shift.after != :clear) { return :lowered }
  if not found.is_empty() { return :shortened }
  if change.weight() == :covered { return :revised }
  if is_reworded(change) { :reworded } else { :restated }
}

// A warning that's added under another has nothing to be paired with, but may bring new words.
fn is_reworded(change: Revision) -> Bool {
  pairs(change.ended(), change.begun()).any(pair => pair.is_reworded())
    or change.begun()
      .any(terms => not change.before.any(earlier => earlier.wording == terms.wording))
}

// A yellow morning that gives way to an orange afternoon raises no hour that had a warning. It's
// still an escalation, and mustn't pass for an extension.
fn is_escalation(shift: Shift, ended: [Terms]) -> Bool {
  if not shift.is_rise() { return false }
  if shift.before != :clear { return true }
  not ended.is_empty() and ended.all(terms => shift.after.is_above(terms.level))
}
