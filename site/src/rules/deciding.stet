// What a forecaster relies on when she decides, stated of the picture that would be sent.
import ./changes { are_the_differences }
import ./desk { Desk }
import ./notices { Notice, lane, notice_in }
import ./proposals { Proposal }
import ./sending { Slot, level }
import ./terms { Terms, level_at, same_level }
import ./weather { Level }

spec fn level_in(picture: [Notice], slot: Slot) -> Level {
  level_at(lane(picture, slot.place), slot.hour)
}

// What she has kept as issued, or hasn't decided, stays as issued, whatever else she accepts.
pub proof fn only_what_is_accepted_goes_out(desk: Desk, proposal: Proposal, notice: Notice) {
  require desk.proposals().has(proposal) and proposal.concerns(notice)
  require desk.choice_for(proposal) != :accept
  claim desk.settled().has(notice) == desk.record.in_force().has(notice)
}

pub proof fn accepting_all_gives_the_draft(desk: Desk, notice: Notice) {
  require every proposal in desk.proposals() { desk.choice_for(proposal) == :accept }
  claim desk.settled().has(notice) == desk.drafted().has(notice)
}

// Each hour gets the level that the review showed for it, in any mix of decisions.
pub proof fn levels_move_as_shown(desk: Desk, proposal: Proposal, slot: Slot) {
  require desk.proposals().has(proposal) and proposal.touches(slot.place, slot.hour)
  require proposal.revision(desk.record.in_force()) returns _
  claim level_in(desk.settled(), slot)
    == if desk.choice_for(proposal) == :accept {
      level_at(proposal.revision(desk.record.in_force()).after, slot.hour)
    } else {
      level(desk.record, slot)
    }

  revision = proposal.revision(desk.record.in_force())
  shown = if desk.choice_for(proposal) == :accept { revision.after } else { revision.before }
  settled = lane(desk.settled(), slot.place)
  prove every terms: Terms {
    if terms.covers(slot.hour) { settled.has(terms) == shown.has(terms) }
  } by {
    decides_alone(desk, proposal, slot, proposal.notice(terms))
  }

  same_level(settled, shown, slot.hour)
}

// An hour that the review shows no change for keeps its level.
pub proof fn other_levels_stay(desk: Desk, slot: Slot) {
  require every proposal in desk.proposals() { not proposal.touches(slot.place, slot.hour) }

  claim level_in(desk.settled(), slot) == level(desk.record, slot)

  same_level(lane(desk.settled(), slot.place), lane(desk.record.in_force(), slot.place), slot.hour)
}

// Minor proposals raise, lower and lift nothing, however many are accepted along with others.
pub proof fn minor_changes_move_no_level(desk: Desk, proposal: Proposal, slot: Slot) {
  require desk.proposals().has(proposal) and proposal.is_minor(desk.record.in_force())
  require proposal.touches(slot.place, slot.hour)
  claim level_in(desk.settled(), slot) == level(desk.record, slot)

  levels_move_as_shown(desk, proposal, slot)
}

// Once all is decided, a drafted rise either goes out in full, or she's told that she holds it
// back.
pub proof fn no_rise_is_dropped_quietly(desk: Desk, slot: Slot) {
  require desk.undecided().is_empty()
  require level_in(desk.drafted(), slot).is_above(level(desk.record, slot))
  require level_in(desk.drafted(), slot).is_above(level_in(desk.settled(), slot))
  claim desk.held_back().has(slot.place.district)

  highest = level_in(desk.drafted(), slot)
  drafted = lane(desk.drafted(), slot.place)
  terms = drafted.first_where(it => it.covers(slot.hour) and it.level == highest) else return
  notice = notice_in(slot.place, terms)
  prove not lane(desk.record.in_force(), slot.place).has(terms)
  prove desk.drafted().has(notice)
    and not desk.record.in_force().has(notice)
    and not desk.settled().has(notice)
  proposal = desk.proposals().first_where(it => it.concerns(notice)) else return
  prove proposal.begun.has(terms) and not desk.undecided().has(proposal)
  prove desk.choice_for(proposal) == :keep
}

// The proposal that touches an hour is the only one that has a say in it.
proof fn decides_alone(desk: Desk, proposal: Proposal, slot: Slot, notice: Notice) {
  require desk.proposals().has(proposal) and proposal.touches(slot.place, slot.hour)
  require notice == proposal.notice(notice.terms) and notice.terms.covers(slot.hour)
  claim desk.has_chosen(:accept, notice)
    == (proposal.concerns(notice) and desk.choice_for(proposal) == :accept)
}
