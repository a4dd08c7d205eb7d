part of separating

spec fn touches(proposal: Proposal, hour: Int) -> Bool {
  any terms in proposal.ended + proposal.begun { terms.covers(hour) }
}

// Whether these hold just what the lane ends and begins, and no two of them touch the same hour.
spec fn falls_into(whole: Revision, proposals: [Proposal]) -> Bool {
  (every proposal in proposals {
    (every terms in proposal.ended { whole.before.has(terms) and not whole.after.has(terms) })
      and every terms in proposal.begun { whole.after.has(terms) and not whole.before.has(terms) }
  })
    and (every terms: Terms {
      whole.before.has(terms) == whole.after.has(terms)
        or any proposal in proposals { proposal.ended.has(terms) or proposal.begun.has(terms) }
    })
    and every a in proposals {
      every b in proposals {
        a == b or every hour: Int { not (touches(a, hour) and touches(b, hour)) }
      }
    }
}

spec fn is_in_one_place(notices: [Notice], lane: [Terms]) -> Bool {
  every notice: Notice {
    notices.has(notice) == (notice.place() == anywhere and lane.has(notice.terms))
  }
}

proof fn differences_are_its_changes(
  whole: Revision,
  proposals: [Proposal],
  ended: [Notice],
  begun: [Notice],
) {
  require are_the_differences(proposals, ended, begun)
  require is_in_one_place(ended, whole.ended()) and is_in_one_place(begun, whole.begun())
  claim falls_into(whole, proposals)

  prove every terms: Terms {
    whole.before.has(terms) == whole.after.has(terms)
      or any proposal in proposals { proposal.ended.has(terms) or proposal.begun.has(terms) }
  } by {
    notice = notice_in(anywhere, terms)
    prove (ended.has(notice) == begun.has(notice))
      == (whole.before.has(terms) == whole.after.has(terms))
  }

  prove every proposal in proposals {
    every hour: Int {
      if touches(proposal, hour) { proposal.place() == anywhere }
    }
  }
}

// A change alone gives the hours that it touches their new levels, and leaves the others as they
// were.
proof fn settles_its_hours(
  whole: Revision,
  proposals: [Proposal],
  proposal: Proposal,
  alone: [Terms],
  hour: Int,
) {
  require falls_into(whole, proposals) and proposals.has(proposal)
  require every terms: Terms {
    alone.has(terms)
      == (proposal.begun.has(terms) or (whole.before.has(terms) and not proposal.ended.has(terms)))
  }

  spec settled = if touches(proposal, hour) { whole.after } else { whole.before }
  claim level_at(alone, hour) == level_at(settled, hour)

  same_level(alone, settled, hour)
}

// An hour that no change touches keeps its level.
proof fn is_touched_or_kept(whole: Revision, proposals: [Proposal], hour: Int) {
  require falls_into(whole, proposals)

  spec is_touched = any proposal in proposals { touches(proposal, hour) }
  claim is_touched or level_at(whole.before, hour) == level_at(whole.after, hour)
}
