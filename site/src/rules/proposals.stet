// A proposal is one district's share of a change, and is the smallest thing that can be accepted.
import ./notices { Notice, lane, notice_in }
import ./places { Place }
import ./revision { Revision }
import ./terms { Hour, Terms, level_at }
import ./weather { District, Hazard }

pub data Proposal { hazard: Hazard, district: District, ended: List<Terms>, begun: List<Terms> }

pub fn Proposal.place(self) -> Place {
  claim result.hazard == @hazard and result.district == @district

  Place { hazard: @hazard, district: @district }
}

pub fn Proposal.concerns(self, notice: Notice) -> Bool {
  claim result == any terms in @ended + @begun { notice == @notice(terms) }

  notice.place() == @place() and (@ended.has(notice.terms) or @begun.has(notice.terms))
}

pub spec fn Proposal.notice(self, terms: Terms) -> Notice { notice_in(@place(), terms) }

// Whether it ends only what the draft leaves out, and begins only what the draft adds.
pub spec fn Proposal.is_true_of(self, issued: [Notice], drafted: [Notice]) -> Bool {
  (every terms in @ended {
    issued.has(@notice(terms)) and not drafted.has(@notice(terms))
  })
    and every terms in @begun {
      drafted.has(@notice(terms)) and not issued.has(@notice(terms))
    }
}

pub spec fn Proposal.is_apart_from(self, other: Proposal) -> Bool {
  @place() != other.place() or every a in @ended + @begun {
    every b in other.ended + other.begun { a.to <= b.from or b.to <= a.from }
  }
}

pub fn Proposal.touches(self, place: Place, hour: Int) -> Bool {
  @place() == place
    and (@ended.any(terms => terms.covers(hour)) or @begun.any(terms => terms.covers(hour)))
}

pub fn Proposal.since(self, now: Hour) -> Proposal {
  claim result.place() == @place()
  claim every rest: Terms {
    result.ended.has(rest) == any terms in @ended { terms.since(now) == rest }
  }

  claim every rest: Terms {
    result.begun.has(rest) == any terms in @begun { terms.since(now) == rest }
  }

  ended = @ended.filter_map(terms => terms.since(now))
  Proposal { ..self, ended, begun: @begun.filter_map(terms => terms.since(now)) }
}

// Whether they'd do the same thing, in whatever order they list it.
pub fn Proposal.is_same_as(self, other: Proposal) -> Bool {
  claim result
    == (@place() == other.place() and every terms: Terms {
      @ended.has(terms) == other.ended.has(terms) and @begun.has(terms) == other.begun.has(terms)
    })

  @place() == other.place()
    and has_same_items(@ended, other.ended)
    and has_same_items(@begun, other.begun)
}

fn has_same_items(a: [Terms], b: [Terms]) -> Bool {
  a.all(terms => b.has(terms)) and b.all(terms => a.has(terms))
}

// What accepting it would do to its lane, where other warnings may stand as well.
pub fn Proposal.revision(self, issued: [Notice]) -> Revision {
  claim result.before == lane(issued, @place())
  claim every terms: Terms {
    result.after.has(terms)
      == (@begun.has(terms) or (result.before.has(terms) and not @ended.has(terms)))
  }

  before = lane(issued, @place())
  Revision { before, after: @applied_to(before) }
}

pub fn Proposal.applied_to(self, before: [Terms]) -> List<Terms> {
  before.filter(terms => not @ended.has(terms)) + @begun
}

pub fn Proposal.is_rise(self, issued: [Notice]) -> Bool {
  claim result == not @raises_nothing(issued)

  @revision(issued).weight() == :urgent
}

// A minor proposal may be accepted along with others, unread. So it must never raise, lower or lift
// a level, even under a higher warning.
pub fn Proposal.is_minor(self, issued: [Notice]) -> Bool {
  claim if result { @raises_nothing(issued) }
  claim result
    == (@revision(issued).keeps_levels()
      and @revision(issued).keeps_lower_levels_too()
      and not @revision(issued).begun().is_empty())

  @revision(issued).weight() == :minor
}

pub spec fn Proposal.raises_nothing(self, issued: [Notice]) -> Bool {
  every terms in @begun {
    every hour in terms.from..terms.to {
      not terms.level.is_above(level_at(lane(issued, @place()), hour))
    }
  }
}

// The settled picture is the draft where a proposal was accepted, and as issued everywhere else.
pub fn settle(issued: [Notice], drafted: [Notice], accepted: [Proposal]) -> List<Notice> {
  claim every notice: Notice {
    result.has(notice)
      == if is_accepted(notice, accepted) { drafted.has(notice) } else { issued.has(notice) }
  }

  issued.filter(notice => not is_accepted(notice, accepted))
    + drafted.filter(notice => is_accepted(notice, accepted))
}

pub fn is_accepted(notice: Notice, accepted: [Proposal]) -> Bool {
  accepted.any(proposal => proposal.concerns(notice))
}
