part of changes

spec fn Node.changes(self, notice: Notice) -> Bool {
  notice.hazard == @warning.hazard
    and notice.terms == @warning.terms
    and @changed_in.has(notice.district)
}

spec fn is_one_hazard(family: [Node]) -> Bool {
  family.size > 0 and every node in family { node.warning.hazard == family[0].warning.hazard }
}

spec fn are_strangers(some_nodes: [Node], others: [Node]) -> Bool {
  every a in some_nodes {
    every b in others { not are_entangled(a, b) }
  }
}

// Whether this ends or begins just what the family's nodes change in its place.
spec fn speaks_for(proposal: Proposal, family: [Node]) -> Bool {
  every terms: Terms {
    proposal.ended.has(terms)
        == (any node in family { node.is_issued and node.changes(proposal.notice(terms)) })
      and proposal.begun.has(terms)
        == any node in family { not node.is_issued and node.changes(proposal.notice(terms)) }
  }
}

spec fn is_change_of(change: Change, family: [Node]) -> Bool {
  (every proposal in change.proposals { speaks_for(proposal, family) })
    and (every a in change.proposals {
      every b in change.proposals { a == b or a.district != b.district }
    })
    and every node in family {
      every district in node.changed_in {
        any proposal in change.proposals {
          proposal.hazard == node.warning.hazard and proposal.district == district
        }
      }
    }
}

spec fn mark_differences(nodes: [Node], issued: [Notice], drafted: [Notice]) -> Bool {
  every notice: Notice {
    (issued.has(notice) and not drafted.has(notice))
        == (any node in nodes { node.is_issued and node.changes(notice) })
      and (drafted.has(notice) and not issued.has(notice))
        == any node in nodes { not node.is_issued and node.changes(notice) }
  }
}

// Each difference is marked on a node, that node is in a family, and the family's change proposes
// it.
proof fn changes_are_the_differences(
  proposals: [Proposal],
  changes: [Change],
  groups: [List<Node>],
  nodes: [Node],
  issued: [Notice],
  drafted: [Notice],
) {
  require mark_differences(nodes, issued, drafted)
  require every node: Node {
    nodes.has(node) == any family in groups { family.has(node) }
  }

  require every a in groups {
    every b in groups { a == b or are_strangers(a, b) }
  }

  require changes.size == groups.size
    and every at, change in changes { is_change_of(change, groups[at]) }
  require every i, a in changes {
    every j, b in changes { groups[i] != groups[j] or a == b }
  }

  require every proposal: Proposal {
    proposals.has(proposal) == any change in changes { change.proposals.has(proposal) }
  }

  claim are_the_differences(proposals, issued, drafted)

  prove every at, change in changes {
    every proposal in change.proposals { proposal.is_true_of(issued, drafted) }
  } by {
    proposal_is_true(proposal, groups[at], nodes, issued, drafted)
  }

  prove every at, family in groups {
    every notice: Notice {
      if any node in family { node.changes(notice) } {
        any proposal in changes[at].proposals { proposal.concerns(notice) }
      }
    }
  }

  prove every notice: Notice {
    issued.has(notice) == drafted.has(notice)
      or any proposal in proposals { proposal.concerns(notice) }
  } by {
    if nodes.first_where(node => node.changes(notice)) is some(node) { prove nodes.has(node) }
  }

  prove every i, first in changes {
    every j, second in changes {
      every a in first.proposals {
        every b in second.proposals { a == b or a.is_apart_from(b) }
      }
    }
  } by {
    if groups[i] != groups[j] { strangers_are_apart(a, groups[i], b, groups[j]) }
  }
}

proof fn proposal_is_true(
  proposal: Proposal,
  family: [Node],
  nodes: [Node],
  issued: [Notice],
  drafted: [Notice],
) {
  require mark_differences(nodes, issued, drafted) and speaks_for(proposal, family)
  require every node in family { nodes.has(node) }
  claim proposal.is_true_of(issued, drafted)
}

proof fn strangers_are_apart(a: Proposal, family: [Node], b: Proposal, others: [Node]) {
  require speaks_for(a, family) and speaks_for(b, others) and are_strangers(family, others)
  claim a.is_apart_from(b)
}
