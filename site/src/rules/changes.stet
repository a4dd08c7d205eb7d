// Sets the draft against the issued warnings, and works out which became which. It goes by
// districts and hours alone, so a split is recognized however it was drawn.
import ./notices { Notice }
import ./proposals { Proposal }
import ./terms { Terms }
import ./warnings { Warning, gather }
import ./weather { District, Hazard }

part changes_proofs

// A warning that comes back within this many hours of where it was has moved.
const longest_move = 6

// Some issued warnings, and the drafted ones that take their place. No two changes touch the same
// hour in the same place, so each can be decided by itself.
pub data Change {
  hazard: Hazard,
  issued: List<Warning>,
  drafted: List<Warning>,
  proposals: List<Proposal>,
}

pub table Shape | label: Str {
  added         | "Added"
  withdrawn     | "Withdrawn"
  revised       | "Revised"
  split         | "Split"
  merged        | "Merged"
  redrawn       | "Redrawn"
}

pub fn Change.shape(self) -> Shape { shape_of(@issued.size, @drafted.size) }

table shape_of(issued: Int, drafted: Int) -> Shape {
  0 | _ => :added
  _ | 0 => :withdrawn
  1 | 1 => :revised
  1 | _ => :split
  _ | 1 => :merged
  _ | _ => :redrawn
}

// A warning from either side, with the districts in which the other side doesn't have it.
data Node { is_issued: Bool, warning: Warning, changed_in: List<District> }

// Whether these hold every difference between the two pictures and nothing else, and no two of them
// touch the same hour of a place.
pub spec fn are_the_differences(
  proposals: [Proposal],
  issued: [Notice],
  drafted: [Notice],
) -> Bool {
  (every proposal in proposals { proposal.is_true_of(issued, drafted) })
    and (every notice: Notice {
      issued.has(notice) == drafted.has(notice)
        or any proposal in proposals { proposal.concerns(notice) }
    })
    and every a in proposals {
      every b in proposals { a == b or a.is_apart_from(b) }
    }
}

pub fn compare(issued: [Notice], drafted: [Notice]) -> List<Change> {
  claim are_the_differences(result.flat_map(change => change.proposals), issued, drafted)

  nodes = nodes_of(issued, drafted, is_issued: true) + nodes_of(drafted, issued, is_issued: false)
  groups = families(nodes)
  changes = groups.map(change_of)
  found = changes.filter(change => not change.proposals.is_empty())
  spec proposals = found.flat_map(change => change.proposals)
  prove every proposal: Proposal {
    proposals.has(proposal) == any change in changes { change.proposals.has(proposal) }
  }

  proof changes_are_the_differences(proposals, changes, groups, nodes, issued, drafted)
  found
}

fn nodes_of(side: [Notice], other_side: [Notice], is_issued: Bool = false) -> List<Node> {
  claim every node in result { node.is_issued == is_issued }
  claim every notice: Notice {
    (side.has(notice) and not other_side.has(notice)) == any node in result { node.changes(notice) }
  }

  gather(side).map(warning => {
    changed = warning.notices().filter(notice => not other_side.has(notice))
    Node { is_issued, warning, changed_in: changed.map(notice => notice.district) }
  })
}

// Sorts the nodes into groups that are related, directly or through others.
fn families(nodes: [Node]) -> List<List<Node>> {
  claim every node: Node {
    nodes.has(node) == any family in result { family.has(node) }
  }

  claim every family in result { is_one_hazard(family) }
  claim every a in result {
    every b in result { a == b or are_strangers(a, b) }
  }

  var strangers = nodes.list(), found = List<List<Node>>()
  while not strangers.is_empty() {
    invariant every node: Node {
      nodes.has(node) == (strangers.has(node) or any family in found { family.has(node) })
    }

    invariant every family in found { is_one_hazard(family) and are_strangers(family, strangers) }
    invariant every a in found {
      every b in found { a == b or are_strangers(a, b) }
    }

    family = take_family(edit strangers, nodes)
    found.push(nodes.filter(node => family.has(node)))
  }

  found
}

// Takes out the first of the strangers, along with all its relatives.
fn take_family(edit strangers: List<Node>, nodes: [Node]) -> List<Node> {
  require not strangers.is_empty()
  claim every node: Node {
    (old strangers).has(node) == (result.has(node) or strangers.has(node))
  }

  claim is_one_hazard(result) and are_strangers(result, strangers)

  var family: List<Node> = [strangers.remove(0)], at = 0
  while at < family.size {
    // Each node is either taken in or left, and none is lost.
    invariant every node: Node {
      (old strangers).has(node) == (family.has(node) or strangers.has(node))
    }

    // The members before `at` have had all their relatives taken in.
    invariant at <= family.size and is_one_hazard(family) and are_strangers(family[..at], strangers)

    relatives = strangers.filter(other => are_related(family[at], other, nodes))
    strangers.retain(other => not relatives.has(other))
    family.append(relatives)
    at += 1
  }

  family
}

fn are_related(a: Node, b: Node, nodes: [Node]) -> Bool {
  are_entangled(a, b) or is_move(a, b, nodes)
}

// They're one warning for different districts, or else they both change the same hour of a place.
fn are_entangled(a: Node, b: Node) -> Bool {
  a.warning.hazard == b.warning.hazard
    and (a.warning.terms == b.warning.terms
      or (share_a_district(a, b) and a.warning.terms.overlaps(b.warning.terms)))
}

// A warning can move in one district, whatever becomes of it in the others.
fn is_move(a: Node, b: Node, nodes: [Node]) -> Bool {
  a.is_issued != b.is_issued
    and a.warning.hazard == b.warning.hazard
    and gap(a.warning.terms, b.warning.terms) <= longest_move
    and a.changed_in.any(
      district => is_orphan(a, district, nodes) and is_orphan(b, district, nodes)
    )
}

// Whether it changes in this district, where nothing on the other side changes any of its hours.
fn is_orphan(node: Node, district: District, nodes: [Node]) -> Bool {
  node.changed_in.has(district) and not nodes.any(other => {
    other.is_issued != node.is_issued
      and other.warning.hazard == node.warning.hazard
      and other.changed_in.has(district)
      and other.warning.terms.overlaps(node.warning.terms)
  })
}

fn share_a_district(a: Node, b: Node) -> Bool {
  a.changed_in.any(district => b.changed_in.has(district))
}

// The hours between them, which is negative if they overlap.
pub fn gap(a: Terms, b: Terms) -> Int { max(a.from, b.from) - min(a.to, b.to) }

fn change_of(family: List<Node>) -> Change {
  proved require is_one_hazard(family)
  claim is_change_of(result, family)

  hazard = family[0].warning.hazard
  (issued, drafted) =
    (family.filter(node => node.is_issued), family.filter(node => not node.is_issued))
  districts = District.all.filter(district => family.any(node => node.changed_in.has(district)))
  Change {
    hazard,
    issued: issued.map(node => node.warning),
    drafted: drafted.map(node => node.warning),
    proposals: districts.map(district => {
      Proposal {
        hazard,
        district,
        ended: terms_in(issued, district),
        begun: terms_in(drafted, district),
      }
    }),
  }
}

fn terms_in(nodes: [Node], district: District) -> List<Terms> {
  claim every terms: Terms {
    result.has(terms) == any node in nodes {
      node.changed_in.has(district) and node.warning.terms == terms
    }
  }

  nodes.filter(node => node.changed_in.has(district)).map(node => node.warning.terms)
}
