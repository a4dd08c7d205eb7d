// Which issued warning each drafted one comes from, within a change.
import ./changes { Change }
import ./proposals { Proposal }
import ./terms { Terms }
import ./warnings { Warning }
import ./weather { District }

pub fn descends(later: Warning, earlier: Warning, change: Change) -> Bool {
  if change.issued.size == 1 or change.drafted.size == 1 or later.terms == earlier.terms {
    return true
  }

  // A warning that has moved shares no hour with the one that it was.
  if change.proposals.any(it => it.ended == [earlier.terms] and it.begun == [later.terms]) {
    return true
  }

  later.terms.overlaps(earlier.terms)
    and later.districts.any(district => earlier.districts.has(district))
}

// A drafted warning, in just the districts that were given these words in its place.
pub data Rewording { later: Warning, earlier_wording: Text }

// Whether a district that trades one warning for the other keeps its words, or is shown that it
// doesn't.
spec fn is_shown(earlier: Terms, later: Terms, district: District, boxes: [Rewording]) -> Bool {
  earlier.wording == later.wording or any box in boxes {
    box.earlier_wording == earlier.wording
      and box.later.terms == later
      and box.later.districts.has(district)
  }
}

pub fn rewordings(change: Change) -> List<Rewording> {
  // No words are replaced unseen, and none take their place unseen.
  claim every proposal in change.proposals {
    every earlier in proposal.ended {
      proposal.begun.is_empty()
        or any later in proposal.begun { is_shown(earlier, later, proposal.district, result) }
    }
  }

  claim every proposal in change.proposals {
    every later in proposal.begun {
      proposal.ended.is_empty()
        or any earlier in proposal.ended { is_shown(earlier, later, proposal.district, result) }
    }
  }

  var found = List<Rewording>()
  for later in change.drafted {
    sources = change.issued.filter(earlier => descends(later, earlier, change))
    for wording in Set.of(sources.map(earlier => earlier.terms.wording)) {
      alike = sources.filter(earlier => earlier.terms.wording == wording)
      districts = change.proposals
        .filter(proposal => alike.any(earlier => replaces_wording(later, earlier, proposal)))
        .map(proposal => proposal.district)
      if districts.is_empty() { continue }
      found.push(Rewording { later: Warning { ..later, districts }, earlier_wording: wording })
    }
  }

  found
}

// Whether the district trades the one for the other, and gets words that it didn't have.
fn replaces_wording(later: Warning, earlier: Warning, proposal: Proposal) -> Bool {
  proposal.ended.has(earlier.terms)
    and proposal.begun.has(later.terms)
    and proposal.ended.all(terms => terms.wording != later.terms.wording)
}
