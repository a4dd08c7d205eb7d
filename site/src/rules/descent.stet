// Which issued warning each drafted one comes from, within a change.
import ./changes { Change }
import ./warnings { Warning }

pub fn descends(later: Warning, earlier: Warning, change: Change) -> Bool {
  if change.issued.size == 1 or change.drafted.size == 1 or later.terms == earlier.terms {
    return true
  }

  later.terms.overlaps(earlier.terms)
    and later.districts.any(district => earlier.districts.has(district))
}

// A drafted warning, and words that some district was given in its place.
pub data Rewording { later: Warning, earlier_wording: Text }

pub fn rewordings(change: Change) -> List<Rewording> {
  var found = List<Rewording>()
  for later in change.drafted {
    for earlier in change.issued {
      if descends(later, earlier, change) and replaces_wording(later, earlier, change) {
        found.push_unique(Rewording { later, earlier_wording: earlier.terms.wording })
      }
    }
  }

  found
}

// Whether some district trades the one for the other, and gets words that it didn't have.
fn replaces_wording(later: Warning, earlier: Warning, change: Change) -> Bool {
  change.proposals.any(proposal => {
    proposal.ended.has(earlier.terms)
      and proposal.begun.has(later.terms)
      and proposal.ended.all(terms => terms.wording != later.terms.wording)
  })
}
