// Which issued warning each drafted one comes from, within a change.
import ./changes { Change }
import ./pairing { Pair, pairs }
import ./proposals { Proposal }
import ./terms { Terms }
import ./warnings { Warning }
import ./weather { District, Hazard }

pub fn descends(later: Warning, earlier: Warning, change: Change) -> Bool {
  if change.issued.size == 1 or change.drafted.size == 1 or later.terms == earlier.terms {
    return true
  }

  // A warning that has moved shares no hour with the one that it was.
  if change.proposals.any(it => it.ended == [earlier.terms] and it.begun == [later.terms]) {
    return true
  }

  later.terms.overlaps(earlier.terms)
    and later.districts.any(district => earlier.districts.has(district))
}

// An issued warning and a drafted one with other words, in just the districts that pair them. The
// review shows each as a box.
pub data Rewording { earlier: Terms, later: Warning }

// Whether a district that trades one warning for the other keeps its words, or is shown that it
// doesn't.
spec fn is_shown(earlier: Terms, later: Terms, district: District, boxes: [Rewording]) -> Bool {
  earlier.wording == later.wording or any box in boxes {
    box.earlier == earlier and box.later.terms == later and box.later.districts.has(district)
  }
}

pub fn rewordings(change: Change) -> List<Rewording> {
  claim every proposal in change.proposals {
    every pair in pairs(proposal.ended, proposal.begun) {
      is_shown(pair.earlier, pair.later, proposal.district, result)
    }
  }

  // However they're paired, no words are replaced unseen, and none take their place unseen.
  claim every proposal in change.proposals {
    every earlier in proposal.ended {
      proposal.begun.is_empty()
        or any later in proposal.begun { is_shown(earlier, later, proposal.district, result) }
    }
  }

  claim every proposal in change.proposals {
    every later in proposal.begun {
      proposal.ended.is_empty()
        or any earlier in proposal.ended { is_shown(earlier, later, proposal.district, result) }
    }
  }

  // A box only offers a district the words of a warning that it loses, for one that it gains.
  claim every box in result {
    box.later.hazard == change.hazard
      and box.earlier.wording != box.later.terms.wording
      and every district in box.later.districts {
        any proposal in change.proposals {
          proposal.district == district
            and proposal.ended.has(box.earlier)
            and proposal.begun.has(box.later.terms)
        }
      }
  }

  boxes_for(change.hazard, reworded_pairs(change.proposals))
}

fn reworded_pairs(proposals: [Proposal]) -> List<(Pair, District)> {
  claim every it in result {
    it.0.is_reworded() and any proposal in proposals {
      proposal.district == it.1
        and proposal.ended.has(it.0.earlier)
        and proposal.begun.has(it.0.later)
    }
  }

  claim every proposal in proposals {
    every pair in pairs(proposal.ended, proposal.begun) {
      not pair.is_reworded() or result.has((pair, proposal.district))
    }
  }

  proposals.flat_map(proposal => {
    pairs(proposal.ended, proposal.begun)
      .filter(pair => pair.is_reworded())
      .map(pair => (pair, proposal.district))
  })
}

// Districts that have the same pair share a box.
fn boxes_for(hazard: Hazard, found: [(Pair, District)]) -> List<Rewording> {
  claim every box in result {
    box.later.hazard == hazard and every district in box.later.districts {
      found.has((Pair { earlier: box.earlier, later: box.later.terms }, district))
    }
  }

  claim every it in found { is_shown(it.0.earlier, it.0.later, it.1, result) }

  Set.of(found.map(it => it.0)).keys().map(pair => {
    districts = found.filter(it => it.0 == pair).map(it => it.1)
    Rewording { earlier: pair.earlier, later: Warning { hazard, districts, terms: pair.later } }
  })
}
