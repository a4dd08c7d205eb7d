// The boxes in which the review sets a drafted warning's wording against an issued one's.
//
// A box's button copies the earlier words, so each warning is paired with the most alike, a
// district at a time. That's a guess, since the draft doesn't record how a warning was drawn. It's
// narrower than the rule in lineage_lines.stet, which would offer a red the words of any yellow
// that it overlaps.
import ./changes { Change }
import ./proposals { Proposal }
import ./terms { Terms }
import ./warnings { Warning }
import ./weather { District, Hazard }

pub data Pair { earlier: Terms, later: Terms }

pub fn Pair.is_reworded(self) -> Bool { @earlier.wording != @later.wording }

pub fn pairs(ended: [Terms], begun: [Terms]) -> List<Pair> {
  claim never panics
  claim every pair in result { ended.has(pair.earlier) and begun.has(pair.later) }
  claim begun.is_empty() or every earlier in ended {
    any pair in result { pair.earlier == earlier }
  }

  claim ended.is_empty() or every later in begun {
    any pair in result { pair.later == later }
  }

  matched = begun.filter_map(later => Pair { earlier: try most_alike(later, ended), later })
  left_over = ended.filter(earlier => not matched.any(pair => pair.earlier == earlier))
  matched + left_over.filter_map(earlier => Pair { earlier, later: try most_alike(earlier, begun) })
}

fn most_alike(terms: Terms, others: [Terms]) -> Terms? {
  others.min_by(
    other => (
      (other.from, other.to) != (terms.from, terms.to),
      other.level != terms.level,
      -hours_in_common(other, terms),
      other.from,
      -Int(other.level),
      // These only break ties, so that the order of the list never does.
      (other.wording != terms.wording, other.to, other.wording[..]),
    )
  )
}

fn hours_in_common(a: Terms, b: Terms) -> Int { max(min(a.to, b.to) - max(a.from, b.from), 0) }

// An issued warning and a drafted one with other words, in just the districts that pair them. The
// review shows each as a box.
pub data Rewording { earlier: Terms, later: Warning }

// Whether a district that trades one warning for the other keeps its words, or is shown that it
// doesn't.
spec fn is_shown(earlier: Terms, later: Terms, district: District, boxes: [Rewording]) -> Bool {
  earlier.wording == later.wording or any box in boxes {
    box.earlier == earlier and box.later.terms == later and box.later.districts.has(district)
  }
}

pub fn rewordings(change: Change) -> List<Rewording> {
  claim every proposal in change.proposals {
    every pair in pairs(proposal.ended, proposal.begun) {
      is_shown(pair.earlier, pair.later, proposal.district, result)
    }
  }

  // However they're paired, no words are replaced unseen, and none take their place unseen.
  claim every proposal in change.proposals {
    every earlier in proposal.ended {
      proposal.begun.is_empty()
        or any later in proposal.begun { is_shown(earlier, later, proposal.district, result) }
    }
  }

  claim every proposal in change.proposals {
    every later in proposal.begun {
      proposal.ended.is_empty()
        or any earlier in proposal.ended { is_shown(earlier, later, proposal.district, result) }
    }
  }

  // A box only offers a district the words of a warning that it loses, for one that it gains.
  claim every box in result {
    box.later.hazard == change.hazard
      and box.earlier.wording != box.later.terms.wording
      and every district in box.later.districts {
        any proposal in change.proposals {
          proposal.district == district
            and proposal.ended.has(box.earlier)
            and proposal.begun.has(box.later.terms)
        }
      }
  }

  boxes_for(change.hazard, reworded_pairs(change.proposals))
}

fn reworded_pairs(proposals: [Proposal]) -> List<(Pair, District)> {
  claim every it in result {
    it.0.is_reworded() and any proposal in proposals {
      proposal.district == it.1
        and proposal.ended.has(it.0.earlier)
        and proposal.begun.has(it.0.later)
    }
  }

  claim every proposal in proposals {
    every pair in pairs(proposal.ended, proposal.begun) {
      not pair.is_reworded() or result.has((pair, proposal.district))
    }
  }

  proposals.flat_map(proposal => {
    pairs(proposal.ended, proposal.begun)
      .filter(pair => pair.is_reworded())
      .map(pair => (pair, proposal.district))
  })
}

// Districts that have the same pair share a box.
fn boxes_for(hazard: Hazard, found: [(Pair, District)]) -> List<Rewording> {
  claim every box in result {
    box.later.hazard == hazard and every district in box.later.districts {
      found.has((Pair { earlier: box.earlier, later: box.later.terms }, district))
    }
  }

  claim every it in found { is_shown(it.0.earlier, it.0.later, it.1, result) }

  Set.of(found.map(it => it.0)).keys().map(pair => {
    districts = found.filter(it => it.0 == pair).map(it => it.1)
    Rewording { earlier: pair.earlier, later: Warning { hazard, districts, terms: pair.later } }
  })
}
