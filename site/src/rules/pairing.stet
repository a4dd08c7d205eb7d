// Guesses which of a district's drafted warnings takes the place of which issued one, so that their
// wordings can be compared. The draft doesn't record how a warning was drawn.
import ./terms { Terms }

pub data Pair { earlier: Terms, later: Terms }

pub fn Pair.is_reworded(self) -> Bool { @earlier.wording != @later.wording }

pub fn pairs(ended: [Terms], begun: [Terms]) -> List<Pair> {
  claim never panics
  claim every pair in result { ended.has(pair.earlier) and begun.has(pair.later) }
  claim begun.is_empty() or every earlier in ended {
    any pair in result { pair.earlier == earlier }
  }

  claim ended.is_empty() or every later in begun {
    any pair in result { pair.later == later }
  }

  matched = begun.filter_map(later => Pair { earlier: try most_alike(later, ended), later })
  left_over = ended.filter(earlier => not matched.any(pair => pair.earlier == earlier))
  matched + left_over.filter_map(earlier => Pair { earlier, later: try most_alike(earlier, begun) })
}

fn most_alike(terms: Terms, others: [Terms]) -> Terms? {
  others.min_by(
    other => (
      (other.from, other.to) != (terms.from, terms.to),
      other.level != terms.level,
      -hours_in_common(other, terms),
      other.from,
      -Int(other.level),
      // These only break ties, so that the order of the list never does.
      (other.wording != terms.wording, other.to, other.wording[..]),
    )
  )
}

fn hours_in_common(a: Terms, b: Terms) -> Int { max(min(a.to, b.to) - max(a.from, b.from), 0) }
