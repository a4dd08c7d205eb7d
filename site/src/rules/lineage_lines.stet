// The lines that a change's card draws from its issued warnings to its drafted ones.
//
// They show where each warning's hours went, so a warning may have many. That's why this isn't the
// rule in wording_boxes.stet, which has to pick the one warning whose words are the right ones to
// keep. A red that takes over some of a yellow's hours has a line from it, but no box.
import ./changes { Change }
import ./warnings { Warning }

pub fn has_line(earlier: Warning, later: Warning, change: Change) -> Bool {
  if change.issued.size == 1 or change.drafted.size == 1 or later.terms == earlier.terms {
    return true
  }

  // A warning that has moved shares no hour with the one that it was.
  if change.proposals.any(it => it.ended == [earlier.terms] and it.begun == [later.terms]) {
    return true
  }

  later.terms.overlaps(earlier.terms)
    and later.districts.any(district => earlier.districts.has(district))
}
