import ./changes { compare }
import ./draft { Draft }
import ./notices { Notice, lane }
import ./places { Place }
import ./samples { Sketch, wind }
import ./terms { Terms }
import ./warnings { gather }
import ./weather { District, Hazard }

test "a merger with new words offers each district its own earlier wording" {
  issued = [wind(:agder, :red, 4, 7, wording: "One."), wind(:oslo, :red, 4, 7, wording: "Two.")]
  change = compare(issued, [wind(:agder, :red, 4, 7), wind(:oslo, :red, 4, 7)])[0]
  expect rewordings(change).map(rewording => rewording.earlier.wording) == ["One.", "Two."]
  expect rewordings(change).map(rewording => rewording.later.districts) == [[:agder], [:oslo]]
}

// Each warning is for its own district and those before it, so that many are shared.
fn shared_out(sketches: [Sketch]) -> List<Notice> {
  sketches.first_items(4).flat_map(sketch => {
    District.all[..sketch.district + 1].map(district => Notice { ..sketch.notice(0), district })
  })
}

test "keeping a wording gives it back to each district that's named, and changes nothing else" (
  only_issued: List<Sketch>,
  only_drafted: List<Sketch>,
) {
  issued = only_issued.first_items(8).map(sketch => sketch.notice(0))
  drafted = shared_out(only_drafted)
  for rewording in compare(issued, drafted).flat_map(rewordings) {
    (later, wording) = (rewording.later, rewording.earlier.wording)
    var draft = Draft(gather(drafted))
    draft.reword_like(later, wording)
    for hazard in Hazard.all {
      for district in District.all[..3] {
        place = Place { hazard, district }
        (was, is_now) = (lane(drafted, place), lane(draft.notices(0), place))
        if hazard != later.hazard or not later.districts.has(district) {
          expect is_now == was
          continue
        }

        expect lane(issued, place).any(terms => terms.wording == wording)
        expect Set.of(is_now) == Set.of(was.map(terms => if terms == later.terms {
          Terms { ..terms, wording }
        } else {
          terms
        }))
      }
    }
  }
}

// Leaves those that score the highest.
fn best(candidates: [Terms], score: fn(Terms) -> Int) -> List<Terms> {
  highest = candidates.map(score).max()
  candidates.filter(candidate => score(candidate) == highest)
}

fn hours_of(terms: Terms) -> List<Int> {
  List.filled_by(terms.to - terms.from, at => terms.from + at)
}

// The rule as README.md gives it, one test after another.
fn plainly_most_alike(terms: Terms, others: [Terms]) -> Terms? {
  var left = best(others, it => if it.from == terms.from and it.to == terms.to { 1 } else { 0 })
  left = best(left, it => if it.level == terms.level { 1 } else { 0 })
  left = best(left, it => hours_of(it).count(hour => terms.covers(hour)))
  left = best(left, it => -it.from)
  left = best(left, it => Int(it.level))
  left = best(left, it => if it.wording == terms.wording { 1 } else { 0 })
  best(left, it => -it.to).min_by(it => it.wording)
}

// The issued and the drafted warning of each box that a district should have.
fn plain_boxes(proposal: Proposal) -> List<(Terms, Terms)> {
  var pairs = List<(Terms, Terms)>()
  for later in proposal.begun {
    if plainly_most_alike(later, proposal.ended) is some(earlier) { pairs.push((earlier, later)) }
  }

  for earlier in proposal.ended {
    if pairs.any(pair => pair.0 == earlier) { continue }
    if plainly_most_alike(earlier, proposal.begun) is some(later) { pairs.push((earlier, later)) }
  }

  pairs.filter(((earlier, later)) => earlier.wording != later.wording)
}

test "each district's boxes set its warnings against the most alike, and against no others" (
  only_issued: List<Sketch>,
  only_drafted: List<Sketch>,
) {
  for change in compare(shared_out(only_issued), shared_out(only_drafted)) {
    for proposal in change.proposals {
      boxes = rewordings(change).filter(box => box.later.districts.has(proposal.district))
      expected = plain_boxes(proposal)
      expect boxes.size == expected.size
        and Set.of(boxes.map(box => (box.earlier, box.later.terms))) == Set.of(expected)
    }
  }
}
