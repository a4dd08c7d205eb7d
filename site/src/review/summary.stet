// What a change's card says about it.
import ../rules/changes { Change }
import ../rules/desk { Choice }
import ../rules/headlines { Headline, headline_of }
import ../rules/notices { Notice }
import ../rules/revision { Revision, Weight }
import ../rules/weather { Level }
import ../words/phrases

// `key_hour` is an hour in which the change can be seen on a map.
pub data Summary { change: Change, headline: Headline, weight: Weight, key_hour: Int }

// Whether its headline and its weight are each true of some district, and play down what happens in
// none.
pub spec fn Summary.is_frank(self, issued: [Notice]) -> Bool {
  (any proposal in @change.proposals { headline_of(proposal.revision(issued)) == @headline })
    and (any proposal in @change.proposals { proposal.revision(issued).weight() == @weight })
    and every proposal in @change.proposals {
      Int(proposal.revision(issued).weight()) <= Int(@weight)
        and Int(@headline) <= Int(headline_of(proposal.revision(issued)))
    }
}

// A change is labelled by the most serious thing that it does to any district, and those come
// first.
pub fn summarize(changes: [Change], issued: [Notice]) -> List<Summary> {
  claim is_permutation(result.map(summary => summary.change), changes)
  claim every summary in result { summary.is_frank(issued) }

  changes.map(change => summary_of(change, issued)).sorted_by(summary => Int(summary.headline))
}

fn summary_of(change: Change, issued: [Notice]) -> Summary {
  claim result.change == change and result.is_frank(issued)

  revisions = change.proposals.map(proposal => proposal.revision(issued))
  worst = revisions.min_by(revision => Int(headline_of(revision))) else panic("an empty change")
  weight =
    revisions.map(revision => revision.weight()).max_by(it => Int(it)) else panic("an empty change")
  Summary { change, headline: headline_of(worst), weight, key_hour: key_hour(worst) }
}

fn key_hour(revision: Revision) -> Int {
  if revision.shifts().max_by(shift => Int(shift.after)) is some(shift) { return shift.from }
  (revision.begun() + revision.ended())[0].from
}

pub fn title(change: Change) -> Text {
  (issued, drafted, hazard) = (change.issued.size, change.drafted.size, change.hazard)
  subject = match change.issued + change.drafted {
    [first, ..] if max(issued, drafted) == 1 or issued == 1 =>
      phrases.title(first.terms.level, hazard)
    else => "{if issued == 0 { drafted } else { issued }} {hazard.name} warnings"
  }

  match change.shape() {
    :added => "{subject} added"
    :withdrawn => "{subject} withdrawn"
    :revised => "{subject} revised"
    :split => "{subject} split into {drafted}"
    :merged => "{subject} merged into 1"
    :redrawn => "{subject} redrawn as {drafted}"
  }
}

// The highest level that's drafted, or else the highest that's withdrawn.
pub fn highest_level(change: Change) -> Level {
  warnings = if change.drafted.is_empty() { change.issued } else { change.drafted }
  warnings.max_by(warning => Int(warning.terms.level))?.terms.level else :clear
}

pub table Progress | label: Str {
  open             | "To decide"
  accepted         | "Accepted"
  kept             | "Kept"
  mixed            | "Partly accepted"
}

pub fn progress(choices: [Choice?]) -> Progress {
  if choices.any(choice => choice is none) { return :open }
  if choices.all(choice => choice == :accept) { return :accepted }
  if choices.all(choice => choice == :keep) { :kept } else { :mixed }
}
