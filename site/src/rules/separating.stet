// Splits what becomes of a lane into its separate changes.
import ./changes { are_the_differences, compare }
import ./notices { Notice, notice_in }
import ./places { Place }
import ./proposals { Proposal }
import ./revision { Revision }
import ./terms { Terms, level_at, same_level }

part separating_proofs

// What each change would do by itself, if the review had only this lane's to find.
pub fn separate_changes(revision: Revision) -> List<Revision> {
  claim never panics
  claim every terms in revision.begun() {
    any change in result { change.begun().has(terms) }
  }

  claim every change in result {
    change.before == revision.before and every hour: Int {
      level_at(change.after, hour) == level_at(revision.before, hour)
        or level_at(change.after, hour) == level_at(revision.after, hour)
    }
  }

  claim every hour: Int {
    level_at(revision.before, hour) == level_at(revision.after, hour) or any change in result {
      level_at(change.after, hour) == level_at(revision.after, hour)
    }
  }

  (ended, begun) = (in_one_place(revision.ended()), in_one_place(revision.begun()))
  proposals = compare(ended, begun).flat_map(change => change.proposals)
  proof differences_are_its_changes(revision, proposals, ended, begun)
  changes = proposals.map(proposal => Revision {
    before: revision.before,
    after: proposal.applied_to(revision.before),
  })

  prove every at, change in changes {
    every hour: Int {
      level_at(change.after, hour) == level_at(
        if touches(proposals[at], hour) { revision.after } else { revision.before },
        hour,
      )
    }
  } by {
    settles_its_hours(revision, proposals, proposals[at], change.after, hour)
  }

  prove every hour: Int {
    level_at(revision.before, hour) == level_at(revision.after, hour) or any change in changes {
      level_at(change.after, hour) == level_at(revision.after, hour)
    }
  } by {
    is_touched_or_kept(revision, proposals, hour)
  }

  changes
}

// The review treats every place alike, so it makes no difference which this is.
const anywhere = Place { hazard: :wind, district: :oslo }

fn in_one_place(lane: [Terms]) -> List<Notice> {
  claim is_in_one_place(result, lane)

  lane.map(terms => notice_in(anywhere, terms))
}
