// Finds the stretches of hours in which a lane's level changes.
import ./terms { Hour, Terms, last_hour, level_at }
import ./weather { Level }

pub data Shift { from: Hour, to: Hour, before: Level, after: Level }

pub fn Shift.covers(self, hour: Int) -> Bool { @from <= hour < @to }

pub fn Shift.is_rise(self) -> Bool { @after.is_above(@before) }

// Whether this is a real change, and is right about each of its hours.
pub spec fn Shift.is_true_of(self, before: [Terms], after: [Terms]) -> Bool {
  @from < @to and @before != @after and every hour in @from..@to {
    level_at(before, hour) == @before and level_at(after, hour) == @after
  }
}

pub fn between(before: [Terms], after: [Terms]) -> List<Shift> {
  claim never panics
  claim every shift in result { shift.is_true_of(before, after) }
  claim every hour: Int {
    level_at(before, hour) == level_at(after, hour) or any shift in result { shift.covers(hour) }
  }

  (first, last) = extent(before, after)
  var shifts = List<Shift>()
  for hour in first..last {
    invariant every shift in shifts { shift.is_true_of(before, after) }
    invariant every earlier in first..hour {
      level_at(before, earlier) == level_at(after, earlier)
        or any shift in shifts { shift.covers(earlier) }
    }

    (was, becomes) = (level_at(before, hour), level_at(after, hour))
    if was != becomes {
      append(edit shifts, Shift { from: hour, to: hour + 1, before: was, after: becomes })
    }
  }

  shifts
}

// Lengthens the last shift if the next one carries it on.
fn append(edit shifts: List<Shift>, next: Shift) {
  if edit shifts.last() is some(last) {
    if last.to == next.from and last.before == next.before and last.after == next.after {
      last.to = next.to
      return
    }
  }

  shifts.push(next)
}

// The first hour that either lane covers, and the end of the last.
fn extent(before: [Terms], after: [Terms]) -> (Hour, Hour) {
  claim never panics
  claim every terms in before + after { result.0 <= terms.from and terms.to <= result.1 }

  (min(start_of(before), start_of(after)), max(end_of(before), end_of(after)))
}

fn start_of(lane: [Terms]) -> Hour { lane.min_by(terms => terms.from)?.from else last_hour }

fn end_of(lane: [Terms]) -> Hour { lane.max_by(terms => terms.to)?.to else 0 }
