// Lays two pictures over each other, as a row of bars for each district.
import ../rules/notices { Notice, lane }
import ../rules/places { Place }
import ../rules/record { Record }
import ../rules/terms { Hour, Terms, level_at }
import ../rules/weather { Level }
import ./timeline { timeline_at }

pub table Trend | sign: Str {
  same          | ""
  reworded      | "✎"
  added         | "+"
  raised        | "▲"
  lowered       | "▼"
  lifted        | "✕"
}

// One hour of one district.
pub data Cell { before: Level, after: Level, trend: Trend, is_past: Bool }
pub data Bar { key from: Int, to: Int, cell: Cell }

// The record, and the warnings that would be in force in place of its own.
pub data Comparison { record: Record, after: List<Notice> }

data Lanes { now: Hour, past: List<Terms>, before: List<Terms>, after: List<Terms> }

fn Comparison.lanes(self, place: Place) -> Lanes {
  Lanes {
    now: @record.now,
    past: lane(@record.past(), place),
    before: lane(@record.in_force(), place),
    after: lane(@after, place),
  }
}

// A past hour is drawn as the record has it, whatever would take the record's place.
spec fn Comparison.shows(self, cell: Cell, place: Place, hour: Int) -> Bool {
  if hour < @record.now {
    level = @record.past_level(place, hour)
    return cell == Cell { before: level, after: level, trend: :same, is_past: true }
  }

  not cell.is_past
    and cell.before == level_at(lane(@record.in_force(), place), hour)
    and cell.after == level_at(lane(@after, place), hour)
    and cell.after.is_above(cell.before) == (cell.trend is :raised | :added)
    and cell.before.is_above(cell.after) == (cell.trend is :lowered | :lifted)
}

pub fn Comparison.cell(self, place: Place, hour: Int) -> Cell {
  claim @shows(result, place, hour)

  @lanes(place).cell(hour)
}

// Hours that look alike make one bar, except that a bar ends wherever a warning on top does.
pub fn Comparison.bars(self, place: Place) -> List<Bar> {
  lanes = @lanes(place)
  shown = timeline_at(lanes.now)
  hours = List.filled_by(shown.hour_count(), column => shown.first_hour + column)
  hours
    .chunks_by(hour => (lanes.cell(hour), top(lanes.after, hour)))
    .map(run => Bar { from: run[0], to: run[0] + run.size, cell: lanes.cell(run[0]) })
    .filter(bar => bar.cell.before != :clear or bar.cell.after != :clear)
}

fn Lanes.cell(self, hour: Int) -> Cell {
  if hour < @now {
    level = level_at(@past, hour)
    return Cell { before: level, after: level, trend: :same, is_past: true }
  }

  (before, after) = (level_at(@before, hour), level_at(@after, hour))
  is_reworded = top(@before, hour)?.wording != top(@after, hour)?.wording
  Cell { before, after, trend: trend_of(before, after, is_reworded), is_past: false }
}

fn trend_of(before: Level, after: Level, is_reworded: Bool) -> Trend {
  if before == after {
    return if is_reworded { :reworded } else { :same }
  }

  if before == :clear { return :added }
  if after == :clear { return :lifted }
  if after.is_above(before) { :raised } else { :lowered }
}

// The warning that sets an hour's level.
fn top(warnings: [Terms], hour: Int) -> Terms? {
  level = level_at(warnings, hour)
  warnings.first_where(terms => terms.covers(hour) and terms.level == level)
}
