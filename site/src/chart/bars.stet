// Lays two pictures over each other, as a row of bars for each district.
import ../rules/notices { Notice, lane }
import ../rules/record { Record }
import ../rules/terms { Hour, Terms, level_at }
import ../rules/weather { District, Hazard, Level }
import ./timeline { timeline_at }

pub table Trend | sign: Str {
  same          | ""
  reworded      | "✎"
  added         | "+"
  raised        | "▲"
  lowered       | "▼"
  lifted        | "✕"
}

// One hour of one district.
pub data Cell { before: Level, after: Level, trend: Trend, is_past: Bool }
pub data Bar { key from: Int, to: Int, cell: Cell }

// The record, and the warnings that would be in force in place of its own.
pub data Comparison { record: Record, after: List<Notice> }

data Lanes { now: Hour, past: List<Terms>, before: List<Terms>, after: List<Terms> }

fn Comparison.lanes(self, hazard: Hazard, district: District) -> Lanes {
  Lanes {
    now: @record.now,
    past: lane(@record.past(), hazard, district),
    before: lane(@record.in_force(), hazard, district),
    after: lane(@after, hazard, district),
  }
}

// A past hour is drawn as the record has it, whatever would take the record's place.
spec fn Comparison.shows(self, cell: Cell, hazard: Hazard, district: District, hour: Int) -> Bool {
  if hour < @record.now {
    level = @record.past_level(hazard, district, hour)
    return cell == Cell { before: level, after: level, trend: :same, is_past: true }
  }

  not cell.is_past
    and cell.before == level_at(lane(@record.in_force(), hazard, district), hour)
    and cell.after == level_at(lane(@after, hazard, district), hour)
    and cell.after.is_above(cell.before) == (cell.trend is :raised | :added)
    and cell.before.is_above(cell.after) == (cell.trend is :lowered | :lifted)
}

pub fn Comparison.cell(self, hazard: Hazard, district: District, hour: Int) -> Cell {
  claim @shows(result, hazard, district, hour)

  @lanes(hazard, district).cell(hour)
}

// Hours that look alike make one bar, except that a bar ends wherever a warning on top does.
pub fn Comparison.bars(self, hazard: Hazard, district: District) -> List<Bar> {
  lanes = @lanes(hazard, district)
  shown = timeline_at(lanes.now)
  hours = List.filled_by(shown.hour_count(), column => shown.first_hour + column)
  hours
    .chunks_by(hour => (lanes.cell(hour), top(lanes.after, hour)))
    .map(run => Bar { from: run[0], to: run[0] + run.size, cell: lanes.cell(run[0]) })
    .filter(bar => bar.cell.before != :clear or bar.cell.after != :clear)
}

fn Lanes.cell(self, hour: Int) -> Cell {
  if hour < @now {
    level = level_at(@past, hour)
    return Cell { before: level, after: level, trend: :same, is_past: true }
  }

  (before, after) = (level_at(@before, hour), level_at(@after, hour))
  is_reworded = top(@before, hour)?.wording != top(@after, hour)?.wording
  Cell { before, after, trend: trend_of(before, after, is_reworded), is_past: false }
}

fn trend_of(before: Level, after: Level, is_reworded: Bool) -> Trend {
  if before == after {
    return if is_reworded { :reworded } else { :same }
  }

  if before == :clear { return :added }
  if after == :clear { return :lifted }
  if after.is_above(before) { :raised } else { :lowered }
}

// The warning that sets an hour's level.
fn top(warnings: [Terms], hour: Int) -> Terms? {
  level = level_at(warnings, hour)
  warnings.first_where(terms => terms.covers(hour) and terms.level == level)
}
