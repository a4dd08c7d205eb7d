// The hours that the chart and the maps show: a few that are past, and all that a draft may reach.
import ../rules/horizon { horizon }
import ../rules/terms { Hour }

pub const hours_behind = 4

// `end_hour` is the first that isn't shown.
pub data Timeline { first_hour: Int, end_hour: Int }

pub fn timeline_at(now: Hour) -> Timeline {
  Timeline { first_hour: now - hours_behind, end_hour: horizon(now) }
}

pub fn Timeline.hour_count(self) -> Int { @end_hour - @first_hour }
