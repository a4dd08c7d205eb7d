// How far ahead a draft may reach. The form, dragging and an invented forecast all stop there.
import ./calendar
import ./terms { Hour }

const least_hours_ahead = 44

// The latest that a drafted warning can end.
pub fn horizon(now: Hour) -> Int { max(now + least_hours_ahead, calendar.end_of_tomorrow(now)) }
