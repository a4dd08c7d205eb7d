// Where hours and days begin in Norway, whatever zone the browser is in.
import time
import ./terms { Hour, last_hour }

const ms_per_hour = 3_600_000

pub fn hour_of(moment: Moment) -> Hour {
  // An hour is under way from its first millisecond to its last.
  claim if 0 <= moment.ms() < last_hour * 3_600_000 {
    result * 3_600_000 <= moment.ms() < (result + 1) * 3_600_000
  }

  (moment.ms() / ms_per_hour).clamp(0, last_hour)
}

pub fn start_of(hour: Int) -> Moment {
  Moment.checked_from_ms(hour * ms_per_hour) else panic("no such hour")
}

// Summer time runs from the last Sunday of March to the last of October, at 01:00 UTC.
fn utc_offset(hour: Int) -> Int {
  year = time.date(start_of(hour)).year
  if changeover(year, 3) <= hour < changeover(year, 10) { 2 } else { 1 }
}

fn changeover(year: time.Year, month: time.Month) -> Int {
  last_day = time.Date { year, month, day: 31 }
  (last_day.day_number() - last_day.weekday() % 7) * 24 + 1
}

// The count of hours that a clock in Norway would give.
pub fn local(hour: Int) -> Int { hour + utc_offset(hour) }

// The midnight that ends the day after this hour's. The clocks never change around midnight.
pub fn end_of_tomorrow(hour: Int) -> Int {
  midnight = (local(hour) / 24 + 2) * 24
  midnight - utc_offset(midnight)
}
