// Hours as they're said in Norway, whatever zone the browser is in.
import time
import ../rules/calendar { local, start_of }

const weekdays = ["Mon", "Tue", "Wed", "Thu", "Fri", "Sat", "Sun"]

fn date_of(hour: Int) -> time.Date { time.date(start_of(local(hour))) }

pub fn hour_of_day(hour: Int) -> Int { local(hour) % 24 }

pub fn weekday(hour: Int) -> Text { weekdays[date_of(hour).weekday() - 1] }

// As in "Mon 1 Mar".
pub fn day(hour: Int) -> Text {
  date = date_of(hour)
  "{weekday(hour)} {date.day} {time.month_names[date.month - 1].first_bytes(3)}"
}

// As in "06:00". On the night when the clocks go back, 02:00 comes twice, and so it names its zone.
pub fn time_of_day(hour: Int) -> Text {
  digits = "{hour_of_day(hour).zero_pad(2)}:00"
  if local(hour + 1) == local(hour) { return "{digits} CEST" }
  if local(hour - 1) == local(hour) { "{digits} CET" } else { digits }
}

pub fn short(hour: Int) -> Text { "{weekday(hour)} {time_of_day(hour)}" }

pub fn long(hour: Int) -> Text { "{day(hour)} {time_of_day(hour)}" }

// As in "2027-03-01-0600", which can be part of a file's name.
pub fn stamp(hour: Int) -> Text { "{date_of(hour)}-{hour_of_day(hour).zero_pad(2)}00" }

// As in "Mon 06:00–14:00", or "Mon 22:00 – Tue 06:00".
pub fn short_span(from: Int, to: Int) -> Text { span(from, to, short) }

pub fn long_span(from: Int, to: Int) -> Text {
  claim result.starts_with(long(from)) and result.ends_with(time_of_day(to))

  span(from, to, long)
}

fn span(from: Int, to: Int, say: fn(Int) -> Text) -> Text {
  if date_of(from) == date_of(to) { return "{say(from)}–{time_of_day(to)}" }
  "{say(from)} – {say(to)}"
}
