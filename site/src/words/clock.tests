import tzdata
import ../rules/calendar { end_of_tomorrow, hour_of }

fn at(utc: Str) -> Int { hour_of(time.parse(utc) else panic("not a time")) }

expect long(at("2027-03-01T09:59:59Z")) == "Mon 1 Mar 10:00"
expect long(at("2027-07-31T22:00:00Z")) == "Sun 1 Aug 00:00"
expect short_span(at("2027-03-01T05:00:00Z"), at("2027-03-01T13:00:00Z")) == "Mon 06:00–14:00"
expect short_span(at("2027-03-01T21:00:00Z"), at("2027-03-02T05:00:00Z")) == "Mon 22:00 – Tue 06:00"

fn hours_from(utc: Str) -> List<Text> { List.filled_by(4, later => time_of_day(at(utc) + later)) }

test "an hour is skipped in spring" {
  expect hours_from("2027-03-27T23:00:00Z") == ["00:00", "01:00", "03:00", "04:00"]
}

test "the hour that comes twice in autumn can be told apart" {
  expect hours_from("2027-10-30T23:00:00Z") == ["01:00", "02:00 CEST", "02:00 CET", "03:00"]
  expect hours_from("2026-10-24T23:00:00Z") == ["01:00", "02:00 CEST", "02:00 CET", "03:00"]
}

test "every hour for years to come is said as the time zone database has it" {
  oslo = tzdata.load("Europe/Oslo") else panic("no such zone")
  for hour in at("2026-01-01T00:00:00Z")..at("2038-01-01T00:00:00Z") {
    expect long(hour).starts_with(oslo.format("%a %-d %b %H:%M", start_of(hour)))
  }
}

test "tomorrow ends when the time zone database says that the second day from now begins" {
  oslo = tzdata.load("Europe/Oslo") else panic("no such zone")
  var midnights = List<Int>()
  (first, last) = (at("2026-01-01T00:00:00Z"), at("2030-01-01T00:00:00Z"))
  for hour in reverse first..last {
    if midnights is [.., second, _] { expect end_of_tomorrow(hour) == second }
    if oslo.format("%H", start_of(hour)) == "00" { midnights.push(hour) }
  }
}
