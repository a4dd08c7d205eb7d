// How far ahead a draft reaches, in the form, on the chart and on the maps.
import test_tabs { BrowserTab, css, open_blank_tab, wait }
import time
import ./rules/calendar
import ./rules/desk { Desk }
import ./testing/opening { open_desk }
import ./testing/pressing { go_to }
import ./testing/reading { bars }

with test_tabs

// `hours` is how far ahead `end` is, and `last` is the hour that ends then.
table Start | utc: Str               | now: Str    | hours: Int | last: Str   | end: Str {
  morning   | "2027-03-01T09:00:00Z" | "Mon 10:00" | 44         | "Wed 05:00" | "Wed 06:00"
  night     | "2027-03-02T00:00:00Z" | "Tue 01:00" | 47         | "Wed 23:00" | "Thu 00:00"
  spring    | "2027-03-26T23:00:00Z" | "Sat 00:00" | 47         | "Sun 23:00" | "Mon 00:00"
  autumn    | "2027-10-29T22:00:00Z" | "Sat 00:00" | 49         | "Sun 23:00" | "Mon 00:00"
}

fn empty_desk(start: Start) -> BrowserTab {
  hour = calendar.hour_of(time.parse(start.utc) else panic("not a time"))
  tab = open_desk(Desk(hour))
  go_to(tab, "Draft")
  tab
}

test "the form reaches the end of tomorrow or 44 hours ahead, and so do the chart and the maps" {
  start = Start.all[each(0..Start.all.size)]
  tab = empty_desk(start)
  tab.click("New wind warning")
  expect tab.texts(css(".hours label:first-child option:last-child")) == [start.last]
  expect tab.texts(css(".hours label:last-child option:last-child")) == [start.end]
  tab.type("Until", start.end)
  expect bars(tab, "oslo") == ["{start.now} – {start.end}: Yellow added"]

  expect tab.attribute("Hour on the maps", "max") == "{start.hours + 3}"
  tab.type("Hour on the maps", "{start.hours + 3}")
  expect tab.attribute("Hour on the maps", "aria-valuetext") == start.last
  expect tab.count(css("figure path[data-level=yellow]")) == 1
}

// Drags along Oslo's row, from some hours after now to beyond the chart's end.
fn drag_off_the_end(tab: BrowserTab, start: Start, from: F64) {
  plot = tab.bounding_box(css("#plot"))
  down = plot.height * 11.5 / 15.0
  tab.point_at(css("#plot"), (from + 4.0) / F64(start.hours + 4) * plot.width, down)
  tab.pointer_down()
  tab.point_at(css("#plot"), plot.width + 100.0, down)
  tab.pointer_up()
}

type Drag = draw | pull | move

test "a warning is drawn, pulled or moved just as far, and its bar then ends with the chart" {
  set_time_limit(120s)
  start = Start.all[each(0..Start.all.size)]
  tab = empty_desk(start)
  tab.resize(1440, 900)
  for drag in Drag.all {
    if drag != :draw { tab.click("New wind warning") }
    drag_off_the_end(tab, start, if drag == :pull { 5.8 } else { 2.5 })
    expect tab.texts(css(".open .names small"))[0].ends_with(start.end.cut(' ').1 else "?")

    (plot, bar) = (tab.bounding_box(css("#plot")), tab.bounding_box(css(".bar")))
    hours = match drag {
      :draw => start.hours - 2
      :pull => start.hours
      :move => 6
    }

    expect (bar.x + bar.width - plot.x - plot.width).abs() < 1.0
    expect (bar.width / plot.width * F64(start.hours + 4)).round() == F64(hours)
    tab.click("Remove")
  }
}

test "an open page reaches a day further at midnight" {
  tab = open_blank_tab()
  wait(13h + 59m)
  tab.visit("/")
  go_to(tab, "Draft")
  tab.click("New wind warning")
  expect tab.texts(css(".hours label:last-child option:last-child")) == ["Wed 19:00"]
  wait(2m)
  expect tab.texts(css(".hours label:last-child option:last-child")) == ["Thu 00:00"]
}
