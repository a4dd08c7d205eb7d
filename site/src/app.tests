import test_tabs { css, open_tab, wait }
import ./testing/pressing { go_to }
import ./testing/reading { bars }

with test_tabs

test "the chart shows the change for each district and hour" {
  tab = open_tab("/")
  expect bars(tab, "vestland") == ["Tue 00:00–14:00: Raised from orange to red"]
  expect tab.attribute(css("[data-district=vestland] .was"), "data-level") == "orange"
  expect tab.attribute(css("[data-district=vestland] .is"), "data-level") == "red"
  expect bars(tab, "agder") == ["Tue 00:00–14:00: Orange", "Tue 14:00–19:00: Orange added"]
  expect bars(tab, "more") == [
    "Mon 07:00–10:00: Yellow (past)",
    "Mon 10:00–15:00: Yellow",
    "Mon 15:00–20:00: Yellow lifted",
  ]
  expect bars(tab, "nordland") == ["Mon 18:00 – Tue 06:00: Yellow, reworded"]
  expect bars(tab, "oslo").is_empty()

  tab.click("Snow")
  expect bars(tab, "troms")
    == ["Mon 08:00–10:00: Orange (past)", "Mon 10:00–22:00: Lowered from orange to yellow"]
  expect bars(tab, "telemark") == [
    "Tue 02:00–08:00: Yellow",
    "Tue 08:00–16:00: Raised from yellow to orange",
    "Tue 16:00–22:00: Yellow",
  ]
}

test "a bar is drawn at its hours" {
  tab = open_tab("/")
  (plot, bar) =
    (tab.bounding_box(css("#plot")), tab.bounding_box(css("[data-district=vestland] .bar")))
  hour_width = plot.width / 48.0
  expect ((bar.x - plot.x) / hour_width).round() == 18.0
    and (bar.width / hour_width).round() == 14.0
}

test "hours pass into the past as they were issued, while the page is open or closed" {
  tab = open_tab("/")
  tab.click("Snow")
  wait(61m)
  expect bars(tab, "troms")
    == ["Mon 08:00–11:00: Orange (past)", "Mon 11:00–22:00: Lowered from orange to yellow"]
  tab.close()
  wait(3h)
  later = open_tab("/")
  later.click("Snow")
  expect bars(later, "troms")
    == ["Mon 10:00–14:00: Orange (past)", "Mon 14:00–22:00: Lowered from orange to yellow"]
}

test "every step fits a phone" {
  tab = open_tab("/")
  tab.resize(360, 740)
  tab.click("Accept change")
  for step in ["Draft", "Review", "Messages", "Sent"] {
    go_to(tab, step)
    expect not tab.overflows_horizontally(css("html"))
  }
}

test "the page survives random use" {
  set_time_limit(120s)
  open_tab("/").run_random_steps(150)
}
