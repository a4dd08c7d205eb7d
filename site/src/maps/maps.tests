import test_tabs { BrowserTab, css, open_tab, wait }

with test_tabs

fn colored(tab: BrowserTab, level: Str) -> List<Int> {
  List.filled_by(3, at => tab.count(css("figure:nth-child({at + 1}) path[data-level={level}]")))
}

test "the maps open on the first change, and the third follows her decision" {
  tab = open_tab("/")
  expect tab.attribute("Hour on the maps", "aria-valuetext") == "Tue 00:00"
  expect colored(tab, "red") == [0, 1, 0] and colored(tab, "orange") == [3, 2, 3]
  expect tab.attribute(css("figure path[data-level=red]"), "d") == norway.outline(:vestland)
  tab.click("Accept for Vestland")
  expect colored(tab, "red") == [0, 1, 1]
}

test "a past hour is the same on all three maps" {
  tab = open_tab("/")
  tab.click("Snow")
  tab.type("Hour on the maps", "3")
  expect colored(tab, "orange") == [1, 1, 1]
  tab.type("Hour on the maps", "4")
  expect colored(tab, "orange") == [1, 0, 1]
}

test "playing stops at the end of the chart, and starts again from now" {
  tab = open_tab("/")
  tab.click("Play the hours")
  wait(20s)
  expect tab.attribute("Hour on the maps", "aria-valuetext") == "Wed 05:00"
  tab.click("Play the hours")
  wait(600ms)
  tab.click("Pause")
  wait(5s)
  expect tab.attribute("Hour on the maps", "aria-valuetext") == "Mon 12:00"
}
