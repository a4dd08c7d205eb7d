import test_tabs { BrowserTab, css, open_tab }
import ../rules/weather { District }
import ../testing/pressing { go_to }
import ../testing/reading { bars }

with test_tabs

// `hours` count from now, which is Monday at 10:00.
fn point_at_cell(tab: BrowserTab, district: District, hours: F64) {
  plot = tab.bounding_box(css("#plot"))
  tab.point_at(
    css("#plot"),
    (hours + 4.0) / 48.0 * plot.width,
    (F64(Int(district)) + 0.5) / 15.0 * plot.height,
  )
}

fn start_drag(tab: BrowserTab, from: (District, F64), to: (District, F64)) {
  point_at_cell(tab, from.0, from.1)
  tab.pointer_down()
  point_at_cell(tab, to.0, to.1)
}

fn drag_across(tab: BrowserTab, from: (District, F64), to: (District, F64)) {
  start_drag(tab, from, to)
  tab.pointer_up()
}

fn drafting() -> BrowserTab {
  tab = open_tab("/")
  tab.resize(1440, 900)
  go_to(tab, "Draft")
  tab
}

test "dragging over empty hours draws a warning, which stops at the present" {
  tab = drafting()
  drag_across(tab, (:buskerud, 5.5), (:oslo, -2.5))
  expect tab.texts(css(".open .names"))
    == ["Yellow wind for Oslo, Akershus and Buskerud Mon 10:00–16:00"]
  drag_across(tab, (:innlandet, -3.5), (:innlandet, -0.5))
  expect bars(tab, "innlandet").is_empty()
}

test "a warning is moved by its middle and pulled by its ends, but never into the past" {
  tab = drafting()
  drag_across(tab, (:vestland, 20.5), (:vestland, 22.5))
  expect tab.texts(css(".open .names small")) == ["Tue 02:00–16:00"]
  drag_across(tab, (:vestland, 29.8), (:vestland, 32.8))
  drag_across(tab, (:vestland, 16.2), (:vestland, 15.2))
  expect tab.texts(css(".open .names small")) == ["Tue 01:00–19:00"]
  drag_across(tab, (:vestland, 25.5), (:vestland, -3.5))
  expect tab.texts(css(".open .names small")) == ["Mon 10:00 – Tue 04:00"]
  drag_across(tab, (:vestland, 17.8), (:vestland, -3.5))
  expect tab.texts(css(".open .names small")) == ["Mon 10:00–11:00"]
}

test "Shift draws a higher warning on top of another" {
  tab = drafting()
  tab.key_down("shift")
  drag_across(tab, (:agder, 18.5), (:agder, 20.5))
  expect bars(tab, "agder").has("Tue 04:00–07:00: Raised from orange to red")
}

test "a drag shows as it goes, and Escape calls it off" {
  tab = drafting()
  start_drag(tab, (:oslo, 2.5), (:oslo, 4.5))
  expect bars(tab, "oslo") == ["Mon 12:00–15:00: Yellow added"]
  tab.press("escape")
  tab.pointer_up()
  expect bars(tab, "oslo").is_empty()
}

test "in the review, pointing reads out an hour, and a click opens its change but draws nothing" {
  tab = open_tab("/")
  tab.resize(1440, 900)
  point_at_cell(tab, :more, 5.5)
  expect tab.texts(css(".readout")) == ["Møre og Romsdal, Mon 15:00–16:00: Yellow lifted"]
  drag_across(tab, (:more, 5.5), (:oslo, 9.5))
  expect tab.texts(css(".open .names small")) == ["Trøndelag and Møre og Romsdal"]
  expect tab.count(css(".ring[data-row=more]")) == 1 and bars(tab, "oslo").is_empty()
  tab.click("Keep for Trøndelag")
  expect tab.count(css(".kept")) == 1 and tab.count(css(".kept[data-row=trondelag]")) == 1
  expect bars(tab, "trondelag")[1..] == ["Mon 10:00–20:00: Yellow"] and bars(tab, "more").size == 3
}

test "on a narrow screen, the chart stays under the pointer for the whole of a drag" {
  tab = drafting()
  tab.resize(900, 700)
  drag_across(tab, (:vestland, 20.5), (:vestland, 22.5))
  expect tab.texts(css(".open .names small")) == ["Tue 02:00–16:00"]
}

test "a touch that the browser takes over for scrolling draws nothing" {
  tab = drafting()
  plot = tab.bounding_box(css("#plot"))
  tab.finger_down(css("#plot"), plot.width * 0.5, plot.height * 0.98)
  tab.finger_move(css("#plot"), plot.width * 0.7, plot.height * 0.98)
  expect bars(tab, "innlandet").size == 1
  tab.cancel_touch()
  expect bars(tab, "innlandet").is_empty() and tab.is_disabled("Undo")
}
