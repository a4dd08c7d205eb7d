import test_tabs { BrowserTab, css }
import ./handing/taking { after_sending_all }
import ./reading { numbers_shown, press_repeat }

with test_tabs

fn refusals(tab: BrowserTab) -> List<Text> { tab.texts(css("[data-kind=error]")) }

fn expect_uncovered(tab: BrowserTab) {
  question = tab.bounding_box(css("dialog"))
  for notice in tab.bounding_boxes(css(".toast, #notices")) { expect not notice.overlaps(question) }
}

test "of seven refused repeats only the last shows, and it doesn't cover the next question" {
  set_time_limit(120s)
  tab = after_sending_all()
  for number in 1..=7 { press_repeat(tab, number) }
  expect refusals(tab).size == 1
    and tab.is_visible("Nothing was sent, since no. 7 has been replaced in all its districts.")

  press_repeat(tab, 8)
  for width in [390, 768, 1024, 1280] {
    tab.resize(width, 768)
    expect_uncovered(tab)
  }

  tab.click("Send")
  expect numbers_shown(tab)[0] == 19 and tab.texts(css("#message-19 .audience")) == ["To Innlandet"]
  expect refusals(tab).is_empty()
}
