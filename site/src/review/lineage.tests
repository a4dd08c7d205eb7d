import test_tabs { BrowserTab, css }
import ../rules/draft { standard_wording }
import ../rules/notices { Notice }
import ../testing/opening { open_review, oslo }
import ../testing/pressing { go_to, sent_lines }
import ../testing/reading { labels }

with test_tabs

fn boxes(tab: BrowserTab) -> List<Text> { tab.texts(css(".wording .pair")) }

const first_button = css(".lineage + .wording .caption button")

fn in_force(lines: [Text]) -> List<Text> { lines.filter(line => line.starts_with("In force: ")) }

test "a red that takes over from a yellow sooner gets its own earlier words back" {
  mild = "Gusts of 20 m/s."
  tab = open_review(
    [
      oslo(:yellow, 14, 18, wording: mild),
      oslo(:red, 18, 22, wording: "Gusts of 40 m/s. Stay indoors."),
    ],
    [
      oslo(:yellow, 14, 17, wording: mild),
      oslo(:red, 17, 22, wording: "Gusts of 42 m/s. Stay indoors."),
    ],
  )
  shown = boxes(tab)
  tab.click(first_button)
  lines = sent_lines(tab)
  expect in_force(lines) == [
    "In force: Yellow wind, Mon 1 Mar 14:00–17:00. Gusts of 20 m/s.",
    "In force: Red wind, Mon 1 Mar 17:00–22:00. Gusts of 40 m/s. Stay indoors.",
  ]
  expect lines[0] == "URGENT: Wind warning raised"
  expect shown == ["Red Mon 17:00–22:00, in place of red Mon 18:00–22:00"]
}

fn yellow_with_a_core() -> List<Notice> { [oslo(:yellow, 10, 16), oslo(:orange, 12, 14)] }

test "a warning and its core that each go up a level can each keep their own words" {
  tab = open_review(yellow_with_a_core(), [oslo(:orange, 10, 16), oslo(:red, 12, 14)])
  outer = "Orange Mon 10:00–16:00, in place of yellow Mon 10:00–16:00"
  expect boxes(tab) == [outer, "Red Mon 12:00–14:00, in place of orange Mon 12:00–14:00"]
  tab.click(css(".wording + .wording .caption button"))
  expect boxes(tab) == [outer]
  tab.click("Keep the earlier wording")
  expect in_force(sent_lines(tab)) == [
    "In force: Orange wind, Mon 1 Mar 10:00–16:00. Strong gusts are expected. Secure loose objects.",
    "In force: Red wind, Mon 1 Mar 12:00–14:00. Very strong gusts are expected. Avoid exposed places. Ferries may be cancelled.",
  ]
}

test "a double click keeps one warning's words, and not the next one's as well" {
  tab = open_review(yellow_with_a_core(), [oslo(:orange, 10, 16), oslo(:red, 12, 14)])
  tab.double_click(first_button)
  expect boxes(tab) == ["Red Mon 12:00–14:00, in place of orange Mon 12:00–14:00"]
}

test "two warnings that swap their words are each shown as reworded" {
  tab = open_review(yellow_with_a_core(), [
    oslo(:yellow, 10, 16, wording: standard_wording(:wind, :orange)),
    oslo(:orange, 12, 14, wording: standard_wording(:wind, :yellow)),
  ])
  expect labels(tab) == ["Reworded"]
  expect boxes(tab) == [
    "Yellow Mon 10:00–16:00, in place of yellow Mon 10:00–16:00",
    "Orange Mon 12:00–14:00, in place of orange Mon 12:00–14:00",
  ]
  expect sent_lines(tab)[0] == "Wind warning reworded"
}

// Sends a yellow morning and a yellow afternoon, and merges them with the morning's words.
fn merged_with(afternoon: Str) -> BrowserTab {
  issued = [
    oslo(:yellow, 10, 14, wording: "Gusts of 20 m/s."),
    oslo(:yellow, 14, 18, wording: afternoon),
  ]
  tab = open_review(issued, issued)
  go_to(tab, "Draft")
  tab.click(css(".item .names small", text: "Mon 10:00–14:00"))
  tab.click("Merge with")
  tab.click("Yellow wind for Oslo, Mon 14:00")
  tab.click("Review 1 change")
  tab
}

test "a merger shows the wording that it drops, whichever that is" {
  bridges = "Gusts of 27 m/s. Bridges will close."
  tab = merged_with(bridges)
  expect labels(tab) == ["Reworded"]
  expect boxes(tab) == ["Yellow Mon 10:00–18:00, in place of yellow Mon 14:00–18:00"]
  is_kept = each(false, true)
  if is_kept {
    tab.click("Keep the earlier wording")
    expect boxes(tab) == ["Yellow Mon 10:00–18:00, in place of yellow Mon 10:00–14:00"]
  }

  lines = sent_lines(tab)
  wording = if is_kept { bridges } else { "Gusts of 20 m/s." }
  expect lines[0] == "Wind warning reworded"
  expect in_force(lines) == ["In force: Yellow wind, Mon 1 Mar 10:00–18:00. {wording}"]
}

test "a merger of two warnings with the same words is only restated" {
  tab = merged_with("Gusts of 20 m/s.")
  expect labels(tab) == ["Same level"] and tab.count(css(".wording")) == 0
  expect sent_lines(tab)[0] == "Wind warning restated"
}
