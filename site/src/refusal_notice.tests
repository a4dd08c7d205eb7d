import test_tabs { BrowserTab, css, open_tab }
import ./testing/opening { after_sending_all, open_review, oslo }
import ./testing/pressing { choose, empty_the_desk, give, go_to, handed_over, press_repeat, repeat }
import ./testing/reading { numbers_shown }

with test_tabs

fn refusals(tab: BrowserTab) -> List<Text> { tab.texts(css("[data-kind=error]")) }

fn expect_uncovered(tab: BrowserTab) {
  (question, notices) = (tab.bounding_box(css("dialog")), css(".toast, #notices"))
  expect not tab.is_visible(notices)
    or not tab.bounding_boxes(notices).any(it => it.overlaps(question))
}

test "of seven refused repeats only the last shows, and it doesn't cover the next question" {
  set_time_limit(120s)
  tab = after_sending_all()
  for number in 1..=7 { press_repeat(tab, number) }
  expect refusals(tab).size == 1
    and tab.is_visible("Nothing was sent, since no. 7 has been replaced in all its districts.")

  press_repeat(tab, 8)
  for width in [390, 768, 1024, 1280] {
    tab.resize(width, 768)
    expect_uncovered(tab)
  }

  tab.click("Send")
  expect numbers_shown(tab)[0] == 19 and tab.texts(css("#message-19 .audience")) == ["To Innlandet"]
  expect refusals(tab).is_empty()
}

test "a refusal replaces the one before, whatever each is about" {
  tab = open_tab("/")
  tab.set_storage_full(true)
  for _ in 0..2 {
    give(tab, "")
    expect refusals(tab).size == 1 and refusals(tab)[0].starts_with("Nothing was taken over")
    repeat(tab, 1)
    expect refusals(tab).size == 1 and refusals(tab)[0].starts_with("Nothing was sent")
  }
}

test "a refusal outlasts a handover, and goes once a repeat is sent" {
  tab = open_tab("/")
  file = handed_over(tab)
  for number in 1..=3 { repeat(tab, number) }
  give(tab, file)
  expect tab.is_visible(
    "Nothing was taken over, since the file is older than this desk. It lacks Bulletins 2 to 4. An empty desk could take it."
  )

  replaced = "Nothing was sent, since no. 1 has been replaced in all its districts."
  press_repeat(tab, 1)
  expect refusals(tab).size == 1 and tab.is_visible(replaced)
  choose(tab, "Hand over")
  expect tab.is_visible("Give desk-2027-03-01-1000.json to the next shift.")
  expect refusals(tab).size == 1 and tab.is_visible(replaced)

  repeat(tab, 9)
  expect tab.is_visible("Repeated no. 9 as no. 12.") and refusals(tab).is_empty()
}

test "starting over takes a refusal away only if the desk was unread, whatever its reason" {
  tab = open_tab("/")
  is_unread = each(false, true)
  if is_unread { tab.store(:local, "desk", "\{ damaged") }
  give(tab, "")
  expect refusals(tab).size == 1
  empty_the_desk(tab)
  expect refusals(tab).size == if is_unread { 0 } else { 1 }
}

type Asking = send | repeat | take_over | invent | discard | skip | start_over

test "no kind of notice covers any question, at any width, and they're all there after a no" {
  set_time_limit(120s)
  tab = open_review([oslo(:yellow, 12, 20)], [oslo(:red, 12, 20)])
  tab.set_storage_full(true)
  tab.click("Accept change")
  give(tab, "")
  file = handed_over(tab)
  match each(Asking.all) {
    :send => {
      go_to(tab, "Messages")
      tab.click("Send 1 message")
    }
    :repeat => press_repeat(tab, 1)
    :take_over => give(tab, file)
    :invent => choose(tab, "Invent a new forecast")
    :discard => choose(tab, "Discard the draft")
    :skip => choose(tab, "Let 3 hours pass…")
    :start_over => choose(tab, "Start with an empty desk…")
  }

  // So low a window leaves a notice nowhere else to go.
  for width in [320, 390, 768, 1024, 1280, 1920] {
    tab.resize(width, 320)
    expect_uncovered(tab)
  }

  tab.click("Cancel")
  expect refusals(tab).size == 1
    and tab.is_visible("Your changes couldn't be saved on this device.")
}
