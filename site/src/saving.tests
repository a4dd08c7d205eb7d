// What the page does when the browser has little or no room left to save the desk.
import test_tabs { BrowserTab, css, open_tab, wait }
import ./reading { accept_the_rest, bars, go_to, numbers_shown, progress, send }

with test_tabs

const unsaved = "Nothing was sent, since the desk couldn't be saved."

// The example, with all eight changes accepted, after a try at sending with no room to save.
fn refused_tab() -> BrowserTab {
  tab = open_tab("/")
  accept_the_rest(tab)
  tab.set_storage_full(true)
  send(tab)
  tab
}

fn expect_nothing_sent(tab: BrowserTab) {
  go_to(tab, "Sent")
  expect tab.texts(css(".bulletin h2")) == ["Bulletin 1 Mon 1 Mar 04:00"]
  tab.click("Wind")
  expect bars(tab, "vestland") == ["Tue 00:00–14:00: Orange"]
  go_to(tab, "Review")
  expect progress(tab) == List.filled(8, Text("Accepted"))
}

test "a bulletin that can't be saved isn't sent, and goes out once there's room" {
  tab = refused_tab()
  expect not tab.is_visible("Sent 10 messages.") and tab.is_visible(unsaved)
  expect_nothing_sent(tab)

  is_reloaded = each(false, true)
  if is_reloaded {
    tab.reload()
    expect_nothing_sent(tab)
  }

  tab.set_storage_full(false)
  send(tab)
  expect tab.is_visible("Sent 10 messages.")
  tab.reload()
  go_to(tab, "Sent")
  expect tab.count(css(".bulletin")) == 2
  expect numbers_shown(tab) == [9, 10, 11, 12, 13, 14, 15, 16, 17, 18, 1, 2, 3, 4, 5, 6, 7, 8]
}

test "the page says that nothing was sent until she dismisses it, and Undo still works" {
  tab = refused_tab()
  wait(10m)
  expect tab.is_visible(unsaved)
  tab.click(css("[data-kind=error] button"))
  expect not tab.is_visible(unsaved)
  tab.click("Undo")
  go_to(tab, "Review")
  expect tab.is_visible("7 of 8 decided")
}
