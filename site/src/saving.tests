// What the page does when the browser has little or no room left to save the desk.
import json
import random
import test_tabs { BrowserTab, css, open_tab, wait }
import ./rules/desk { Desk }
import ./rules/desks { draw, issue }
import ./rules/messages { Bulletin }
import ./rules/samples { wind }
import ./testing/opening { open_desk, this_hour }
import ./testing/pressing {
  accept_the_rest, go_to, open_warning, restart_the_example, send, send_a_warning, skip_three_hours,
}
import ./testing/reading { bars, numbers_shown, progress, titles }
import ./testing/sentences { unsaved }
import ./testing/storing { saved, store }

with test_tabs

// The example, with all eight changes accepted, after a try at sending with no room to save.
fn refused_tab() -> BrowserTab {
  tab = open_tab("/")
  accept_the_rest(tab)
  tab.set_storage_full(true)
  send(tab)
  tab
}

fn expect_nothing_sent(tab: BrowserTab) {
  go_to(tab, "Sent")
  expect titles(tab) == ["Bulletin 1 Mon 1 Mar 04:00"]
  tab.click("Wind")
  expect bars(tab, "vestland") == ["Tue 00:00–14:00: Orange"]
  go_to(tab, "Review")
  expect progress(tab) == List.filled(8, Text("Accepted"))
}

test "a bulletin that can't be saved isn't sent, and goes out once there's room" {
  tab = refused_tab()
  expect not tab.is_visible("Sent 10 messages.") and tab.is_visible(unsaved)
  expect_nothing_sent(tab)

  is_reloaded = each(false, true)
  if is_reloaded {
    tab.reload()
    expect_nothing_sent(tab)
  }

  tab.set_storage_full(false)
  send(tab)
  expect tab.is_visible("Sent 10 messages.")
  tab.reload()
  go_to(tab, "Sent")
  expect tab.count(css(".bulletin")) == 2
  expect numbers_shown(tab) == [9, 10, 11, 12, 13, 14, 15, 16, 17, 18, 1, 2, 3, 4, 5, 6, 7, 8]
}

test "the page says that nothing was sent until she dismisses it, and Undo still works" {
  tab = refused_tab()
  wait(10m)
  expect tab.is_visible(unsaved)
  tab.click(css("[data-kind=error] button"))
  expect not tab.is_visible(unsaved)
  tab.click("Undo")
  go_to(tab, "Review")
  expect tab.is_visible("7 of 8 decided")
}

test "every notice that nothing was sent goes once a later try works" {
  tab = refused_tab()
  for _ in 0..each(0, 2) { send(tab) }
  go_to(tab, "Draft")
  wait(10m)
  expect tab.is_visible(unsaved)
  tab.set_storage_full(false)
  send(tab)
  expect tab.is_visible("Sent 10 messages.") and not tab.screen().contains("Nothing was sent")
}

test "the notice that nothing was sent leaves the button free for another try" {
  tab = refused_tab()
  if each(false, true) { tab.scroll_by(css(".maps"), 0, 400) }
  expect not tab.bounding_box(css("[data-kind=error]"))
    .overlaps(tab.bounding_box("Send 10 messages"))
}

test "taking back a bulletin that wasn't saved doesn't erase one that another tab has sent" {
  // A tab with decisions that it couldn't save stops following the other.
  (tab, other) = (open_tab("/"), open_tab("/"))
  tab.set_storage_full(true)
  accept_the_rest(tab)
  tab.set_storage_full(false)
  other.click("Keep as issued")
  accept_the_rest(other)
  send(other)
  sent = saved(other).record
  send(tab)
  expect tab.is_visible(unsaved) and sent.bulletins.size == 2 and saved(tab).record == sent
}

test "a tab whose bulletin wasn't saved goes on following the other" {
  (tab, other) = (refused_tab(), open_tab("/"))
  other.set_storage_full(false)
  send(other)
  expect tab.is_disabled("Send 0 messages")
}

type Move = fill_storage | make_room | reload | undo | let_hours_pass | send_a_warning

fn numbers_in(bulletins: [Bulletin]) -> List<Int> {
  bulletins.flat_map(bulletin => bulletin.messages).map(message => message.number)
}

test "whatever two tabs do as storage fills and clears, all that's shown as sent stays saved" {
  set_time_limit(120s)
  var dice = random.new(each(0..6))
  tabs = [open_tab("/"), open_tab("/")]
  store(tabs[0], Desk(saved(tabs[0]).record.now))
  tabs[1].reload()

  for at in 0..9 {
    (tab, before) = (tabs[dice.below(2)], saved(tabs[0]).record.bulletins)
    move = if at % 3 == 2 { :send_a_warning } else { Move.all[dice.below(Move.all.size)] }
    match move {
      :fill_storage => tab.set_storage_full(true)
      :make_room => tab.set_storage_full(false)
      :reload => tab.reload()
      :undo => tab.press("ctrl+z")
      :let_hours_pass => skip_three_hours(tab)
      :send_a_warning => {
        send_a_warning(tab, "{at}")
        is_saved = saved(tab).record.bulletins.size > before.size
        expect tab.is_visible("Sent 1 message.") == is_saved and tab.is_visible(unsaved) != is_saved
        tab.click(css("[data-kind] button"))
      }
    }

    after = saved(tab).record.bulletins
    expect after.starts_with(before)
    expect numbers_in(after) == List.filled_by(after.size, earlier => earlier + 1)
    for reader in tabs {
      go_to(reader, "Sent")
      expect numbers_in(after).starts_with(numbers_shown(reader).reversed())
    }
  }
}

// Opens a desk that's saved in just so many bytes, most of them in ten long-winded bulletins. One
// new warning is drafted.
fn open_desk_of(bytes: Int) -> BrowserTab {
  now = this_hour()
  var desk = Desk(now - 10)
  for hour in now - 10..now {
    wording = "x".repeat(bytes / 20 - 300)
    issue(edit desk, [wind(:agder, :yellow, hour, hour + 1, wording: wording)])
    desk.advance(hour + 1)
  }

  draw(edit desk, [wind(:oslo, :red, now, now + 6, wording: "")])
  desk.work.draft.apply(1, :reword("x".repeat(bytes - json.encode(desk).size)))
  open_desk(desk)
}

fn is_warned(tab: BrowserTab) -> Bool { tab.count(css(".nearly-full")) > 0 }

test "a desk of 4.5 MB says on every step that it's nearly full, until she starts over" {
  set_time_limit(120s)
  tab = open_desk_of(4_500_000)
  accept_the_rest(tab)
  for step in ["Draft", "Review", "Messages", "Sent"] {
    go_to(tab, step)
    expect tab.has_text(
      css(".nearly-full"),
      "The desk is nearly full. Once it's full, nothing can be sent until you start over",
    )
  }

  send(tab)
  expect tab.is_visible("Sent 1 message.") and saved(tab).record.bulletins.size == 11
  expect is_warned(tab)
  restart_the_example(tab)
  expect not is_warned(tab)
}

test "a desk of 3.5 MB isn't nearly full" {
  set_time_limit(120s)
  expect not is_warned(open_desk_of(3_500_000))
}

test "the notice comes as soon as the saved desk passes 4,000,000 bytes" {
  set_time_limit(120s)
  tab = open_desk_of(4_000_000)
  open_warning(tab, "Red wind for Oslo")
  expect not is_warned(tab)
  tab.click("Orange")
  expect is_warned(tab)
}
