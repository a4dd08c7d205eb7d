import random
import test_tabs { BrowserTab, css, open_tab, wait }
import ./rules/desk { Desk, Work }
import ./rules/desks { send_all }
import ./testing/pressing { accept_the_rest, discard, go_to, open_warning, send }
import ./testing/reading { bars, progress }
import ./testing/storing { saved, store }

with test_tabs

test "the keys walk through the review, and one that's held down decides just one change" {
  tab = open_tab("/")
  tab.key_down("a")
  tab.key_repeat("a")
  tab.key_up("a")
  for key in ["n", "k", "p", "p"] { tab.press(key) }
  expect progress(tab)[..4] == ["Accepted", "To decide", "Kept", "To decide"]
  expect tab.texts(css(".open .names small")) == ["Telemark and Buskerud"]
}

test "the keys decide nothing outside the review" {
  tab = open_tab("/")
  go_to(tab, "Messages")
  tab.press("a")
  go_to(tab, "Review")
  expect tab.is_visible("0 of 8 decided")
}

test "undoing an edit brings back the decision that it had voided" {
  tab = open_tab("/")
  tab.click("Accept change")
  tab.press("w")
  open_warning(tab, "Red wind for Vestland")
  tab.click("Remove")
  go_to(tab, "Review")
  expect tab.is_visible("0 of 8 decided")
  tab.press("ctrl+z")
  expect tab.is_visible("1 of 8 decided")
  tab.click("Redo")
  expect bars(tab, "vestland") == ["Tue 00:00–14:00: Orange lifted"]
}

test "a run of typing is one step" {
  tab = open_tab("/")
  open_warning(tab, "Red wind for Vestland")
  for typed in ["H", "Hu", "Hurricane."] { tab.type("Wording", typed) }
  tab.click("Undo")
  expect tab.value("Wording").starts_with("Westerly gusts of 42") and tab.is_disabled("Undo")
}

test "undo goes back 200 steps and no more" {
  set_time_limit(120s)
  tab = open_tab("/")
  for _ in 0..201 { tab.click("Accept for Vestland") }
  for _ in 0..200 {
    expect tab.is_enabled("Undo")
    tab.click("Undo")
  }

  expect tab.is_disabled("Undo") and tab.attribute("Accept for Vestland", "aria-pressed") == "true"
}

test "undo doesn't reach into hours that have passed since" {
  tab = open_tab("/")
  tab.click("Snow")
  open_warning(tab, "Yellow snow for Troms")
  tab.click("Red")
  wait(61m)
  tab.click("Undo")
  expect bars(tab, "troms")
    == ["Mon 08:00–11:00: Orange (past)", "Mon 11:00–22:00: Lowered from orange to yellow"]
}

test "undo can't take back a bulletin, or erase another tab's work" {
  (tab, other) = (open_tab("/"), open_tab("/"))
  other.click("Accept minor changes")
  expect other.is_enabled("Undo")
  accept_the_rest(tab)
  expect other.is_disabled("Undo") and tab.is_enabled("Undo")
  send(tab)
  expect tab.is_disabled("Undo")
}

test "a discarded draft can be brought back after another tab has noticed the hour" {
  // Each tab looks at the clock every ten seconds from when it opened, so the idle one is first.
  _ = open_tab("/")
  wait(3s)
  tab = open_tab("/")
  discard(tab)
  wait(1h)
  expect tab.is_enabled("Undo")
  tab.click("Undo")
  expect tab.is_visible("0 of 8 decided")
}

test "typing can be undone even if its first key changed nothing" {
  tab = open_tab("/")
  open_warning(tab, "Red wind for Vestland")
  tab.click("Orange")
  tab.fire_event("Wording", "input")
  tab.type("Wording", "Gales.")
  tab.click("Undo")
  expect tab.value("Wording").starts_with("Westerly gusts of 42")
  expect tab.attribute("Orange", "aria-pressed") == "true"
}

type Move = toggle_oslo | type_words | press_idle_key | let_an_hour_pass

fn save_next_hour_elsewhere(tab: BrowserTab) {
  var desk = saved(tab)
  desk.advance(desk.record.now + 1)
  store(tab, desk)
}

test "undo goes back through each edit and run of typing, while another tab saves the hours" {
  set_time_limit(120s)
  var dice = random.new(each(0..8))
  tab = open_tab("/")
  open_warning(tab, "Red wind for Vestland")

  var earlier = List<Work>(), was_typing = false
  for at in 0..8 {
    (move, before) = (Move.all[dice.below(Move.all.size)], saved(tab).work)
    match move {
      :toggle_oslo => tab.click("Oslo")
      :type_words => tab.type("Wording", "{at}")
      :press_idle_key => tab.fire_event("Wording", "input")
      :let_an_hour_pass => save_next_hour_elsewhere(tab)
    }

    if saved(tab).work == before { continue }
    is_typing = move != :toggle_oslo
    if not (is_typing and was_typing) { earlier.push(before) }
    was_typing = is_typing
  }

  for work in reverse earlier {
    tab.click("Undo")
    expect saved(tab).work == work
  }

  expect tab.is_disabled("Undo")
}

test "undo doesn't erase work that another tab saved just before an edit" {
  tab = open_tab("/")
  tab.click("Accept change")
  var desk = saved(tab)
  desk.decide(desk.undecided_minor(), :accept)
  store(tab, desk, is_heard: false)
  tab.click("Accept change")
  tab.click("Undo")
  expect tab.is_visible("2 of 8 decided") and tab.is_disabled("Undo")
}

test "undo doesn't reach back past a sending that this tab was slow to hear of" {
  tab = open_tab("/")
  open_warning(tab, "Red wind for Vestland")
  tab.click("Oslo")

  // With nothing decided beforehand, sending leaves the work just as it was.
  var sent = saved(tab)
  send_all(edit sent)
  store(tab, sent, is_heard: false)
  if each(false, true) { tab.click("Agder") }
  tab.click("Undo")
  expect saved(tab) == sent and tab.is_disabled("Undo")
}

type Elsewhere = decides | redraws | sends

test "neither Undo nor Redo changes what another tab has saved, heard of or not" {
  tab = open_tab("/")
  open_warning(tab, "Red wind for Vestland")
  for district in ["Oslo", "Agder"] { tab.click(district) }
  tab.click("Undo")

  var desk = saved(tab)
  match Elsewhere.all[each(0..Elsewhere.all.size)] {
    :decides => desk.decide(desk.undecided_minor(), :accept)
    :redraws => desk.redraft(draft => draft.apply(1, :remove))
    :sends => send_all(edit desk)
  }

  store(tab, desk, is_heard: each(false, true))
  tab.press(each("ctrl+z", "ctrl+shift+z"))
  expect saved(tab) == desk and tab.is_disabled("Undo") and tab.is_disabled("Redo")
}
