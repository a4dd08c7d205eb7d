import test_tabs { BrowserTab, open_tab, wait }
import ../testing/opening { open_review, oslo }
import ../testing/pressing {
  accept_the_rest, choose, discard, give, go_to, handed_over, question_before_repeating,
  question_before_sending, repeat, restart_the_example, send, send_a_warning, skip_three_hours,
}
import ../testing/sentences { reminded, usual_question }
import ../testing/storing { saved }

with test_tabs

test "handing over downloads the whole desk and alters nothing, even when storage is full" {
  tab = open_tab("/")
  tab.click("Accept change")
  desk = saved(tab)
  tab.set_storage_full(each(false, true))
  file = handover.read(handed_over(tab)) else panic("the file is damaged")
  expect tab.downloads().map(it => it.name) == ["desk-2027-03-01-1000.json"]
  expect file.record == desk.record and file.draft.notices(desk.record.now) == desk.drafted()
  expect saved(tab) == desk and tab.is_visible("1 of 8 decided") and tab.is_enabled("Undo")
}

test "the file is named for the desk's own date and hour, in Norway" {
  tab = open_tab("/")
  wait(11h)
  skip_three_hours(tab)
  choose(tab, "Hand over")
  expect tab.downloads()[0].name == "desk-2027-03-02-0000.json"
}

test "the question before sending says when the desk was handed over, until it sends changes" {
  (tab, other) = (open_tab("/"), open_tab("/"))
  choose(tab, "Hand over")
  wait(1h)
  tab.reload()
  tab.click("Keep as issued")
  expect question_before_sending(tab) == reminded and question_before_sending(other) == reminded

  tab.set_storage_full(true)
  send(tab)
  tab.set_storage_full(false)
  expect question_before_sending(tab) == reminded

  send(tab)
  expect tab.is_visible("Sent 8 messages.")
  tab.reload()
  expect question_before_sending(tab) == usual_question
}

test "a repeat leaves the reminder on, and sending changes ends it" {
  tab = open_tab("/")
  choose(tab, "Hand over")
  repeat(tab, 5)
  var questions: List<Text> = [question_before_repeating(tab, 9)]
  tab.reload()
  questions.push(question_before_repeating(tab, 9))
  questions.push(question_before_sending(tab))
  for question in questions {
    expect question.contains("This desk was handed over on Mon 1 Mar at 10:00")
    expect question.contains("the other desk may have changed the warnings since")
  }

  send(tab)
  expect question_before_repeating(tab, 10).ends_with("Nothing from the draft is sent.")
}

test "starting over ends the reminder" {
  tab = open_tab("/")
  choose(tab, "Hand over")
  restart_the_example(tab)
  if each(false, true) { tab.reload() }
  expect question_before_sending(tab) == usual_question
}

test "a reminder that couldn't be saved is still given, and is saved once there's room" {
  tab = open_tab("/")
  tab.set_storage_full(true)
  choose(tab, "Hand over")
  wait(5s)
  expect question_before_sending(tab) == reminded
  tab.set_storage_full(false)
  wait(2s)
  tab.reload()
  expect question_before_sending(tab) == reminded
}

test "a tab that handed over on full storage goes on following the other" {
  (tab, other) = (open_tab("/"), open_tab("/"))
  tab.set_storage_full(true)
  choose(tab, "Hand over")
  tab.set_storage_full(false)
  other.click("Keep as issued")
  accept_the_rest(other)
  send(other)
  go_to(tab, "Messages")
  tab.click("Go on reviewing")
  expect tab.is_visible("0 of 1 decided") and question_before_sending(tab) == usual_question
}

test "the file has the edits that a tab couldn't save, unless it has missed a bulletin" {
  (tab, other) = (open_tab("/"), open_tab("/"))
  tab.set_storage_full(true)
  discard(tab)
  file = handover.read(handed_over(tab)) else panic("the file is damaged")
  expect Set.of(file.draft.notices(file.record.now)) == Set.of(file.record.in_force())

  tab.set_storage_full(false)
  accept_the_rest(other)
  send(other)
  expect handover.read(handed_over(tab))?.record.bulletins.size == 2
}

// All that can be done to a desk, and whether the reminder outlasts it.
table Move        | keeps_reminder: Bool {
  draft_a_warning | true
  let_hours_pass  | true
  reload          | true
  repeat_newest   | true
  send_changes    | false
  take_over       | false
  start_over      | false
}

test "only sending changes, taking over and starting over end the reminder, in any tab" {
  set_time_limit(120s)
  warnings = [oslo(:orange, 12, 20)]
  (tab, other) = (open_review(warnings, warnings), open_tab("/"))
  choose(other, "Hand over")
  move = each(Move.all)
  match move {
    :draft_a_warning => {
      go_to(tab, "Draft")
      tab.click("New wind warning")
    }
    :let_hours_pass => skip_three_hours(tab)
    :reload => tab.reload()
    :repeat_newest => repeat(tab, 1)
    :send_changes => send_a_warning(tab, "Gales.")
    :take_over => {
      give(tab, handover.write(saved(tab)))
      tab.click("Take over")
    }
    :start_over => restart_the_example(tab)
  }

  // A repeat on top of that neither ends it nor brings it back.
  expect question_before_repeating(tab, newest(tab)).contains("handed over") == move.keeps_reminder
  repeat(tab, newest(tab))
  expect question_before_repeating(other, newest(other)).contains("handed over")
    == move.keeps_reminder
}

// The last message that can be repeated.
fn newest(tab: BrowserTab) -> Int {
  messages = saved(tab).record.bulletins.flat_map(bulletin => bulletin.messages)
  messages.last_where(message => message.kind() != :cancel)?.number else panic("nothing is sent")
}

test "either question ends with the clock, and then with the latest handover" {
  tab = open_tab("/")
  choose(tab, "Hand over")
  skip_three_hours(tab)
  choose(tab, "Hand over")
  wait(2h)
  cautions = "The desk is 1 hour ahead of the real clock. That hour counts as past and can't be changed. This desk was handed over on Mon 1 Mar at 13:00, and the other desk may have changed the warnings since. Sending from both desks would repeat message numbers."
  expect question_before_repeating(tab, 5).ends_with(" Nothing from the draft is sent. {cautions}")
  expect question_before_sending(tab) == "{usual_question} {cautions}"
  expect tab.is_enabled("Send 10 messages")
}
