// What the page works out from the saved desk, and her commands, from drafting to starting over.
import ../chart/gesture { Gesture }
import ../editor/forecast
import ../review/summary { Progress }
import ../rules/changes { Change }
import ../rules/desk { Choice, Desk }
import ../rules/draft { Edit }
import ../rules/handover { Handover }
import ../rules/messages { Message }
import ../rules/places { Place }
import ../rules/proposals { Proposal }
import ../rules/repeating { repeat_of }
import ../rules/takeover { Question }
import ../rules/warnings { Warning }
import ../rules/weather { District }
import ../rules/wording_boxes { Rewording }
import ../words/refusals { Refusal }
import ./desk_clock
import ./reminder
import ./store

pub live is_unread = store.desk.unread is not none
pub live now = store.desk.record.now
pub live issued = store.desk.record.in_force()
pub live draft = store.desk.work.draft.since(@now)
pub live proposed = store.desk.proposed()
pub live summaries = summary.summarize(store.desk.changes(), @issued)
pub live settled = store.desk.settled()
pub live messages = store.desk.messages()
pub live sent = store.desk.record.bulletins.flat_map(bulletin => bulletin.messages)
pub live open_count = @summaries.count(item => progress_of(item.change) == :open)

pub fn progress_of(change: Change) -> Progress {
  summary.progress(change.proposals.map(proposal => store.desk.choice_for(proposal)))
}

// Once some of a change's districts are decided one by one, its main buttons are for the others.
pub fn rest_of(change: Change) -> List<Proposal> {
  undecided = change.proposals.filter(proposal => store.desk.choice_for(proposal) is none)
  if undecided.is_empty() { change.proposals } else { undecided }
}

pub fn decide(proposals: [Proposal], choice: Choice?) {
  store.rework(saved => saved.decide(proposals, choice))
}

pub fn accept_minor() { decide(store.desk.undecided_minor(), :accept) }

pub fn keep_wording(rewording: Rewording) {
  store.rework(
    saved => saved.redraft(it => it.reword_like(rewording.later, rewording.earlier.wording))
  )
}

// Returns the new warning's id.
pub fn add(warning: Warning) -> Int {
  store.rework(saved => saved.redraft(it => _ = it.add(warning)))
  @draft.next_id - 1
}

pub fn apply(id: Int, change: Edit) {
  store.rework(
    saved => saved.redraft(it => it.apply(id, change)),
    typed_in: if change is :reword(_) { id } else { none },
  )
}

pub fn redraw(gesture: Gesture) {
  store.rework(saved => {
    hour = saved.record.now
    saved.redraft(it => gesture.apply(edit it, hour))
  })
}

pub fn invent_forecast() {
  seed = Random.below(1_000_000)
  store.rework(saved => {
    hour = saved.record.now
    saved.redraft(it => forecast.redraw(edit it, hour, seed))
  })
}

pub fn discard_draft() { store.rework(saved => saved.discard_draft()) }

pub fn send(reviewed: [Message]) fails Refusal {
  // A bulletin only counts as sent once the browser has saved it.
  claim if succeeds { store.change_for_good returned true }
  claim never uses store.rework

  desk_clock.catch_up()
  is_saved = store.change_for_good(saved => saved.send(reviewed)) catch why { fail :send(why) }
  if not is_saved { fail :unsaved_bulletin }
}

pub fn who_would_hear(picked: Message) -> List<District> fails Refusal {
  desk_clock.catch_up()
  repeat_of(store.desk.record, picked).districts catch why { fail :repeat(picked.number, why) }
}

pub fn repeat(picked: Message, asked: [District]) fails Refusal {
  claim if succeeds { store.change_for_good returned true }
  claim never uses store.rework

  desk_clock.catch_up()
  is_saved = store.change_for_good(saved => saved.repeat(picked, asked)) catch why {
    fail :repeat(picked.number, why)
  }

  if not is_saved { fail :unsaved_bulletin }
}

pub fn question_about(file: Handover) -> Question fails Refusal {
  desk_clock.catch_up()
  takeover.ask(store.desk, file, desk_clock.real_hour) catch why { fail :take_over(why) }
}

pub fn take_over(file: Handover, asked: Question, kept: [Place]) fails Refusal {
  claim if succeeds { store.change_for_good returned true }
  claim never uses store.rework

  desk_clock.catch_up()
  hour = desk_clock.real_hour
  is_saved = store.change_for_good(saved => saved.take_over(file, asked, kept, hour)) catch why {
    fail :take_over(why)
  }

  if not is_saved { fail :unsaved_takeover }
  reminder.end()
}

// Returns the desk to put in the file.
pub fn hand_over() -> Desk fails Refusal {
  claim if succeeds { result.unread is none }

  desk_clock.catch_up()
  newest = store.with_every_bulletin()
  if newest.unread is not none { fail :unread_handover }
  reminder.begin(newest)
  newest
}

pub fn start_over(fresh: Desk) {
  store.replace_with(fresh)
  reminder.end()
}
