// The desk as the page holds it. It's saved in the browser, and only these functions change it.
import json { Json }
import storage
import extra/undo
import ./chart/gesture { Gesture }
import ./editor/forecast
import ./review/summary { Progress }
import ./rules/changes { Change }
import ./rules/descent { Rewording }
import ./rules/desk { Choice, Desk, Refusal, Work, read }
import ./rules/draft { Edit }
import ./rules/example
import ./rules/handover { Handover }
import ./rules/messages { Message }
import ./rules/proposals { Proposal }
import ./rules/repeating { Obstacle, repeat_of }
import ./rules/takeover { Objection, Place, Question }
import ./rules/terms { Hour }
import ./rules/warnings { Warning }
import ./rules/weather { District }
import ./words/clock

// Four fifths of the 5 MB that a browser keeps for a site.
const nearly_full_bytes = 4_000_000

var opened_at = clock.hour_of(Clock.now())
var device_hour = @opened_at
var history = undo.History<Work>.new(max_steps: 200)

// The warning whose wording was the last thing changed. More typing there joins the same step.
var typing_in: Int? = none

// Sending can leave the work as it was, so this counts the bulletins too.
data Stage { work: Work, bulletin_count: Int }

fn stage_of(saved: Desk) -> Stage {
  Stage { work: saved.work, bulletin_count: saved.record.bulletins.size }
}

// The desk as this tab last left it, which is where its steps lead back from.
var left_as: Stage? = none

pub var is_nearly_full = false

// Every text opens as some desk, so the example is only for when nothing is saved.
live store = storage.slot(
  "desk",
  example.desk(@opened_at),
  from_text: text => read(text, @opened_at),
  on.outside_change: check_history(stage_of(@desk)),
)

// The desk's hour when it was last handed over, and how many bulletins went with it. This is saved
// apart from the desk, so that handing over on full storage leaves the desk with no unsaved edit.
data Reminder { hour: Hour, bulletin_count: Int }
Reminder is Json

live reminder = storage.slot<Reminder?>("handed-over", none, shows_notice: false)

pub live desk: Desk = @store.value
pub live is_unread = @desk.unread is not none
pub live now = @desk.record.now
pub live hours_early = @now - @device_hour
pub live issued = @desk.record.in_force()
pub live draft = @desk.work.draft.since(@now)
pub live proposed = @desk.proposed()
pub live summaries = summary.summarize(@desk.changes(), @issued)
pub live settled = @desk.settled()
pub live messages = @desk.messages()
pub live sent = @desk.record.bulletins.flat_map(bulletin => bulletin.messages)
pub live open_count = @summaries.count(item => progress_of(item.change) == :open)
pub live can_undo = @history.can_undo()
pub live can_redo = @history.can_redo()

// Sending changes ends the reminder, in whichever tab, by adding their bulletin. A repeat doesn't.
pub live handed_over_at: Hour? = match @reminder.value {
  some(noted) if not @desk.record.has_changes_after(noted.bulletin_count) => noted.hour
  else => none
}

pub fn progress_of(change: Change) -> Progress {
  summary.progress(change.proposals.map(proposal => @desk.choice_for(proposal)))
}

// Once some of a change's districts are decided one by one, its main buttons are for the others.
pub fn rest_of(change: Change) -> List<Proposal> {
  undecided = change.proposals.filter(proposal => @desk.choice_for(proposal) is none)
  if undecided.is_empty() { change.proposals } else { undecided }
}

pub fn decide(proposals: [Proposal], choice: Choice?) {
  rework(saved => saved.decide(proposals, choice))
}

pub fn accept_minor() { decide(@desk.undecided_minor(), :accept) }

pub fn keep_wording(rewording: Rewording) {
  rework(saved => saved.redraft(it => it.reword_like(rewording.later, rewording.earlier.wording)))
}

// Returns the new warning's id.
pub fn add(warning: Warning) -> Int {
  rework(saved => saved.redraft(it => _ = it.add(warning)))
  @draft.next_id - 1
}

pub fn apply(id: Int, change: Edit) {
  rework(
    saved => saved.redraft(it => it.apply(id, change)),
    typed_in: if change is :reword(_) { id } else { none },
  )
}

pub fn redraw(gesture: Gesture) {
  rework(saved => {
    hour = saved.record.now
    saved.redraft(it => gesture.apply(edit it, hour))
  })
}

pub fn invent_forecast() {
  seed = Random.below(1_000_000)
  rework(saved => {
    hour = saved.record.now
    saved.redraft(it => forecast.redraw(edit it, hour, seed))
  })
}

pub fn discard_draft() { rework(saved => saved.discard_draft()) }

// Changes the draft or the decisions, as one step that can be undone.
fn rework(change: pure fn(edit Desk), typed_in: Int? = none) {
  before = @store.change(saved => {
    newest = stage_of(saved)
    change(edit saved)
    newest
  })

  check_history(before)
  if @desk.work == before.work { return }
  if typed_in is none or typed_in != @typing_in { @history.record(before.work) }
  (@typing_in, @left_as) = (typed_in, stage_of(@desk))
}

pub fn step_back() {
  var work = copy @desk.work
  if @history.undo(edit work) { restore(work) }
}

pub fn step_forward() {
  var work = copy @desk.work
  if @history.redo(edit work) { restore(work) }
}

fn restore(work: Work) {
  expected = copy @left_as
  before = @store.change(saved => {
    newest = stage_of(saved)
    if newest == expected { saved.work = copy work }
    newest
  })

  check_history(before)
  (@typing_in, @left_as) = (none, stage_of(@desk))
}

// Undo mustn't erase another tab's work, or reach back past its sending. A tab that has only saved
// the new hour has done neither.
fn check_history(saved: Stage) {
  if @left_as != saved { forget_history() }
}

fn forget_history() {
  @history.clear()
  @typing_in = none
}

pub fn send(reviewed: [Message]) {
  // A bulletin only counts as sent once the browser has saved it.
  claim if succeeds { not @store.has_failed }

  catch_up()
  if not change_for_good(saved => saved.send(reviewed)) { fail Refusal.unsaved }
}

pub fn who_would_hear(picked: Message) -> List<District> {
  catch_up()
  repeat_of(@desk.record, picked).districts
}

pub fn repeat(picked: Message, asked: [District]) {
  claim if succeeds { not @store.has_failed }

  catch_up()
  if not change_for_good(saved => saved.repeat(picked, asked)) { fail Obstacle.unsaved }
}

pub fn question_about(file: Handover) -> Question {
  catch_up()
  takeover.ask(@desk, file, @device_hour)
}

pub fn take_over(file: Handover, asked: Question, kept: [Place]) {
  claim if succeeds { not @store.has_failed }

  catch_up()
  hour = @device_hour
  if not change_for_good(saved => saved.take_over(file, asked, kept, hour)) {
    fail Objection.unsaved
  }
}

// Makes a change that Undo can't reach past. If it can't be saved, this puts the desk back and
// returns false.
fn change_for_good<E>(change: pure fn(edit Desk) fails E) -> Bool {
  before = @store.change(saved => {
    newest = copy saved
    change(edit saved)
    newest
  })

  // The slot holds on to what it couldn't save. `set` could erase another tab's bulletin.
  if @store.has_failed {
    @store.change(saved => saved = copy before)
    return false
  }

  forget_history()
  true
}

// Returns the desk to put in the file, or none if it only stands in for one that couldn't be read.
pub fn hand_over() -> Desk? {
  claim if result is some(handed) { handed.unread is none }

  catch_up()

  // A tab with edits that it couldn't save stops following the others, and may lack their
  // bulletins.
  saved = json.try_decode<Desk>(Storage.get(:local, "desk") else "") else @desk
  newest = if saved.record.bulletins.size > @desk.record.bulletins.size { saved } else { @desk }
  if newest.unread is not none { return none }
  @reminder.set(Reminder { hour: newest.record.now, bulletin_count: newest.record.bulletins.size })
  newest
}

pub fn end_reminder() { @reminder.set(none) }

// Full storage may have room again.
task save_the_reminder {
  run while @reminder.has_failed

  loop {
    await sleep(1s)
    @reminder.set(copy @reminder.value)
  }
}

pub fn skip_ahead(hours: Int) {
  @store.change(saved => saved.advance(saved.record.now + hours))
}

pub fn start_over(fresh: Desk) {
  @store.set(fresh)
  end_reminder()
  forget_history()
}

// This reads what's saved, which is quicker than encoding a large desk again at each key.
task watch_the_size {
  restart on @desk

  @is_nearly_full = (Storage.get(:local, "desk")?.size else 0) > nearly_full_bytes
}

// A sleeping computer doesn't count its sleep, so this looks often and doesn't wait for the hour.
task follow_the_clock {
  // Saving the example at once fixes its hours.
  if @store.found is none { @store.set(copy @desk) }
  loop {
    catch_up()
    await sleep(10s)
  }
}

pub fn catch_up() {
  hour: Hour = clock.hour_of(Clock.now())
  if hour > @now { @store.change(saved => saved.advance(hour)) }
  @device_hour = hour
}
