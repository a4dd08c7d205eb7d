// The desk as the page holds it. It's saved in the browser, and only these functions change it.
import storage
import ./chart/gesture { Gesture }
import ./review/summary { Progress }
import ./rules/changes { Change }
import ./rules/descent { Rewording }
import ./rules/desk { Choice }
import ./rules/draft { Edit }
import ./rules/example
import ./rules/messages { Message }
import ./rules/proposals { Proposal }
import ./rules/terms { Hour }
import ./rules/warnings { Warning }
import ./words/clock

var device_hour = clock.hour_of(Clock.now())

live store = storage.slot("desk", example.desk(@device_hour))

pub live desk = @store.value
pub live now = @desk.record.now
pub live issued = @desk.record.in_force()
pub live draft = @desk.work.draft.since(@now)
pub live drafted = @desk.drafted()
pub live summaries = summary.summarize(@desk.changes(), @issued)
pub live settled = @desk.settled()
pub live messages = @desk.messages()
pub live sent = @desk.record.bulletins.flat_map(bulletin => bulletin.messages)
pub live open_count = @summaries.count(item => progress_of(item.change) == :open)

pub fn progress_of(change: Change) -> Progress {
  summary.progress(change.proposals.map(proposal => @desk.choice_for(proposal)))
}

pub fn decide(proposals: [Proposal], choice: Choice?) {
  @store.change(saved => saved.decide(proposals, choice))
}

pub fn accept_minor() { decide(@desk.undecided_minor(), :accept) }

pub fn keep_wording(rewording: Rewording) {
  @store.change(
    saved => saved.redraft(draft => draft.reword_like(rewording.later, rewording.earlier_wording))
  )
}

// Returns the new warning's id.
pub fn add(warning: Warning) -> Int {
  @store.change(saved => saved.redraft(it => _ = it.add(warning)))
  @draft.next_id - 1
}

pub fn apply(id: Int, change: Edit) {
  @store.change(saved => saved.redraft(it => it.apply(id, change)))
}

pub fn redraw(gesture: Gesture) {
  @store.change(saved => {
    hour = saved.record.now
    saved.redraft(it => gesture.apply(edit it, hour))
  })
}

pub fn send(reviewed: [Message]) {
  catch_up()
  @store.change(saved => saved.send(reviewed))
}

// A sleeping computer doesn't count its sleep, so this looks often and doesn't wait for the hour.
task follow_the_clock {
  loop {
    catch_up()
    await sleep(10s)
  }
}

// On a first visit this also saves the example, which fixes its hours.
fn catch_up() {
  hour: Hour = clock.hour_of(Clock.now())
  if @store.found is none or hour > @now { @store.change(saved => saved.advance(hour)) }
  @device_hour = hour
}
