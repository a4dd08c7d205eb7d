// The desk as it's saved in the browser, which all its tabs share. Only these functions change it.
import json
import storage
import ../rules/calendar
import ../rules/desk { Desk, Work, read }
import ../rules/example
import ./undoing { Stage, stage_of }

const storage_key = "desk"

internal var opened_at = calendar.hour_of(Clock.now())

// Every text opens as some desk, so the example is only for when nothing is saved.
live slot = storage.slot(
  storage_key,
  example.desk(@opened_at),
  from_text: text => read(text, @opened_at),
  on.outside_change: undoing.forget_unless_left_as(stage_of(@desk)),
)

pub live desk: Desk = @slot.value

// Saving the example at once fixes its hours.
task save_the_example {
  if @slot.found is none { @slot.set(copy @desk) }
}

// Changes the draft or the decisions, as one step that can be undone.
internal fn rework(change: pure fn(edit Desk), typed_in: Int? = none) {
  before = change_work((saved, _) => change(edit saved))
  undoing.add_step(before.work, @desk, typed_in)
}

pub fn step_back() { restore(undoing.back_from(@desk.work) else return) }

pub fn step_forward() { restore(undoing.forward_from(@desk.work) else return) }

fn restore(work: Work) {
  expected = copy undoing.left_as
  _ = change_work((saved, stage) => if stage == expected { saved.work = copy work })
  undoing.leave_as(@desk)
}

// The newest desk may be another tab's, which this one hasn't yet heard of. So this passes on the
// stage that it finds the desk at, and returns that too.
fn change_work(change: pure fn(edit Desk, Stage)) -> Stage {
  before = @slot.change(saved => {
    stage = stage_of(saved)
    change(edit saved, stage)
    stage
  })

  undoing.forget_unless_left_as(before)
  before
}

// Makes a change that Undo can't reach past. If it can't be saved, this puts the desk back and
// returns false.
internal fn change_for_good<E: Copy>(change: pure fn(edit Desk) fails E) -> Bool {
  claim if succeeds and result { not @slot.has_failed }

  before = @slot.change(saved => {
    newest = copy saved
    change(edit saved)
    newest
  })

  // The slot holds on to what it couldn't save. `set` could erase another tab's bulletin.
  if @slot.has_failed {
    @slot.change(saved => saved = copy before)
    return false
  }

  undoing.forget()
  true
}

// Passing hours are no step for Undo, and don't stop it either.
internal fn change_hour(change: pure fn(edit Desk)) { @slot.change(saved => change(edit saved)) }

internal fn replace_with(fresh: Desk) {
  @slot.set(fresh)
  undoing.forget()
}

// This tab's desk, or else the saved one if that has more bulletins. It may, since a tab with edits
// that it couldn't save stops following the others.
internal fn with_every_bulletin() -> Desk {
  saved = json.try_decode<Desk>(saved_text() else "") else @desk
  if saved.record.bulletins.size > @desk.record.bulletins.size { saved } else { @desk }
}

// Reading what's saved is quicker than encoding a large desk again.
pub fn saved_bytes() -> Int { saved_text()?.size else 0 }

// The slot gives neither its size, nor what's saved while it has unsaved edits of its own. This is
// the one way round it, and only reads.
fn saved_text() -> Text? { Storage.get(:local, storage_key) }
