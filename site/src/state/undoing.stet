// This tab's steps for Undo and Redo. They're forgotten as soon as they could erase another tab's
// work, or reach back past a bulletin.
import extra/undo
import ../rules/desk { Desk, Work }

// Sending can leave the work as it was, so this counts the bulletins too. It leaves out the hour,
// since a tab that has only saved the new hour has done nothing that Undo could erase.
internal data Stage { work: Work, bulletin_count: Int }

internal fn stage_of(saved: Desk) -> Stage {
  Stage { work: saved.work, bulletin_count: saved.record.bulletins.size }
}

var history = undo.History<Work>.new(max_steps: 200)

// The desk as this tab last left it, which is where its steps lead back from.
internal var left_as: Stage? = none

// The warning whose wording was the last thing changed. More typing there joins the same step.
var typing_in: Int? = none

pub live can_undo = @history.can_undo()
pub live can_redo = @history.can_redo()

internal fn add_step(before: Work, after: Desk, typed_in: Int?) {
  if after.work == before { return }
  if typed_in is none or typed_in != @typing_in { @history.record(before) }
  leave_as(after, typed_in: typed_in)
}

internal fn leave_as(saved: Desk, typed_in: Int? = none) {
  (@typing_in, @left_as) = (typed_in, stage_of(saved))
}

// These each take a step, and return the work that it leads to.
internal fn back_from(take work: Work) -> Work? {
  if @history.undo(edit work) { work } else { none }
}

internal fn forward_from(take work: Work) -> Work? {
  if @history.redo(edit work) { work } else { none }
}

internal fn forget_unless_left_as(saved: Stage) {
  if @left_as != saved { forget() }
}

internal fn forget() {
  @history.clear()
  @typing_in = none
}
