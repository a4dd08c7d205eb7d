// The two commands that replace the whole draft, and so ask first if it has any changes.
import widgets/dialog
import ./looking
import ./state/state

pub action ask_to_discard() {
  skip if running

  if await may_replace("Discard the draft?", "Discard") { state.discard_draft() }
}

pub action ask_to_invent() {
  skip if running

  if await may_replace("Invent a forecast over the draft?", "Invent") { looking.practise() }
}

fn may_replace(question: Str, accept: Str) -> Bool {
  if state.summaries.is_empty() { return true }
  changes = state.summaries.size.with_noun("change", "changes")
  detail = "The draft has {changes}. Undo can bring it back, but not after a reload."
  await dialog.confirm(question, detail: detail, accept: accept, is_destructive: true)
}
