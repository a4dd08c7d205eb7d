// The notice that says why nothing was sent, handed over or taken over.
import widgets/toasts
import ./state/state
import ./words/refusals { Refusal }

// It stays until she dismisses it, until the next, or until `withdraw`. Only a toast with a button
// can be taken away again, by stopping its caller. So this has a blank one, which style.css hides.
pub action show(refusal: Refusal) {
  restart if running

  _ = await toasts.show_with_button(refusals.explain(refusal), "", kind: :error, duration: 0s)
}

pub fn withdraw() { show.stop() }

// Whatever was refused, it was refused of a desk that has now gone, whichever tab replaced it.
task withdraw_any_once_the_unread_desk_goes {
  restart on state.is_unread

  if not state.is_unread { withdraw() }
}
