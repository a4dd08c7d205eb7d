// The notices that say why nothing was sent, handed over or taken over.
import widgets/toasts

// A notice stays until she dismisses it, until the next, or until `withdraw`. Only a toast with a
// button can be taken away again, by stopping its caller. So this has a blank one, which style.css
// hides.
pub action show(reason: Text) {
  restart if running

  _ = await toasts.show_with_button(reason, "", kind: :error, duration: 0s)
}

pub fn withdraw() { show.stop() }
