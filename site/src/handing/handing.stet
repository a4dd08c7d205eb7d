// Hands the desk over to the next shift, as a file.
import browser
import widgets/toasts
import ../refusal_notice
import ../rules/handover
import ../state/state
import ../words/clock

pub fn hand_over() {
  desk = state.hand_over() catch refusal { return refusal_notice.show(refusal) }
  name = "desk-{clock.stamp(desk.record.now)}.json"
  Files.download(File([handover.write(desk)], name))
  toasts.show("Give {name} to the next shift.")
}
