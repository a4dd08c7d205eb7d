// Hands the desk over to the next shift, as a file.
import browser
import widgets/toasts
import ../rules/handover
import ../state
import ../words/clock

pub fn hand_over() {
  desk = state.hand_over()
  name = "desk-{clock.stamp(desk.record.now)}.json"
  Files.download(File([handover.write(desk)], name))
  toasts.show("Give {name} to the next shift.")
}
