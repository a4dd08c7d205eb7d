// The question that comes before every sending, whether of changes or of a repeat.
import widgets/dialog
import ../state
import ../words/clock
import ../words/phrases

// `consequences` are whole sentences about this sending. The cautions that hold for any come last.
pub fn may_send(question: Str, consequences: List<Text>) -> Bool {
  await dialog.confirm(question, detail: (consequences + cautions()).join(" "), accept: "Send")
}

fn cautions() -> List<Text> {
  var said = List<Text>()
  if state.hours_early > 0 { said.push(phrases.ahead_of_the_clock(state.hours_early)) }
  if state.handed_over_at is some(hour) { said.push(reminder(hour)) }
  said
}

fn reminder(hour: Int) -> Text {
  when = "{clock.day(hour)} at {clock.time_of_day(hour)}"
  "This desk was handed over on {when}, and the other desk may have changed the warnings since. Sending from both desks would repeat message numbers."
}
