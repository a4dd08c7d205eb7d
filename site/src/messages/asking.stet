// The question that comes before every sending, whether of changes or of a repeat.
import widgets/dialog
import ../state/desk_clock
import ../state/reminder
import ../words/phrases

// `consequences` are whole sentences about this sending. The cautions that hold for any come last.
pub fn may_send(question: Str, consequences: List<Text>) -> Bool {
  await dialog.confirm(question, detail: (consequences + cautions()).join(" "), accept: "Send")
}

fn cautions() -> List<Text> {
  var said = List<Text>()
  if desk_clock.hours_early > 0 {
    said.push(phrases.ahead_of_the_clock(desk_clock.hours_early))
  }

  if reminder.caution() is some(caution) { said.push(caution) }
  said
}
