// The button that says a sent message again.
import icons { Icon }
import widgets/toasts
import ../looking
import ../messages/asking { may_send }
import ../refusal_notice
import ../rules/messages { Message }
import ../rules/weather { District }
import ../state/state
import ../words/phrases

pub view RepeatButton(message: Message) {
  <button
    class="ghost small"
    aria-label="Repeat message {message.number}"
    on.click={ask_to_repeat(message)}
  >
    <Icon name={icons.repeat}/>
    "Repeat"
  </button>
}

action ask_to_repeat(picked: Message) {
  skip if running

  districts = state.who_would_hear(picked) catch refusal { return refusal_notice.show(refusal) }
  if not await may_send("Repeat no. {picked.number}?", consequences(picked, districts)) { return }
  state.repeat(picked, districts) catch refusal { return refusal_notice.show(refusal) }
  refusal_notice.withdraw()
  number = state.sent[state.sent.size - 1].number
  looking.follow(number)
  toasts.show("Repeated no. {picked.number} as no. {number}.", kind: :success)
}

fn consequences(picked: Message, districts: [District]) -> List<Text> {
  warning = "{picked.content.hazard.name} warning"
  var said: List<Text> = [
    "{phrases.districts(districts)} will be told that the {warning} is still in force.",
  ]
  left_out = picked.districts.filter(district => not districts.has(district))
  if not left_out.is_empty() {
    said.push(
      "This leaves out {phrases.districts(left_out)}, where no. {picked.number} has been replaced."
    )
  }

  said.push("Nothing from the draft is sent.")
  said
}
