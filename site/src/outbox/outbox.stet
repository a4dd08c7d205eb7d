// The messages that the accepted changes call for, and the button that sends them.
import icons { Icon }
import widgets/toasts
import ../looking
import ../messages/asking { may_send }
import ../messages/listener { ListenerField }
import ../messages/message { MessageList }
import ../refusal_notice
import ../rules/messages { Message }
import ../state/desk_clock
import ../state/state
import ../state/store
import ../words/phrases

pub view Outbox() {
  live count = state.messages.size
  live held_back = store.desk.held_back()

  <div class="panel-body">
    if state.open_count > 0 {
      <p class="alert warning">
        <span>
          "{state.open_count.with_noun("change is", "changes are")} still to decide, and nothing can be sent until then. "
          <button class="link" on.click={looking.resume_review()}>"Go on reviewing"</button>
        </span>
      </p>
    }
    if not @held_back.is_empty() {
      <p class="alert danger held-back">
        "You're holding back a rise in {phrases.districts(@held_back)}."
      </p>
    }
    if @count > 0 {
      <ListenerField/>
      <MessageList messages={state.messages}/>
    } else {
      <p class="empty">"There's nothing to send. Messages appear here as you accept changes."</p>
    }
  </div>
  <footer class="panel-foot">
    <p class="muted">"Sending only updates this desk's record."</p>
    <button
      class="primary"
      disabled={state.open_count > 0 or @count == 0}
      on.click={ask_to_send(state.messages)}
    >
      <Icon name={icons.send}/>
      "Send {@count.with_noun("message", "messages")}"
    </button>
  </footer>
}

action ask_to_send(reviewed: List<Message>) {
  skip if running

  // The clock may have been put back since the page last looked.
  desk_clock.catch_up()
  if state.is_unread { return refusal_notice.show(:send(:unread)) }
  count = reviewed.size.with_noun("message", "messages")
  consequence = "They become the issued warnings, and can only be changed by further messages."
  if not await may_send("Send {count}?", [consequence]) { return }
  state.send(reviewed) catch refusal { return refusal_notice.show(refusal) }
  refusal_notice.withdraw()
  looking.select(none)
  looking.go_to(:sent)
  toasts.show("Sent {count}.", kind: :success)
}
