// The messages that the accepted changes call for, and the button that sends them.
import icons { Icon }
import widgets/dialog
import widgets/toasts
import ../looking
import ../refusals
import ../rules/desk { Refusal }
import ../rules/messages { Message }
import ../rules/weather { District }
import ../state
import ../words/clock
import ../words/phrases
import ./message { MessageList }

pub view Outbox() {
  live count = state.messages.size
  live held_back = state.desk.held_back()

  <div class="panel-body">
    if state.open_count > 0 {
      <p class="alert warning">
        <span>
          "{state.open_count.with_noun("change is", "changes are")} still to decide, and nothing can be sent until then. "
          <button class="link" on.click={looking.resume_review()}>"Go on reviewing"</button>
        </span>
      </p>
    }
    if not @held_back.is_empty() {
      <p class="alert danger held-back">
        "You're holding back a rise in {phrases.districts(@held_back)}."
      </p>
    }
    if @count > 0 {
      <ListenerField/>
      <MessageList messages={state.messages}/>
    } else {
      <p class="empty">"There's nothing to send. Messages appear here as you accept changes."</p>
    }
  </div>
  <footer class="panel-foot">
    <p class="muted">"Sending only updates this desk's record."</p>
    <button
      class="primary"
      disabled={state.open_count > 0 or @count == 0}
      on.click={ask_to_send(state.messages)}
    >
      <Icon name={icons.send}/>
      "Send {@count.with_noun("message", "messages")}"
    </button>
  </footer>
}

pub view ListenerField() {
  <label class="listener">
    "As heard in"
    <select value={looking.listener} on.change={looking.listen_in(value)}>
      <option value="">"Every district"</option>
      for district in District.all { <option value={district.name}>{district.label}</option> }
    </select>
  </label>
}

action ask_to_send(reviewed: List<Message>) {
  skip if running

  // The clock may have been put back since the page last looked.
  state.catch_up()
  if state.is_unread { return refusals.show(explain(:unread)) }
  count = reviewed.size.with_noun("message", "messages")
  detail =
    "They become the issued warnings, and can only be changed by further messages.{cautions()}"
  if not await dialog.confirm("Send {count}?", detail: detail, accept: "Send") { return }
  state.send(reviewed) catch refusal {
    refusals.show(explain(refusal))
    return
  }

  refusals.withdraw()
  looking.select(none)
  looking.go_to(:sent)
  toasts.show("Sent {count}.", kind: :success)
}

// What the question before any sending has to add. Each sentence has a space in front of it.
pub fn cautions() -> Text {
  ahead = if state.hours_early > 0 {
    " {phrases.ahead_of_the_clock(state.hours_early)}"
  } else {
    ""
  }

  ahead + reminder(state.handed_over_at)
}

fn reminder(handed_over_at: Int?) -> Text {
  hour = handed_over_at else return ""
  when = "{clock.day(hour)} at {clock.time_of_day(hour)}"
  " This desk was handed over on {when}, and the other desk may have changed the warnings since. Sending from both desks would repeat message numbers."
}

table explain(refusal: Refusal) -> Str {
  :unread                       => "Nothing was sent, since the saved desk couldn't be read."
  :undecided                    => "Nothing was sent, since there's a new change to decide."
  :outdated or :nothing_to_send => "Nothing was sent, since the messages have changed. Please read them again."
  :unsaved                      => "Nothing was sent, since the desk couldn't be saved."
}
