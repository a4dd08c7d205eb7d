// The side panel, with a tab for each step of the work.
import widgets/tabs
import ./editor/editor { Editor }
import ./looking { Step }
import ./outbox/outbox { Outbox }
import ./review/review { Review }
import ./sent/history { History }
import ./state
import ./unread { UnreadNotice }

pub view Panel() {
  <aside class="panel card">
    <UnreadNotice/>
    if state.is_nearly_full {
      <p class="alert warning nearly-full" role="status">
        "The desk is nearly full. Once it's full, nothing can be sent until you start over, so do that on a calm day. First download any bulletins that you want to keep."
      </p>
    }
    <tabs.Tabs
      id="steps"
      aria-label="Steps"
      items={Step.all}
      selected={looking.step}
      on.select={looking.go_to(value)}
    >
      view label(step) {
        {step.label}
        if waiting_at(step) > 0 {
          <span class="count" aria-hidden="true">"{waiting_at(step)}"</span>
        }
      }
    </tabs.Tabs>
    <tabs.Panel id="steps">
      match looking.step {
        :draft => <Editor/>
        :review => <Review/>
        :send => <Outbox/>
        :sent => <History/>
      }
    </tabs.Panel>
  </aside>
}

fn waiting_at(step: Step) -> Int {
  match step {
    :review => state.open_count
    :send => state.messages.size
    else => 0
  }
}
