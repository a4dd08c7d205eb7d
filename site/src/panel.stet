// The side panel, with a tab for each step of the work.
import widgets/tabs
import ./editor/editor { Editor }
import ./looking { Step }
import ./nearly_full { NearlyFullNotice }
import ./outbox/outbox { Outbox }
import ./review/review { Review }
import ./sent/history { History }
import ./state/state
import ./unread { UnreadNotice }

pub view Panel() {
  <aside class="panel card">
    <UnreadNotice/>
    <NearlyFullNotice/>
    <tabs.Tabs
      id="steps"
      aria-label="Steps"
      items={Step.all}
      selected={looking.step}
      on.select={looking.go_to(value)}
    >
      view label(step) {
        {step.label}
        if waiting_at(step) > 0 {
          <span class="count" aria-hidden="true">"{waiting_at(step)}"</span>
        }
      }
    </tabs.Tabs>
    <tabs.Panel id="steps">
      match looking.step {
        :draft => <Editor/>
        :review => <Review/>
        :send => <Outbox/>
        :sent => <History/>
      }
    </tabs.Panel>
  </aside>
}

fn waiting_at(step: Step) -> Int {
  match step {
    :review => state.open_count
    :send => state.messages.size
    else => 0
  }
}
