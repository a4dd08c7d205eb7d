// The draft's warnings, one of which is open to be changed.
import icons { Icon }
import ../looking
import ../parts { Sign }
import ../rules/draft { Item }
import ../rules/terms { Terms }
import ../rules/warnings { Warning }
import ../state/state
import ../words/clock
import ../words/phrases
import ./form { Form }

// A warning that's added by the button starts out like this, for her to adjust.
const first_length = 6

pub view Editor() {
  live items = state.draft.items.filter(item => item.warning.hazard == looking.hazard)

  <div class="panel-body">
    if @items.is_empty() {
      <p class="empty">"The draft has no {looking.hazard.name} warnings."</p>
    }
    <ul class="accordion bare" tabindex="-1">
      for item in @items { <Row item={item}/> }
    </ul>
  </div>
  <footer class="panel-foot">
    <button on.click={add()}><Icon name={icons.plus}/>"New {looking.hazard.name} warning"</button>
    <button
      class="primary"
      disabled={state.summaries.is_empty()}
      on.click={looking.resume_review()}
    >
      "Review {state.summaries.size.with_noun("change", "changes")}"
    </button>
  </footer>
}

fn add() {
  terms = Terms { level: :yellow, from: state.now, to: state.now + first_length, wording: "" }
  looking.select(state.add(Warning { hazard: looking.hazard, districts: [:oslo], terms }))
  looking.reveal_selected()
}

view Row(item: Item) {
  live warning = item.warning
  live is_open = looking.selected == item.id

  fn toggle() {
    looking.select(if @is_open { none } else { item.id })
    looking.reveal_selected()
  }

  <li class="item" class.open={@is_open} id="warning-{item.id}">
    <button class="plain head" aria-expanded={@is_open} on.click={toggle()}>
      <Sign hazard={@warning.hazard} level={@warning.terms.level}/>
      <span class="names">
        <strong>{phrases.describe(@warning)}</strong>
        <small>{clock.short_span(@warning.terms.from, @warning.terms.to)}</small>
      </span>
    </button>
    if @is_open { <Form id={item.id} warning={@warning}/> }
  </li>
}
