// The list of changes, where each is accepted or kept as it was issued.
import icons { Icon }
import ../looking
import ../parts { HeadlineBadge, Shifts, Sign }
import ../replacing
import ../rules/changes { Change }
import ../rules/desk { Choice }
import ../rules/proposals { Proposal }
import ../rules/wording_boxes { Rewording, rewordings }
import ../state/state
import ../state/store
import ../words/phrases
import ./lineage { Lineage, Wording }
import ./summary { Summary }

pub view Review() {
  live minor = store.desk.undecided_minor()

  <div class="panel-body">
    if state.summaries.is_empty() {
      <div class="empty">
        <p>"The draft says just what was issued, so there's nothing to review."</p>
        <button class="primary" on.click={looking.go_to(:draft)}>"Redraw the warnings"</button>
        <button on.click={replacing.ask_to_invent()}>"Invent a forecast to practise on"</button>
      </div>
    }
    <ol class="accordion bare">
      for at, item in state.summaries key at { <Card item={item} at={at}/> }
    </ol>
  </div>
  <footer class="panel-foot">
    <p class="muted" role="status">
      "{state.summaries.size - state.open_count} of {state.summaries.size} decided"
    </p>
    if not @minor.is_empty() {
      <button on.click={state.accept_minor()}>"Accept minor changes"</button>
    }
    if state.open_count == 0 and not state.messages.is_empty() {
      <button class="primary" on.click={looking.go_to(:send)}>"Read the messages"</button>
    }
  </footer>
}

view Card(item: Summary, at: Int) {
  live change = item.change
  live is_open = looking.open_at == at
  live progress = state.progress_of(@change)

  <li class="change" class.open={@is_open} id="change-{at}">
    <button
      class="plain head"
      id="change-head-{at}"
      aria-expanded={@is_open}
      on.click={if @is_open { looking.close_change() } else { looking.open_change(at) }}
    >
      <Sign hazard={@change.hazard} level={summary.highest_level(@change)}/>
      <span class="names">
        <strong>{summary.title(@change)}</strong>
        <small>{phrases.districts(@change.proposals.map(proposal => proposal.district))}</small>
      </span>
      <span class="marks">
        <HeadlineBadge headline={item.headline} weight={item.weight}/>
        <small class="progress" data-progress={@progress.name}>{@progress.label}</small>
      </span>
    </button>
    if @is_open { <Details change={@change}/> }
  </li>
}

view Details(change: Change) {
  live is_begun = state.rest_of(change).size < change.proposals.size

  // The change that's left, if there is one, is a different one and has to be opened afresh.
  fn keep_wording(rewording: Rewording) {
    state.keep_wording(rewording)
    looking.open_change_like(change)
  }

  <div class="details">
    <Lineage change={change}/>
    // With this key, a double click can't press the button of the box that comes next.
    for rewording in rewordings(change) key (rewording.earlier, rewording.later.terms) {
      <Wording rewording={rewording} on.keep={keep_wording(rewording)}/>
    }
    <ul class="proposals bare">
      for proposal in change.proposals key proposal.district { <ProposalRow proposal={proposal}/> }
    </ul>
    <div class="verdict">
      <button on.click={looking.decide_open_change(:keep)}>
        if @is_begun { "Keep the rest" } else { "Keep as issued" }
      </button>
      <button class="primary" on.click={looking.decide_open_change(:accept)}>
        <Icon name={icons.check}/>
        if @is_begun { "Accept the rest" } else { "Accept change" }
      </button>
    </div>
  </div>
}

view ProposalRow(proposal: Proposal) {
  live revision = proposal.revision(state.issued)
  live choice = store.desk.choice_for(proposal)
  live name = proposal.district.label

  // A second press takes the decision back.
  fn choose(pressed: Choice) {
    state.decide([proposal], if @choice == pressed { none } else { pressed })
  }

  <li class="proposal">
    <div>
      <strong>{@name}</strong>
      <Shifts revision={@revision}/>
      if @revision.weight() == :covered {
        <small class="warning">"A level changes under a higher warning."</small>
      } else if @revision.shifts().is_empty() {
        <small class="muted">"No hour changes its level."</small>
      }
      if @choice == :keep and proposal.is_rise(state.issued) {
        <small class="danger">"{@name} won't be told of this rise."</small>
      }
    </div>
    <div class="segmented" role="group" aria-label={@name}>
      <button
        class="small"
        aria-label="Keep for {@name}"
        aria-pressed={@choice == :keep}
        on.click={choose(:keep)}
      >
        "Keep"
      </button>
      <button
        class="small"
        aria-label="Accept for {@name}"
        aria-pressed={@choice == :accept}
        on.click={choose(:accept)}
      >
        "Accept"
      </button>
    </div>
  </li>
}
