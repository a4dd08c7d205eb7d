// Where the forecaster is looking. None of this is saved, and Undo leaves it alone.
import ./chart/timeline { timeline_at }
import ./rules/changes { Change }
import ./rules/desk { Choice }
import ./rules/messages { Message }
import ./rules/places { Place }
import ./rules/proposals { Proposal }
import ./rules/weather { District, Hazard }
import ./state/state

pub table Step | label: Str {
  draft        | "Draft"
  review       | "Review"
  send         | "Messages"
  sent         | "Sent"
}

pub var step = Step.review
pub var hazard = state.summaries.first()?.change.hazard else Hazard.wind

// The hours that the chart and the maps show.
pub live timeline = timeline_at(state.now)

// The hour on the maps.
pub var hour: Int = state.summaries.first()?.key_hour else state.now

// The id of the drafted warning that's being changed.
pub var selected: Int? = none

// The district whose messages are listed, or none for all of them.
pub var listener: District? = none

// The message that a link was last followed to.
pub var followed: Int? = none

// A change has no lasting name, so the open one is known by one of its proposals.
var marker: Proposal? = state.summaries.first()?.change.proposals[0]

pub live open_at: Int? = if @marker is some(marker) {
  state.summaries.find_where(
    summary => summary.change.proposals[0].is_same_as(marker.since(state.now))
  )
} else {
  none
}

pub fn go_to(next: Step) {
  @step = next
  @followed = none
}

pub fn resume_review() {
  go_to(:review)
  open_next_undecided()
}

pub fn practise() {
  state.invent_forecast()
  close_change()
  resume_review()
}

pub fn start_over() {
  (@selected, @listener, @marker, @hour) = (none, none, none, state.now)
  if state.summaries.is_empty() { go_to(:draft) } else { resume_review() }
}

pub fn select(id: Int?) { @selected = id }

// Brings the selected warning into view, in the panel and on the maps.
pub fn reveal_selected() {
  shown = @selected else return
  terms = state.draft.get(shown)?.terms else return
  @hour = @hour.clamp(terms.from, terms.to - 1)
  Window.scroll_into_view("warning-{shown}")
}

pub fn listen_in(district: District?) { @listener = district }

pub fn is_listening_to(message: Message) -> Bool {
  if @listener is some(district) { message.districts.has(district) } else { true }
}

pub fn follow(number: Int) {
  message = state.sent.first_where(it => it.number == number) else return
  if not is_listening_to(message) { @listener = none }
  (@step, @followed) = (:sent, number)
  Window.focus("message-{number}")
}

pub fn show_hour(shown: Int) { @hour = shown }

pub fn show_hazard(shown: Hazard) { @hazard = shown }

pub fn open_change(at: Int) {
  item = state.summaries.get(at) else return
  (@marker, @hazard, @hour) = (item.change.proposals[0], item.change.hazard, item.key_hour)
  Window.scroll_into_view("change-{at}")
}

// Opens the change that touches this cell of the chart, if there is one.
pub fn open_change_at(district: District, hour: Int) {
  place = Place { hazard: @hazard, district }
  found =
    state.summaries.find_where(item => item.change.proposals.any(it => it.touches(place, hour)))
  if found is some(at) { open_change(at) }
}

// Opens the change that now deals with the same issued warnings, or else the next undecided one.
pub fn open_change_like(earlier: Change) {
  found = state.summaries.find_where(item => item.change.issued.any(it => earlier.issued.has(it)))
  if found is some(at) { open_change(at) } else { open_next_undecided() }
}

pub fn decide_open_change(choice: Choice) {
  at = @open_at else return
  state.decide(state.rest_of(state.summaries[at].change), choice)
  open_next_undecided()
  Window.focus("change-head-{@open_at else at}")
}

pub fn close_change() { @marker = none }

// Goes on from the open change, and round to the top.
pub fn open_next_undecided() {
  (start, count) = (@open_at else 0, state.summaries.size)
  close_change()
  for distance in 0..count {
    at = (start + distance) % count
    if state.progress_of(state.summaries[at].change) == :open { return open_change(at) }
  }
}
