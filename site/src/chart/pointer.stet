// Follows the pointer over the chart. A drag is only a preview until it's let go.
import ../looking
import ../state/state
import ./gesture { Gesture, Hold, Point }

// Where the pointer is, while it's over the chart or dragging.
pub var point: Point? = none
var drag: Gesture? = none

live items = state.draft.items.filter(item => item.warning.hazard == looking.hazard)

// The draft as it would be if she let go now.
pub live preview = {
  var draft = state.draft
  if looking.step == :draft and @drag is some(drag) { drag.apply(edit draft, state.now) }
  draft
}

// What the pointer has hold of, or would take hold of if it were pressed.
pub live hold: Hold? = if looking.step != :draft {
  none
} else {
  @drag?.hold else hold_under(@point)
}

fn hold_under(pointed: Point?) -> Hold? {
  at = try pointed
  if at.hour() < state.now { none } else { gesture.hold_at(@items, at, looking.selected) }
}

fn locate(event: PointerEvent) -> Point {
  gesture.point_at(event.x / max(event.width, 1.0), event.y / max(event.height, 1.0), state.now)
}

pub fn press(event: PointerEvent) {
  if event.button != 0 { return }
  at = locate(event)
  @point = at
  taken = if event.shift {
    gesture.hold_on_top(@items, at)
  } else {
    gesture.hold_at(@items, at, looking.selected)
  }

  @drag = Gesture { hazard: looking.hazard, hold: taken, start: at, end: at }
  if looking.step == :draft { looking.select(taken.target()) }
}

pub fn move(event: PointerEvent) {
  at = locate(event)
  @point = at
  if @drag is some(drag) { @drag = Gesture { ..drag, end: at } }
}

// The panel is only scrolled now, since on a narrow screen that moves the chart from under the
// pointer.
pub fn release() {
  finished = @drag.take() else return
  if looking.step == :review {
    looking.open_change_at(finished.start.district, finished.start.hour())
  } else if looking.step == :draft {
    if not finished.is_click() { commit(finished) }
    looking.reveal_selected()
  }
}

fn commit(finished: Gesture) {
  new_id = state.draft.next_id
  state.redraw(finished)
  if state.draft.get(new_id) is not none { looking.select(new_id) }
}

pub fn cancel() { @drag = none }

pub fn leave() { @point = none }
