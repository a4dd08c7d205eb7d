// The bar along the top, with the clock and the commands that concern the whole desk.
import icons { Icon }
import widgets/dialog
import widgets/menus
import ./handing/handing
import ./handing/taking
import ./help { Help }
import ./looking
import ./replacing
import ./rules/calendar
import ./rules/desk { Desk }
import ./rules/example
import ./state/desk_clock
import ./state/state
import ./state/store
import ./state/undoing
import ./words/clock

pub view Masthead() {
  var shows_help = false

  <header class="masthead">
    <Icon name={icons.triangle_alert}/>
    <h1>"Warnings Issued and Revised"</h1>
    <p class="tagline">"The forecast has changed. What does each district need to hear?"</p>
    <p class="clock">
      "{clock.long(state.now)} in Norway"
      if desk_clock.hours_early > 0 {
        " " <small>"{desk_clock.hours_early} h ahead of the real clock"</small>
      }
    </p>
    <div class="tools dark">
      <button
        class="ghost icon"
        aria-label="Undo"
        data-tip="Undo"
        disabled={not undoing.can_undo}
        on.click={store.step_back()}
      >
        <Icon name={icons.undo_2}/>
      </button>
      <button
        class="ghost icon"
        aria-label="Redo"
        data-tip="Redo"
        disabled={not undoing.can_redo}
        on.click={store.step_forward()}
      >
        <Icon name={icons.redo_2}/>
      </button>
      <DeskMenu/>
      <button class="ghost" on.click={@shows_help = true}>"How it works"</button>
    </div>
  </header>
  if @shows_help { <Help on.close={@shows_help = false}/> }
}

view DeskMenu() {
  <menus.Menu class="ghost">
    view label() { "Desk" <Icon name={icons.chevron_down}/> }
    <menus.MenuItem on.click={replacing.ask_to_invent()}>"Invent a new forecast"</menus.MenuItem>
    <menus.MenuItem disabled={state.summaries.is_empty()} on.click={replacing.ask_to_discard()}>
      "Discard the draft"
    </menus.MenuItem>
    <menus.MenuItem on.click={ask_to_skip()}>"Let {skipped_hours} hours pass…"</menus.MenuItem>
    <menus.MenuItem on.click={handing.hand_over()}>"Hand over"</menus.MenuItem>
    <menus.MenuItem on.click={taking.choose_file()}>"Take over…"</menus.MenuItem>
    <menus.MenuItem on.click={ask_to_start_over(with_example: true)}>
      "Start the example again…"
    </menus.MenuItem>
    <menus.MenuItem on.click={ask_to_start_over(with_example: false)}>
      "Start with an empty desk…"
    </menus.MenuItem>
  </menus.Menu>
}

const skipped_hours = 3

action ask_to_skip() {
  skip if running

  detail =
    "This is for practice. Those hours become past as they were issued, and can't be changed again."
  if await dialog.confirm(
    "Let {skipped_hours} hours pass?",
    detail: detail,
    accept: "Let them pass",
  ) {
    desk_clock.skip_ahead(skipped_hours)
  }
}

action ask_to_start_over(with_example: Bool = false) {
  skip if running

  detail = "This erases the draft and every bulletin that was sent from this browser or taken over."
  if await dialog.confirm(
    "Start over?",
    detail: detail,
    accept: "Erase and start over",
    is_destructive: true,
  ) {
    hour = calendar.hour_of(Clock.now())
    state.start_over(if with_example { example.desk(hour) } else { Desk(hour) })
    looking.start_over()
  }
}
