// The bar along the top.
import icons { Icon }
import ./state
import ./words/clock

pub view Masthead() {
  <header class="masthead">
    <Icon name={icons.triangle_alert}/>
    <h1>"Warnings Issued and Revised"</h1>
    <p class="clock">"{clock.long(state.now)} in Norway"</p>
    <div class="tools dark">
      <button
        class="ghost icon"
        aria-label="Undo"
        data-tip="Undo"
        disabled={not state.can_undo}
        on.click={state.step_back()}
      >
        <Icon name={icons.undo_2}/>
      </button>
      <button
        class="ghost icon"
        aria-label="Redo"
        data-tip="Redo"
        disabled={not state.can_redo}
        on.click={state.step_forward()}
      >
        <Icon name={icons.redo_2}/>
      </button>
    </div>
  </header>
}
