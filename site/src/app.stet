// A forecaster's desk, where a new draft is set against the warnings that were issued.
import icons { Icon }
import ./chart/board { Board }
import ./review/review { Review }
import ./state
import ./words/clock

view Page() {
  <div class="desk">
    <header class="masthead">
      <Icon name={icons.triangle_alert}/>
      <h1>"Warnings Issued and Revised"</h1>
      <p class="clock">"{clock.long(state.now)} in Norway"</p>
    </header>
    <main>
      <div class="pictures"><Board/></div>
      <aside class="panel card"><Review/></aside>
    </main>
  </div>
}
