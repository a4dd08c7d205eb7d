// A forecaster's desk, where a new draft is set against the warnings that were issued.
import icons { Icon }
import widgets/dialog
import widgets/toasts
import ./chart/board { Board }
import ./chart/pointer
import ./maps/maps { Maps }
import ./panel { Panel }
import ./state
import ./words/clock

// A bulletin can't be taken back, so none goes out unless she has said yes.
claim before state.send(_) { dialog.confirm returned true }

view Page() {
  <div class="desk" on.keydown.escape={pointer.cancel()}>
    <header class="masthead">
      <Icon name={icons.triangle_alert}/>
      <h1>"Warnings Issued and Revised"</h1>
      <p class="clock">"{clock.long(state.now)} in Norway"</p>
    </header>
    <main>
      <div class="pictures"><Board/><Maps/></div>
      <Panel/>
    </main>
    <dialog.ConfirmDialog/>
    <toasts.ToastList/>
  </div>
}
