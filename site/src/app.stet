// A forecaster's desk, where a new draft is set against the warnings that were issued.
import widgets/dialog
import widgets/toasts
import widgets/tooltips
import ./chart/board { Board }
import ./commands
import ./handing/taking { TakeOver }
import ./maps/maps { Maps }
import ./masthead { Masthead }
import ./panel { Panel }
import ./rules/desk { Desk }
import ./rules/example
import ./state/desk_clock
import ./state/state
import ./state/store

// A bulletin can't be taken back, so none goes out unless she has said yes.
claim before state.send(_) { dialog.confirm returned true }
claim never uses Desk.send except [state.send, example.desk]
claim before state.repeat(_, _) { dialog.confirm returned true }
claim never uses Desk.repeat except [state.repeat]

// Starting over erases the record, so that takes a yes too.
claim before state.start_over(_) { dialog.confirm returned true }
claim never uses store.replace_with except [state.start_over]

// So does replacing a draft that differs from what's issued.
claim before state.discard_draft() { dialog.confirm returned true or state.summaries.is_empty() }
claim before state.invent_forecast() { dialog.confirm returned true or state.summaries.is_empty() }
claim never uses Desk.discard_draft except [state.discard_draft]

// An hour that's past can't be reopened, so only the clock or a yes may end one.
claim before desk_clock.skip_ahead(_) { dialog.confirm returned true }
claim never uses Desk.advance except [desk_clock.skip_ahead, desk_clock.catch_up, example.desk]
claim never uses store.change_hour except [desk_clock.skip_ahead, desk_clock.catch_up]

// Taking over adds bulletins and can end hours, so it has to go the way that checks the saving.
claim never uses Desk.take_over except [state.take_over]

view Page() {
  <div class="desk" on.keydown={commands.press(event)}>
    <Masthead/>
    <main>
      <div class="pictures"><Board/><Maps/></div>
      <Panel/>
    </main>
    <TakeOver/>
    <dialog.ConfirmDialog/>
    <toasts.ToastList/>
    <tooltips.Tooltips/>
  </div>
}
