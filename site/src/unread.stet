// What the page says while its desk stands in for a saved one that couldn't be read.
import browser
import icons { Icon }
import ./refusals
import ./state/state
import ./state/store

pub view UnreadNotice() {
  if store.desk.unread is some(text) {
    <div class="alert danger unread" role="alert">
      <p>
        <b>"The saved desk couldn't be read, and warnings may still be in force. "</b>
        "Nothing can be sent or handed over until you take over or start over, in the Desk menu. Either erases the unread text."
      </p>
      <button class="small" on.click={Files.download(File([text], "unread-desk.txt"))}>
        <Icon name={icons.download}/>
        "Download the unread text"
      </button>
    </div>
  }
}

// A refusal mustn't go on giving this reason, whichever tab has replaced the desk.
task withdraw_the_reason {
  restart on state.is_unread

  if not state.is_unread { refusals.withdraw() }
}
