// What the page says while its desk stands in for a saved one that couldn't be read.
import browser
import icons { Icon }
import ./state/store

pub view UnreadNotice() {
  if store.desk.unread is some(text) {
    <div class="alert danger unread" role="alert">
      <p>
        <b>"The saved desk couldn't be read, and warnings may still be in force. "</b>
        "Nothing can be sent or handed over until you take over or start over, in the Desk menu. Either erases the unread text."
      </p>
      <button class="small" on.click={Files.download(File([text], "unread-desk.txt"))}>
        <Icon name={icons.download}/>
        "Download the unread text"
      </button>
    </div>
  }
}
