// What the page says once the saved desk is about to outgrow the browser's storage.
import ./state/store

// Four fifths of the 5 MB that a browser keeps for a site.
const nearly_full_bytes = 4_000_000

var is_nearly_full = false

task watch_the_size {
  restart on store.desk

  @is_nearly_full = store.saved_bytes() > nearly_full_bytes
}

pub view NearlyFullNotice() {
  if @is_nearly_full {
    <p class="alert warning nearly-full" role="status">
      "The desk is nearly full. Once it's full, nothing can be sent until you start over, so do that on a calm day. First download any bulletins that you want to keep."
    </p>
  }
}
