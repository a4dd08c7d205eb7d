// The bulletins that have been sent, newest first.
import browser
import icons { Icon }
import widgets/toasts
import ../looking
import ../messages/listener { ListenerField }
import ../messages/message { MessageList }
import ../rules/messages { Bulletin }
import ../state/store
import ../words/bulletins
import ../words/clock
import ./repeat { RepeatButton }

const page_size = 20

pub view History() {
  var most_shown = page_size
  live sent = store.desk.record.bulletins
  live older_count = max(@sent.size - @most_shown, 0)

  // A link draws just the bulletin that it leads to, since there may be hundreds in between.
  live linked_at = @sent[..@older_count].find_where(
    bulletin => bulletin.messages.any(message => message.number == looking.followed)
  )

  fn show_more() {
    Window.focus("bulletin-{@older_count}")
    @most_shown += page_size
  }

  <div class="panel-body">
    if @sent.is_empty() {
      <p class="empty">"Nothing has been sent yet."</p>
    } else {
      <ListenerField/>
    }
    for at in reverse @older_count..@sent.size {
      <SentBulletin bulletin={@sent[at]} number={at + 1}/>
    }
    if @older_count > 0 {
      <button on.click={show_more()}>"Show {min(@older_count, page_size)} more"</button>
    }
    if @linked_at is some(at) { <SentBulletin bulletin={@sent[at]} number={at + 1}/> }
  </div>
}

view SentBulletin(bulletin: Bulletin, number: Int) {
  <div class="row bulletin" id="bulletin-{number}" tabindex="-1">
    <h2>"Bulletin {number} " <small class="muted">{clock.long(bulletin.hour)}</small></h2>
    <button
      class="ghost small end"
      aria-label="Copy bulletin {number}"
      on.click={copy_text(bulletin)}
    >
      <Icon name={icons.clipboard}/>
      "Copy"
    </button>
    <button
      class="ghost small"
      aria-label="Download bulletin {number}"
      on.click={download(bulletin)}
    >
      <Icon name={icons.download}/>
      "Download"
    </button>
  </div>
  <MessageList messages={bulletin.messages}>
    view buttons(message) {
      if message.kind() != :cancel { <RepeatButton message={message}/> }
    }
  </MessageList>
}

fn download(bulletin: Bulletin) {
  Files.download(File([bulletins.plain_text(bulletin)], bulletins.file_name(bulletin)))
}

action copy_text(bulletin: Bulletin) {
  skip if running

  if await Clipboard.write(bulletins.plain_text(bulletin)) {
    toasts.show("Copied the whole bulletin.")
  } else {
    toasts.show("This browser wouldn't copy it. Try Download.", kind: :error)
  }
}
