// Every bulletin that has been sent, newest first.
import browser
import icons { Icon }
import widgets/toasts
import ../rules/messages { Bulletin }
import ../state
import ../words/bulletins
import ../words/clock
import ./message { MessageList }
import ./outbox { ListenerField }

pub view History() {
  live sent = state.desk.record.bulletins

  <div class="panel-body">
    if @sent.is_empty() {
      <p class="empty">"Nothing has been sent yet."</p>
    } else {
      <ListenerField/>
    }
    for at, bulletin in reverse @sent key at {
      <div class="row bulletin">
        <h2>"Bulletin {at + 1} " <small class="muted">{clock.long(bulletin.hour)}</small></h2>
        <button
          class="ghost small end"
          aria-label="Copy bulletin {at + 1}"
          on.click={copy_text(bulletin)}
        >
          <Icon name={icons.clipboard}/>
          "Copy"
        </button>
        <button
          class="ghost small"
          aria-label="Download bulletin {at + 1}"
          on.click={download(bulletin)}
        >
          <Icon name={icons.download}/>
          "Download"
        </button>
      </div>
      <MessageList messages={bulletin.messages}/>
    }
  </div>
}

fn download(bulletin: Bulletin) {
  Files.download(File([bulletins.plain_text(bulletin)], bulletins.file_name(bulletin)))
}

action copy_text(bulletin: Bulletin) {
  skip if running

  if await Clipboard.write(bulletins.plain_text(bulletin)) {
    toasts.show("Copied the whole bulletin.")
  } else {
    toasts.show("This browser wouldn't copy it. Try Download.", kind: :error)
  }
}
