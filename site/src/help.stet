// A short account of how the page works.
import widgets/dialog
import widgets/shortcuts
import ./commands

pub view Help(on.close) {
  <dialog.Dialog class="help" aria-label="How it works" on.close={on.close()}>
    // Without this the focus would start on Close, and a phone would open at the bottom.
    <h2 tabindex="-1" autofocus>"How it works"</h2>
    <p>
      "A new forecast has come in, and the public has already been warned. What do they need to hear now?"
    </p>
    <ol>
      <li><b>"Draft. "</b>"Redraw the wind and snow warnings as you now see them."</li>
      <li>
        <b>"Review. "</b>
        "Accept each change or keep what was issued, for all its districts or one by one."
      </li>
      <li><b>"Messages. "</b>"Read what each district will be told, and send it."</li>
      <li>
        <b>"Sent. "</b>"Follow the links between the messages, and copy or download a bulletin."
      </li>
    </ol>
    <p>
      "No district loses a warning without being told. Past hours are never rewritten. A rise in severity is never passed off as minor."
    </p>
    <p>
      <b>"Repeating. "</b>
      "If the public may have forgotten a warning, press Repeat on its message in Sent. After a yes, its districts are told that it's still in force, and the repeat replaces that message. Your draft and decisions stay as they are, but Undo stops there."
    </p>
    <p>
      "A repeat leaves out past hours, and any district where the message has been replaced. If that leaves nothing, it isn't sent."
    </p>
    <p>
      <b>"Handing over. "</b>
      "At the end of a shift, Hand over in the Desk menu downloads the desk as one file. The next forecaster opens it with Take over, and her numbers and links carry on. Send from one desk only, or numbers will repeat."
    </p>
    <p>
      "The file must have every bulletin that her desk has sent, so any file suits an empty desk. She's asked first, and where she has drafted something else, she picks her own draft or the file's. Taking over sends nothing, and can't be undone."
    </p>
    <shortcuts.Sheet commands={commands.all}/>
    <p class="muted">
      "The example's weather is invented. Everything stays in this browser unless you hand it over, and nothing reaches the public."
    </p>
    <button class="primary" on.click={on.close()}>"Close"</button>
  </dialog.Dialog>
}
