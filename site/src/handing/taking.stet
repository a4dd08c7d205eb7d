// Takes the desk over from the last shift's file.
import uploads
import widgets/toasts
import ../looking
import ../refusal_notice
import ../rules/handover { Handover }
import ../rules/places { Place }
import ../rules/takeover { Question }
import ../state/state
import ./question { Ask }

data Offer { file: Handover, question: Question }

var offer: Offer? = none

// The chooser is drawn outside the menu, which has closed by the time that she has picked a file.
pub fn choose_file() { Window.click_match("#take-over-file", 0) }

pub view TakeOver() {
  <div class="sr-only" aria-hidden="true">
    <uploads.FileButton
      id="take-over-file"
      tabindex="-1"
      multiple={false}
      on.files={for file in value { open(file) }}
    >
      "Choose a file to take over"
    </uploads.FileButton>
  </div>
  if @offer is some(offer) {
    <Ask question={offer.question} on.accept={accept(value)} on.decline={@offer = none}/>
  }
}

action open(chosen: File) {
  restart if running

  text = await Files.read_text(chosen) else return refusal_notice.show(:damaged_file)
  file = handover.read(text) else return refusal_notice.show(:damaged_file)
  question = state.question_about(file) catch refusal { return refusal_notice.show(refusal) }
  @offer = Offer { file, question }
}

fn accept(kept: [Place]) {
  answered = @offer.take() else return
  state.take_over(answered.file, answered.question, kept) catch refusal {
    return refusal_notice.show(refusal)
  }

  refusal_notice.withdraw()
  looking.start_over()
  toasts.show("Took over the desk.", kind: :success)
}
