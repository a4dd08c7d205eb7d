// Takes the desk over from the last shift's file.
import uploads
import widgets/toasts
import ../looking
import ../refusals
import ../rules/handover { Handover }
import ../rules/takeover { Objection, Place, Question }
import ../state/state
import ./question { Ask }

data Offer { file: Handover, question: Question }

var offer: Offer? = none

// The chooser is drawn outside the menu, which has closed by the time that she has picked a file.
pub fn choose_file() { Window.click_match("#take-over-file", 0) }

pub view TakeOver() {
  <div class="sr-only" aria-hidden="true">
    <uploads.FileButton
      id="take-over-file"
      tabindex="-1"
      multiple={false}
      on.files={for file in value { open(file) }}
    >
      "Choose a file to take over"
    </uploads.FileButton>
  </div>
  if @offer is some(offer) {
    <Ask question={offer.question} on.accept={accept(value)} on.decline={@offer = none}/>
  }
}

action open(chosen: File) {
  restart if running

  text = await Files.read_text(chosen) else return refuse(:damaged)
  file = handover.read(text) else return refuse(:damaged)
  question = state.question_about(file) catch objection { return refuse(objection) }
  @offer = Offer { file, question }
}

fn accept(kept: [Place]) {
  answered = @offer.take() else return
  state.take_over(answered.file, answered.question, kept) catch objection {
    return refuse(objection)
  }

  refusals.withdraw()
  looking.start_over()
  toasts.show("Took over the desk.", kind: :success)
}

fn refuse(objection: Objection) {
  refusals.show("Nothing was taken over, since {explain(objection)}")
}

fn explain(objection: Objection) -> Text {
  way_out = "An empty desk could take it."
  match objection {
    :damaged => "the file is damaged, or isn't one that Hand over made."
    :older(first, last) =>
      "the file is older than this desk. It lacks {named(first, last)}. {way_out}"
    :differs(first) => "Bulletin {first} differs between the file and this desk. {way_out}"
    :outdated =>
      "another tab or the clock has changed the desk meanwhile. Please choose the file again."
    :unsaved => "the desk couldn't be saved."
  }
}

fn named(first: Int, last: Int) -> Text {
  if first == last { return "Bulletin {first}" }
  "Bulletins {first} {if last == first + 1 { "and" } else { "to" }} {last}"
}

expect named(2, 3) == "Bulletins 2 and 3" and named(2, 40) == "Bulletins 2 to 40"
