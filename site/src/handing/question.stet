// The one question that comes before taking over.
import widgets/dialog
import ../parts { HazardIcon }
import ../rules/places { Place }
import ../rules/takeover { Clash, Question }
import ../rules/terms { Terms }
import ../rules/weather { District }
import ../words/clock
import ../words/phrases

// A yes gives the places where she keeps her own draft.
pub view Ask(question: Question, on.accept: List<Place>, on.decline) {
  var kept = List<Place>()

  fn pick(place: Place, keeps_mine: Bool) {
    @kept.retain(other => other != place)
    if keeps_mine { @kept.push(place) }
  }

  <dialog.AlertDialog class="take-over" aria-labelledby="take-over-title" on.close={on.decline()}>
    <h2 id="take-over-title">"Take over this desk?"</h2>
    <div class="reading" tabindex="0" autofocus>
      <div class="facts">
        for fact in facts(question) { <p>{fact}</p> }
      </div>
      if not question.choices.is_empty() {
        <h3>"Your own draft differs in {question.choices.size.with_noun("place", "places")}"</h3>
      }
      for choice in question.choices {
        <Choice
          choice={choice}
          keeps_mine={@kept.has(choice.place)}
          on.pick={pick(choice.place, value)}
        />
      }
      if not question.too_late.is_empty() {
        <h3>"Too late to keep"</h3>
        <p>"You drafted these for hours that are already past in the file."</p>
      }
      for clash in question.too_late { <TooLate clash={clash}/> }
    </div>
    <footer>
      <button on.click={on.decline()}>"Cancel"</button>
      <button class="primary" on.click={on.accept(@kept)}>"Take over"</button>
    </footer>
  </dialog.AlertDialog>
}

fn facts(question: Question) -> List<Text> {
  count = question.bulletin_count.with_noun("new bulletin", "new bulletins")
  var said: List<Text> = [
    match question.numbers {
      none => "The file has no new bulletins."
      some((first, last)) if first == last => "The file has {count}, with message no. {first}."
      some((first, last)) => "The file has {count}, with messages nos. {first} to {last}."
    },
    if question.rises.is_empty() {
      "No district's issued level goes up."
    } else if question.rises.size == District.all.size {
      "The issued level goes up in every district."
    } else {
      "The issued level goes up in {phrases.districts(question.rises)}."
    },
  ]
  if question.hours_early > 0 { said.push(phrases.ahead_of_the_clock(question.hours_early)) }
  unless = if question.choices.is_empty() { "" } else { ", except where you keep yours" }
  said.push(
    "The draft becomes the file's{unless}, with every change undecided. This can't be undone."
  )
  said
}

view Choice(choice: Clash, keeps_mine: Bool, on.pick: Bool) {
  live group = "{choice.place.hazard.name}-{choice.place.district.name}"

  <fieldset class="choice" id="choice-{@group}">
    <legend><PlaceName place={choice.place}/></legend>
    <label class="mine">
      <input type="radio" name="draft-{@group}" checked={keeps_mine} on.change={on.pick(true)}/>
      <b>"Keep mine"</b>
      <Warnings lane={choice.mine}/>
    </label>
    <label class="theirs">
      <input
        type="radio"
        name="draft-{@group}"
        checked={not keeps_mine}
        on.change={on.pick(false)}
      />
      <b>"Take the file's"</b>
      <Warnings lane={choice.theirs}/>
    </label>
  </fieldset>
}

view TooLate(clash: Clash) {
  <div class="too-late">
    <h4><PlaceName place={clash.place}/></h4>
    <div class="mine"><b>"You drafted"</b><Warnings lane={clash.mine}/></div>
    <div class="theirs"><b>"The public was told"</b><Warnings lane={clash.theirs}/></div>
  </div>
}

view PlaceName(place: Place) {
  <HazardIcon hazard={place.hazard}/>
  "{place.hazard.label} in {place.district.label}"
}

view Warnings(lane: [Terms]) {
  for at, terms in lane key at {
    <span class="drafted" data-level={terms.level.name}>
      <strong>"{terms.level.label}, {clock.long_span(terms.from, terms.to)}. "</strong>
      <span>{terms.wording}</span>
    </span>
  }
  if lane.is_empty() { <span class="drafted" data-level="clear">"No warning"</span> }
}
