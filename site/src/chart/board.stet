// The card that holds the chart, with its choice of hazard and its key.
import ../looking
import ../parts { HazardIcon }
import ../rules/notices { Notice }
import ../rules/places { Place }
import ../rules/weather { Hazard }
import ../state/state
import ../state/store
import ../words/clock
import ./bars { Comparison }
import ./chart { Chart, describe }
import ./pointer

pub view Board() {
  live picture: (Str, List<Notice>) = match looking.step {
    :draft => ("Draft", pointer.preview.notices(state.now))
    :review => ("Draft", state.proposed)
    :send => ("Settled", state.settled)
    :sent => ("In force", state.issued)
  }

  live comparison = Comparison { record: store.desk.record, after: @picture.1 }

  <section class="board card" aria-label="Districts and hours">
    <header>
      <div class="segmented" role="group" aria-label="Hazard">
        for hazard in Hazard.all {
          <button aria-pressed={looking.hazard == hazard} on.click={looking.show_hazard(hazard)}>
            <HazardIcon hazard={hazard}/>
            {hazard.label}
          </button>
        }
      </div>
      <Key after={@picture.0}/>
    </header>
    <Chart comparison={@comparison} hazard={looking.hazard}/>
    <Readout comparison={@comparison}/>
  </section>
}

// Says what the pointer is on, or else what it can do.
view Readout(comparison: Comparison) {
  <p class="readout">
    if pointer.point is some(point) {
      (place, hour) = (Place { hazard: looking.hazard, district: point.district }, point.hour())
      <b>"{point.district.label}, {clock.short_span(hour, hour + 1)}: "</b>
      {describe(comparison.cell(place, hour))}
    } else {
      {hint(looking.step)}
    }
  </p>
}

table hint(step: looking.Step) -> Str {
  :draft  => "Drag to draw a warning, move one or pull its ends. Hold Shift to draw a higher one on top."
  :review => "The new draft is set against what the public was told. Click a change to decide it."
  :send   => "This is the settled picture, which the messages will put in force."
  :sent   => "This is what the public has been told. The hatched hours are past, and can't be changed."
}

view Key(after: Str) {
  <ul class="key" aria-label="Key">
    <li><span class="thin"></span>"Issued"</li>
    <li><span class="thick"></span>{after}</li>
    <li><b>"▲"</b>"Raised"</li>
    <li><b>"+"</b>"Added"</li>
    <li><b>"▼"</b>"Lowered"</li>
    <li><b>"✕"</b>"Lifted"</li>
    <li><b>"✎"</b>"Reworded"</li>
  </ul>
}
