// The card that holds the chart, with its choice of hazard and its key.
import ../looking
import ../parts { HazardIcon }
import ../rules/notices { Notice }
import ../rules/weather { Hazard }
import ../state
import ./bars { Comparison }
import ./chart { Chart }

pub view Board() {
  live picture: (Str, List<Notice>) = match looking.step {
    :draft | :review => ("Draft", state.drafted)
    :send => ("Settled", state.settled)
    :sent => ("In force", state.issued)
  }

  live comparison = Comparison { record: state.desk.record, after: @picture.1 }

  <section class="board card" aria-label="Districts and hours">
    <header>
      <div class="segmented" role="group" aria-label="Hazard">
        for hazard in Hazard.all {
          <button aria-pressed={looking.hazard == hazard} on.click={looking.show_hazard(hazard)}>
            <HazardIcon hazard={hazard}/>
            {hazard.label}
          </button>
        }
      </div>
      <Key after={@picture.0}/>
    </header>
    <Chart comparison={@comparison} hazard={looking.hazard}/>
  </section>
}

view Key(after: Str) {
  <ul class="key" aria-label="Key">
    <li><span class="thin"></span>"Issued"</li>
    <li><span class="thick"></span>{after}</li>
    <li><b>"▲"</b>"Raised"</li>
    <li><b>"+"</b>"Added"</li>
    <li><b>"▼"</b>"Lowered"</li>
    <li><b>"✕"</b>"Lifted"</li>
    <li><b>"✎"</b>"Reworded"</li>
  </ul>
}
