// One hour on three maps: as it was issued, as it's drafted, and as it's settled so far.
import icons { Icon }
import ../chart/bars { Comparison }
import ../chart/pointer
import ../looking
import ../rules/notices { Notice }
import ../rules/places { Place }
import ../rules/weather { District }
import ../state/state
import ../state/store
import ../words/clock
import ./norway

var is_playing = false

live first_hour = looking.timeline.first_hour
live final_hour = looking.timeline.end_hour - 1

// The maps follow the pointer while it's on the chart.
pub live shown_hour = pointer.point?.hour() else looking.hour.clamp(@first_hour, @final_hour)

task play {
  run while @is_playing

  if looking.hour >= @final_hour { looking.show_hour(state.now) }
  while looking.hour < @final_hour {
    await sleep(250ms)
    looking.show_hour(max(looking.hour, @first_hour) + 1)
  }

  @is_playing = false
}

pub view Maps() {
  <section class="maps card" aria-label="Maps">
    <div class="scrubber">
      <button
        class="small"
        aria-label={if @is_playing { "Pause" } else { "Play the hours" }}
        on.click={@is_playing = not @is_playing}
      >
        <Icon name={if @is_playing { icons.pause } else { icons.play }}/>
        {clock.short(@shown_hour)}
      </button>
      <input
        type="range"
        aria-label="Hour on the maps"
        aria-valuetext={clock.short(@shown_hour)}
        min="0"
        max={@final_hour - @first_hour}
        value={@shown_hour - @first_hour}
        on.input={looking.show_hour(@first_hour + value)}
      />
    </div>
    <div class="three">
      <CountyMap title="Issued" picture={state.issued}/>
      <CountyMap title="Draft" picture={pointer.preview.notices(state.now)}/>
      <CountyMap title="Settled" picture={state.settled}/>
    </div>
  </section>
}

view CountyMap(title: Str, picture: [Notice]) {
  live comparison = Comparison { record: store.desk.record, after: picture }

  <figure>
    <figcaption>{title}</figcaption>
    <svg
      viewBox="0 0 {norway.width} {norway.height}"
      role="img"
      aria-label="{title}: {looking.hazard.name} at {clock.short(@shown_hour)}"
    >
      for district in District.all {
        level = @comparison.cell(Place { hazard: looking.hazard, district }, @shown_hour).after
        <path
          d={norway.outline(district)}
          data-level={level.name}
          class.pointed={pointer.point?.district == district}
        >
          <title>"{district.label}: {level.label}"</title>
        </path>
      }
    </svg>
  </figure>
}
