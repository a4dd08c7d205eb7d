// The chart of districts by hours. In each row, the thin line is what was issued, and the thick bar
// is what would take its place.
import ../looking
import ../maps/maps
import ../rules/places { Place }
import ../rules/terms { Terms }
import ../rules/weather { District, Hazard }
import ../state/state
import ../state/store
import ../words/clock
import ../words/phrases
import ./bars { Bar, Cell, Comparison }
import ./gesture { Hold }
import ./pointer
import ./timeline { hours_behind }

pub view Chart(comparison: Comparison, hazard: Hazard) {
  <div class="chart" data-step={looking.step.name}>
    <Axis/>
    <div class="names" aria-hidden="true">
      for district in District.all { <div>{district.label}</div> }
    </div>
    <div
      class="plot"
      id="plot"
      data-pointer={pointer_shape(pointer.hold)}
      on.pointerdown={pointer.press(event)}
      on.pointermove={pointer.move(event)}
      on.pointerup={pointer.release()}
      on.pointercancel={pointer.cancel()}
      on.pointerleave={pointer.leave()}
    >
      <Gridlines/>
      <div
        class="map-hour"
        style.left="{left_of(maps.shown_hour)}%"
        style.width="{percent(1)}%"
      ></div>
      for district in District.all {
        <ul class="lane" data-district={district.name} aria-label={district.label}>
          for bar in comparison.bars(Place { hazard, district }) { <BarView bar={bar}/> }
        </ul>
      }
      <Outlines hazard={hazard}/>
      <div class="past" style.width="{percent(hours_behind)}%"></div>
    </div>
  </div>
}

fn percent(hours: Int) -> F64 { F64(hours) * 100.0 / F64(looking.timeline.hour_count()) }

fn left_of(hour: Int) -> F64 { percent(hour - looking.timeline.first_hour) }

fn pointer_shape(hold: Hold?) -> Str {
  match hold {
    some(:draw(_)) => "draw"
    some(:move(_)) => "move"
    some(_) => "pull"
    none => "point"
  }
}

// Rings the warning or the change that's open in the panel, and marks what she has turned down.
view Outlines(hazard: Hazard) {
  if looking.step == :draft {
    warning = pointer.preview.get(looking.selected else return) else return
    if warning.hazard != hazard { return }
    for district in warning.districts {
      <Span kind="ring grips" district={district} covered={[warning.terms]}/>
    }
  } else if looking.step == :review {
    for at, item in state.summaries key at {
      if item.change.hazard != hazard { continue }
      for proposal in item.change.proposals key proposal.district {
        covered = proposal.ended + proposal.begun
        if store.desk.choice_for(proposal) == :keep {
          <Span kind="kept" district={proposal.district} covered={covered}/>
        }
        if looking.open_at == at {
          <Span kind="ring" district={proposal.district} covered={covered}/>
        }
      }
    }
  }
}

view Span(kind: Literal, district: District, covered: [Terms]) {
  live from = covered.map(terms => terms.from).min() else 0
  live to = covered.map(terms => terms.to).max() else 0

  <div
    class="span {kind}"
    data-row={district.name}
    style.top="calc({Int(district)} * var(--row))"
    style.left="{left_of(@from)}%"
    style.width="{percent(@to - @from)}%"
  ></div>
}

view Axis() {
  <div class="axis" aria-hidden="true">
    for hour in looking.timeline.first_hour..looking.timeline.end_hour {
      (of_day, from_now) = (clock.hour_of_day(hour), (hour - state.now).abs())
      if of_day == 0 and hour < looking.timeline.end_hour - 5 {
        <b class="day" style.left="{left_of(hour)}%">{clock.day(hour)}</b>
      }
      if of_day % 3 == 0 and from_now > 2 {
        <span
          class="tick"
          class.spare={of_day % 6 != 0 or from_now <= 4}
          style.left="{left_of(hour)}%"
        >
          {of_day.zero_pad(2)}
        </span>
      }
    }
    <span class="tick now" style.left="{left_of(state.now)}%">"Now"</span>
  </div>
}

view Gridlines() {
  for hour in looking.timeline.first_hour..looking.timeline.end_hour {
    of_day = clock.hour_of_day(hour)
    if of_day % 3 == 0 {
      <div class="gridline" class.midnight={of_day == 0} style.left="{left_of(hour)}%"></div>
    }
  }
}

view BarView(bar: Bar) {
  live cell = bar.cell

  <li
    class="bar"
    data-trend={@cell.trend.name}
    style.left="{left_of(bar.from)}%"
    style.width="{percent(bar.to - bar.from)}%"
  >
    <span class="was" data-level={@cell.before.name}></span>
    <span class="is" data-level={@cell.after.name} aria-hidden="true">
      {@cell.trend.sign}
      <span class="word">
        " {if @cell.after == :clear { "Lifted" } else { @cell.after.label }}"
      </span>
    </span>
    <span class="sr-only">"{clock.short_span(bar.from, bar.to)}: {describe(@cell)}"</span>
  </li>
}

pub fn describe(cell: Cell) -> Text {
  movement = phrases.movement(cell.before, cell.after)
  if cell.is_past { return "{movement} (past)" }
  if cell.trend == :reworded { "{movement}, reworded" } else { movement }
}
