// The fields of one drafted warning. Each takes effect at once, so there's nothing to save.
import icons { Icon }
import widgets/menus
import ../rules/draft { standard_wording }
import ../rules/horizon { horizon }
import ../rules/terms { Hour, Terms }
import ../rules/warnings { Warning }
import ../rules/weather { District, Level }
import ../state/state
import ../words/clock
import ../words/phrases

pub view Form(id: Int, warning: Warning) {
  <div class="details">
    <LevelField id={id} level={warning.terms.level}/>
    <HoursFields id={id} terms={warning.terms}/>
    <DistrictsField id={id} chosen={warning.districts}/>
    <label>
      "Wording"
      <textarea
        placeholder={standard_wording(warning.hazard, warning.terms.level)}
        value={warning.terms.wording}
        on.input={state.apply(id, :reword(value))}
      ></textarea>
    </label>
    <div class="row">
      <SplitMenu id={id} warning={warning}/>
      <MergeMenu id={id} warning={warning}/>
      <button class="ghost small end" on.click={state.apply(id, :remove)}>
        <Icon name={icons.trash}/>
        "Remove"
      </button>
    </div>
  </div>
}

view LevelField(id: Int, level: Level) {
  <div class="levels" role="group" aria-label="Level">
    for choice in Level.all[1..] {
      <button
        data-level={choice.name}
        aria-pressed={choice == level}
        on.click={state.apply(id, :set_level(choice))}
      >
        {choice.label}
      </button>
    }
  </div>
}

view HoursFields(id: Int, terms: Terms) {
  live latest = horizon(state.now)

  fn start_at(hour: Hour) { state.apply(id, :set_hours(hour, max(terms.to, hour + 1))) }

  <div class="hours">
    <label>
      "From"
      <select value={terms.from} on.change={start_at(value)}>
        <Hours from={state.now} to={@latest}/>
      </select>
    </label>
    <label>
      "Until"
      <select value={terms.to} on.change={state.apply(id, :set_hours(terms.from, value))}>
        <Hours from={terms.from + 1} to={@latest + 1}/>
      </select>
    </label>
  </div>
}

view Hours(from: Int, to: Int) {
  for hour in from..to { <option value="{hour}">{clock.short(hour)}</option> }
}

view DistrictsField(id: Int, chosen: [District]) {
  <div class="districts" role="group" aria-label="Districts">
    for district in District.all {
      <label>
        <input
          type="checkbox"
          checked={chosen.has(district)}
          disabled={chosen == [district]}
          on.change={state.apply(id, :toggle(district))}
        />
        {district.label}
      </label>
    }
  </div>
}

view SplitMenu(id: Int, warning: Warning) {
  live hours = split_points(warning.terms)
  live districts = if warning.districts.size > 1 { warning.districts } else { [] }

  <menus.Menu class="small" disabled={@hours.is_empty() and @districts.is_empty()}>
    view label() { <Icon name={icons.split}/>"Split" }
    for district in @districts {
      <menus.MenuItem on.click={state.apply(id, :split_off(district))}>
        "Split off {district.label}"
      </menus.MenuItem>
    }
    for hour in @hours {
      <menus.MenuItem on.click={state.apply(id, :split_at(hour))}>
        "Split at {clock.short(hour)}"
      </menus.MenuItem>
    }
  </menus.Menu>
}

// A long warning offers every third hour, which keeps the menu short.
fn split_points(terms: Terms) -> List<Int> {
  inside = List.filled_by(terms.to - terms.from - 1, at => terms.from + 1 + at)
  if inside.size <= 6 { inside } else { inside.filter(hour => clock.hour_of_day(hour) % 3 == 0) }
}

view MergeMenu(id: Int, warning: Warning) {
  live others =
    state.draft.items.filter(item => item.id != id and item.warning.hazard == warning.hazard)

  <menus.Menu class="small" disabled={@others.is_empty()}>
    view label() { <Icon name={icons.merge}/>"Merge with" }
    for other in @others {
      <menus.MenuItem on.click={state.apply(id, :absorb(other.id))}>
        "{phrases.describe(other.warning)}, {clock.short(other.warning.terms.from)}"
      </menus.MenuItem>
    }
  </menus.Menu>
}
