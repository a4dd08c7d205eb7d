// Invents a new forecast to practise on. It redraws the draft by the edits that she could make.
import random
import ../rules/draft { Draft, Item }
import ../rules/horizon { horizon }
import ../rules/terms { Hour, Terms }
import ../rules/warnings { Warning }
import ../rules/weather { District, Hazard, Level }

type Turn = holds | arrives_later | lingers | spreads | worsens | worsens_in_part | eases

// Every warning in the draft has to be in the future or under way.
pub fn redraw(edit draft: Draft, now: Hour, seed: Int) {
  var dice = random.new(seed)
  for item in copy draft.items {
    turn = Turn.all[dice.below(Turn.all.size)]
    take_turn(edit draft, item, turn, hours: 2 + dice.below(4), latest: horizon(now))
  }

  for hazard in Hazard.all {
    first = dice.below(District.all.size - 2)
    from = now + 12 + dice.below(18)
    terms = Terms { level: :yellow, from, to: from + 6 + dice.below(8), wording: "" }
    _ = draft.add(Warning {
      hazard,
      districts: copy District.all[first..first + 1 + dice.below(3)],
      terms,
    })
  }
}

fn take_turn(edit draft: Draft, item: Item, turn: Turn, hours: Int = 0, latest: Int = 0) {
  (id, terms, districts) = (item.id, copy item.warning.terms, copy item.warning.districts)
  later_end = min(terms.to + hours, latest)
  match turn {
    :holds => {}
    :arrives_later => draft.apply(id, :set_hours(terms.from + hours, later_end))
    :lingers => draft.apply(id, :set_hours(terms.from, later_end))
    :spreads => {
      neighbour = District.all.get(Int(districts[districts.size - 1]) + 1) else return
      draft.apply(id, :toggle(neighbour))
    }
    :worsens => step_level(edit draft, id, terms.level, 1)
    :worsens_in_part => {
      draft.apply(id, :split_at((terms.from + terms.to) / 2))
      step_level(edit draft, id, terms.level, 1)
    }
    :eases => step_level(edit draft, id, terms.level, -1)
  }
}

// The old wording was for the old level, so it gives way to the standard one.
fn step_level(edit draft: Draft, id: Int, level: Level, step: Int) {
  next = Level.all.get(Int(level) + step) else return
  if next == :clear { return draft.apply(id, :remove) }
  draft.apply(id, :set_level(next))
  draft.apply(id, :reword(""))
}
