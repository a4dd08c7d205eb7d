// The phrases that the page and the messages share.
import ../rules/warnings { Warning }
import ../rules/weather { District, Hazard, Level }

// As in "Troms, Agder and Oslo".
pub fn list(items: [Text]) -> Text {
  claim every item in items { result.contains(item) }

  last = items.last() else return ""
  if items.size == 1 { return last }
  "{items[..items.size - 1].join(", ")} and {last}"
}

pub fn districts(named: [District]) -> Text {
  claim if named.size == District.all.size {
    result == "All districts"
  } else {
    every district in named { result.contains(district.label) }
  }

  if named.size == District.all.size { return "All districts" }
  list(named.map(district => Text(district.label)))
}

// As in "Orange wind".
pub fn title(level: Level, hazard: Hazard) -> Text { "{level.label} {hazard.name}" }

pub fn describe(warning: Warning) -> Text {
  "{title(warning.terms.level, warning.hazard)} for {districts(warning.districts)}"
}

pub fn movement(before: Level, after: Level) -> Text {
  claim if after.is_above(before) {
    result
      == if before == :clear {
        "{after.label} added"
      } else {
        "Raised from {before.name} to {after.name}"
      }
  }

  claim if before.is_above(after) {
    result
      == if after == :clear {
        "{before.label} lifted"
      } else {
        "Lowered from {before.name} to {after.name}"
      }
  }

  if before == after { return after.label }
  if before == :clear { return "{after.label} added" }
  if after == :clear { return "{before.label} lifted" }
  "{if after.is_above(before) { "Raised" } else { "Lowered" }} from {before.name} to {after.name}"
}

pub fn ahead_of_the_clock(hours: Int) -> Text {
  lead = hours.with_noun("hour", "hours")
  those_count = if hours == 1 { "That hour counts" } else { "Those hours count" }
  "The desk is {lead} ahead of the real clock. {those_count} as past and can't be changed."
}

expect districts([:troms, :agder, :oslo]) == "Troms, Agder and Oslo"
expect movement(:yellow, :red) == "Raised from yellow to red"
expect movement(:red, :clear) == "Red lifted"
