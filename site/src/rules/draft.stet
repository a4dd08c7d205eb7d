// The forecaster's draft, and the ways in which she can redraw it. It binds nobody until it's sent.
import unicode
import ./notices { Notice }
import ./terms { Hour, Terms }
import ./warnings { Warning }
import ./weather { District, Hazard, Level }

// An id lets the page follow a warning while it's being redrawn. The public never sees one.
pub data Item { key id: Int, warning: Warning }
pub data Draft { items: List<Item>, next_id: Int }

pub type Edit =
  | set_level(Level)
  | set_hours(from: Hour, to: Hour)
  | toggle(District)
  | reword(Text)
  | split_at(Hour)
  | split_off(District)
  | absorb(other_id: Int)
  | remove

pub table standard_wording(hazard: Hazard, level: Level) -> Str {
  _     | :clear  => ""
  :wind | :yellow => "Strong gusts are expected. Secure loose objects."
  :wind | :orange => "Very strong gusts are expected. Avoid exposed places. Ferries may be cancelled."
  :wind | :red    => "Extreme gusts are expected. Stay indoors. There is a danger to life."
  :snow | :yellow => "Snow will make driving difficult. Allow extra time."
  :snow | :orange => "Heavy snow is expected. Roads may close. Avoid needless travel."
  :snow | :red    => "Extreme snowfall is expected. Do not travel. Places may be cut off."
}

pub fn Draft.new(warnings: [Warning]) -> Draft {
  claim result.items.map(item => item.warning) == warnings

  var draft = Draft { items: [], next_id: 1 }
  for warning in warnings { _ = draft.add(warning) }
  draft
}

// Returns the new warning's id.
pub fn Draft.add(edit self, warning: Warning) -> Int {
  @items.push(Item { id: @next_id, warning })
  @next_id += 1
  @next_id - 1
}

pub fn Draft.get(self, id: Int) -> Warning? { @items.first_where(item => item.id == id)?.warning }

pub fn Draft.since(self, now: Hour) -> Draft {
  Draft {
    ..self,
    items: @items.filter_map(item => Item { ..item, warning: try item.warning.since(now) }),
  }
}

// What the draft would tell each district from now on.
pub fn Draft.notices(self, now: Hour) -> List<Notice> {
  claim every notice in result { notice.terms.from >= now }
  claim every notice: Notice {
    result.has(notice) == any item in @items {
      item.warning.hazard == notice.hazard
        and item.warning.districts.has(notice.district)
        and tidied(item.warning).terms.since(now) == notice.terms
    }
  }

  @items.flat_map(item => tidied(item.warning).notices()).filter_map(notice => notice.since(now))
}

// The wording is kept as it's typed, but stray spaces aren't news, and no warning goes out blank.
pub fn tidied(warning: Warning) -> Warning {
  claim result
    == Warning { ..warning, terms: Terms { ..warning.terms, wording: result.terms.wording } }
  claim not result.terms.wording.is_empty()
  claim unicode.trim(warning.terms.wording).is_empty()
    or result.terms.wording == unicode.trim(warning.terms.wording)

  typed = unicode.trim(warning.terms.wording)
  wording = if typed.is_empty() {
    standard_wording(warning.hazard, warning.terms.level)
  } else {
    typed
  }

  Warning { ..warning, terms: Terms { ..warning.terms, wording } }
}

// An edit that would leave a warning without a level, an hour or a district does nothing.
pub fn Draft.apply(edit self, id: Int, change: Edit) {
  var warning = @get(id) else return
  match change {
    :set_level(level) => set_level(edit warning, level)
    :set_hours(from, to) => if from < to { warning.terms = Terms { ..warning.terms, from, to } }
    :toggle(district) => toggle(edit warning, district)
    :reword(wording) => warning.terms.wording = with_newlines(wording)
    :split_at(hour) => _ = @add(split_at(edit warning, hour) else return)
    :split_off(district) => _ = @add(split_off(edit warning, district) else return)
    :absorb(other_id) => {
      other = @get(other_id) else return
      if other_id == id or other.hazard != warning.hazard { return }
      warning = merged(warning, other)
      @items.retain(item => item.id != other_id)
    }
    :remove => @items.retain(item => item.id != id)
  }

  if edit @items.first_where(item => item.id == id) is some(item) { item.warning = warning }
}

spec fn Draft.gives(self, notice: Notice) -> Bool {
  any item in @items { tidied(item.warning).gives(notice) }
}

// Whether a warning gives this notice, once what it shares with `like` has the other wording.
spec fn gives_reworded(warning: Warning, like: Warning, wording: Text, notice: Notice) -> Bool {
  (tidied(warning).gives(notice) and not like.gives(notice))
    or (tidied(warning).gives(Notice { ..notice, terms: like.terms })
      and tidied(Warning { ..like, terms: Terms { ..like.terms, wording } }).gives(notice))
}

// Rewords every warning that goes out on the same terms as this one, in this one's districts. Any
// other districts are split off, and keep the words that they have.
pub fn Draft.reword_like(edit self, like: Warning, wording: Str) {
  claim every notice: Notice {
    @gives(notice) == any item in old @items { gives_reworded(item.warning, like, wording, notice) }
  }

  var left_over = List<Warning>()
  spec before = @items
  for at, edit item in @items {
    invariant every i in at..@items.size { @items[i] == before[i] }
    invariant every notice: Notice {
      (any i in 0..at { gives_reworded(before[i].warning, like, wording, notice) })
        == ((any i in 0..at { tidied(@items[i].warning).gives(notice) })
          or any rest in left_over { tidied(rest).gives(notice) })
    }

    if item.warning.hazard != like.hazard or tidied(item.warning).terms != like.terms { continue }
    named = item.warning.districts.filter(district => like.districts.has(district))
    others = item.warning.districts.filter(district => not like.districts.has(district))
    if named.is_empty() { continue }
    if not others.is_empty() {
      left_over.push(Warning { ..item.warning, districts: others })
    }

    item.warning.districts = named
    item.warning.terms.wording = wording
  }

  spec kept = @items.map(item => item.warning)
  for at, warning in left_over {
    invariant @items.map(item => item.warning) == kept + left_over[..at]

    _ = @add(warning)
  }
}

// Pasted text may break its lines in other ways, which a bulletin's text wouldn't indent.
fn with_newlines(typed: Str) -> Text {
  var wording = Text(typed)
  for line_break in ["\r\n", "\r", "\u{b}", "\u{c}", "\u{85}", "\u{2028}", "\u{2029}"] {
    wording = wording.replace(line_break, "\n")
  }

  wording
}

// Standard wording follows the level. Her own wording is left alone.
fn set_level(edit warning: Warning, level: Level) {
  if level == :clear { return }
  if warning.terms.wording == standard_wording(warning.hazard, warning.terms.level) {
    warning.terms.wording = standard_wording(warning.hazard, level)
  }

  warning.terms.level = level
}

fn toggle(edit warning: Warning, toggled: District) {
  districts =
    District.all.filter(district => warning.districts.has(district) != (district == toggled))
  if not districts.is_empty() { warning.districts = districts }
}

// Leaves the earlier part, and returns the later.
fn split_at(edit warning: Warning, hour: Hour) -> Warning? {
  later = try warning.since(hour)
  warning.terms = try warning.terms.until(hour)
  later
}

fn split_off(edit warning: Warning, district: District) -> Warning? {
  if not warning.districts.has(district) or warning.districts.size == 1 { return none }
  toggle(edit warning, district)
  Warning { ..warning, districts: [district] }
}

// The merger covers all that either did, with the level and wording of the more severe.
fn merged(a: Warning, b: Warning) -> Warning {
  stronger = if b.terms.level.is_above(a.terms.level) { b.terms } else { a.terms }
  Warning {
    hazard: a.hazard,
    districts: District.all.filter(
      district => a.districts.has(district) or b.districts.has(district)
    ),
    terms: Terms {
      ..stronger,
      from: min(a.terms.from, b.terms.from),
      to: max(a.terms.to, b.terms.to),
    },
  }
}
