// What a drag on the chart does to the draft.
import ../rules/draft { Draft, Item }
import ../rules/horizon { horizon }
import ../rules/terms { Hour, Terms }
import ../rules/warnings { Warning }
import ../rules/weather { District, Hazard, Level }
import ./timeline { timeline_at }

// A press within this many hours of a warning's end takes hold of that end.
const grip = 0.6

// `time` is in hours, with a fraction for how far across its cell the point is.
pub data Point { district: District, time: F64 }

pub fn Point.hour(self) -> Int {
  @time.floor().to_int() else panic("a point isn't on the chart")
}

// `across` and `down` are shares of the chart's size. A point that's outside is brought to the
// edge.
pub fn point_at(across: F64, down: F64, now: Hour) -> Point {
  row = (down * F64(District.all.size)).to_int_clamped(0, District.all.size - 1)
  shown = timeline_at(now)
  width = F64(shown.hour_count())
  column = (across * width).clamp(0.0, width - 0.01)
  Point { district: District.all[row], time: F64(shown.first_hour) + column }
}

pub type Hold = draw(Level) | move(id: Int) | pull_start(id: Int) | pull_end(id: Int)
pub data Gesture { hazard: Hazard, hold: Hold, start: Point, end: Point }

// Of the warnings at this point, the selected one is preferred, and then the most severe.
fn item_at(items: [Item], point: Point, selected: Int?) -> Item? {
  here = items.filter(
    item => item.warning.districts.has(point.district) and item.warning.terms.covers(point.hour())
  )
  here.max_by(item => (item.id == selected, Int(item.warning.terms.level)))
}

// `items` are the draft's warnings of the hazard that's shown.
pub fn hold_at(items: [Item], point: Point, selected: Int?) -> Hold {
  item = item_at(items, point, selected) else return :draw(:yellow)
  if F64(item.warning.terms.to) - point.time < grip { return :pull_end(item.id) }
  if point.time - F64(item.warning.terms.from) < grip {
    :pull_start(item.id)
  } else {
    :move(item.id)
  }
}

// A warning that's drawn over another has to be a level higher, or it wouldn't show.
pub fn hold_on_top(items: [Item], point: Point) -> Hold {
  match item_at(items, point, none)?.warning.terms.level else :clear {
    :clear => :draw(:yellow)
    :yellow => :draw(:orange)
    :orange | :red => :draw(:red)
  }
}

pub fn Hold.target(self) -> Int? {
  match self {
    :draw(_) => none
    :move(id) | :pull_start(id) | :pull_end(id) => id
  }
}

// Until the pointer leaves the cell that it went down in, it's only a click.
pub fn Gesture.is_click(self) -> Bool {
  @start.district == @end.district and @start.hour() == @end.hour()
}

pub fn Gesture.apply(self, edit draft: Draft, now: Hour) {
  if @is_click() { return }
  if @hold is :draw(level) {
    _ = draft.add(@drawn(level, now) else return)
  } else if @hold.target() is some(id) {
    (from, to) = @dragged(draft.get(id)?.terms else return, now)
    draft.apply(id, :set_hours(from, to))
  }
}

fn Gesture.drawn(self, level: Level, now: Hour) -> Warning? {
  (from, to) = (min(@start.hour(), @end.hour()), max(@start.hour(), @end.hour()) + 1)
  (first, last) = (Int(@start.district), Int(@end.district))
  districts = District.all[min(first, last)..max(first, last) + 1]
  Warning { hazard: @hazard, districts, terms: Terms { level, from, to, wording: "" } }.since(now)
}

// A warning keeps at least an hour, and stays between now and the end of the chart.
fn Gesture.dragged(self, terms: Terms, now: Hour) -> (Hour, Hour) {
  (distance, latest) = (@end.hour() - @start.hour(), max(horizon(now), terms.to))
  match @hold {
    :pull_start(_) => ((terms.from + distance).clamp(now, terms.to - 1), terms.to)
    :pull_end(_) => (terms.from, (terms.to + distance).clamp(terms.from + 1, latest))
    else => {
      allowed = distance.clamp(now - terms.from, latest - terms.to)
      (terms.from + allowed, terms.to + allowed)
    }
  }
}
