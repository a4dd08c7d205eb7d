// An invented storm for the first visit, with one of each kind of change. Its hours count from now.
import ./desk { Desk }
import ./draft { Draft }
import ./terms { Hour, Terms }
import ./warnings { Warning }
import ./weather { District, Hazard, Level }

const issued_hours_ago = 6

data Row {
  hazard: Hazard,
  level: Level,
  districts: List<District>,
  from: Int,
  to: Int,
  wording: Text,
}

fn wind(level: Level, districts: [District], from: Int, to: Int, wording: Str) -> Row {
  Row { hazard: :wind, level, districts, from, to, wording }
}

fn snow(level: Level, districts: [District], from: Int, to: Int, wording: Str) -> Row {
  Row { hazard: :snow, level, districts, from, to, wording }
}

const gale = "Southwesterly gusts of 27 m/s on the coast. Secure loose objects."
const storm = "Westerly gusts of 33 m/s. Avoid exposed places. Ferries may be cancelled."
const hurricane = "Westerly gusts of 42 m/s. Stay indoors. Ferries will be cancelled."
const arctic = "Northerly gusts of 27 m/s. Mountain passes may close."
const mountains = "15 to 25 cm of snow above 400 m. Allow extra time."

const issued = [
  wind(:yellow, [:finnmark], 22, 32, arctic),
  wind(:yellow, [:troms], 18, 28, arctic),
  wind(:yellow, [:nordland], 8, 20, "Gusts of 27 m/s in Lofoten. Bridges may close."),
  wind(:yellow, [:trondelag, :more], -3, 10, gale),
  wind(:orange, [:vestland, :rogaland, :agder], 14, 28, storm),
  wind(:yellow, [:vestfold, :ostfold], 24, 35, "Southerly gusts of 22 m/s in the outer Oslofjord."),
  snow(:orange, [:troms], -2, 12, "40 cm of snow, with drifting. Roads may close."),
  snow(:yellow, [:telemark, :buskerud, :innlandet], 16, 36, mountains),
]

const drafted = [
  wind(:yellow, [:finnmark, :troms], 18, 32, arctic),
  wind(
    :yellow,
    [:nordland],
    8,
    20,
    "Gusts of 27 m/s in Lofoten and Vesterålen. Bridges may close.",
  ),
  wind(:yellow, [:trondelag, :more], -3, 5, gale),
  wind(:red, [:vestland], 14, 28, hurricane),
  wind(:orange, [:rogaland, :agder], 14, 33, storm),
  snow(:yellow, [:troms], -2, 12, "20 cm of snow, with drifting. Allow extra time."),
  snow(:yellow, [:telemark, :buskerud, :innlandet], 16, 36, mountains),
  snow(:orange, [:telemark, :buskerud], 22, 30, "40 cm of snow in eight hours. Roads may close."),
  snow(:yellow, [:oslo, :akershus], 26, 38, "10 cm of wet snow. Expect delays."),
]

pub fn desk(now: Hour) -> Desk {
  var example = Desk(now - issued_hours_ago)
  example.work.draft = draft_of(issued, now)
  example.decide(example.proposals(), :accept)
  example.send(example.messages()) catch _ { panic("the example's first bulletin was refused") }
  example.advance(now)
  example.work.draft = draft_of(drafted, now)
  example
}

fn draft_of(rows: [Row], now: Hour) -> Draft {
  Draft(rows.map(row => {
    terms = Terms { level: row.level, from: now + row.from, to: now + row.to, wording: row.wording }
    Warning { hazard: row.hazard, districts: row.districts, terms }
  }))
}

test "the example has a split, a merger, a cancellation and new warnings" {
  shapes = desk(100).changes().map(change => Text(change.shape().name))
  expect shapes.join(" ") == "merged revised revised split withdrawn revised added added"
}
