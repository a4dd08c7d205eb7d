// What can be warned of, how severely, and where.

pub table Hazard | label: Str {
  wind           | "Wind"
  snow           | "Snow"
}

// These are in order of severity. `clear` is the level of an hour that has no warning.
pub table Level | label: Str {
  clear         | "No warning"
  yellow        | "Yellow"
  orange        | "Orange"
  red           | "Red"
}

pub fn Level.is_above(self, other: Level) -> Bool { Int(self) > Int(other) }

claim Level.red.is_above(:orange)
  and Level.orange.is_above(:yellow)
  and Level.yellow.is_above(:clear)
  and Level.red.is_above(:yellow)
  and Level.red.is_above(:clear)
  and Level.orange.is_above(:clear)

claim every a: Level {
  every b: Level { not (a.is_above(b) and b.is_above(a)) }
}

// Norway's counties, down the coast and round to the east, so that neighbours are close in a list.
pub table District | label: Str {
  finnmark         | "Finnmark"
  troms            | "Troms"
  nordland         | "Nordland"
  trondelag        | "Trøndelag"
  more             | "Møre og Romsdal"
  vestland         | "Vestland"
  rogaland         | "Rogaland"
  agder            | "Agder"
  telemark         | "Telemark"
  vestfold         | "Vestfold"
  ostfold          | "Østfold"
  oslo             | "Oslo"
  akershus         | "Akershus"
  buskerud         | "Buskerud"
  innlandet        | "Innlandet"
}
