// Short ways for tests to write warnings.
import ./notices { Notice }
import ./terms { Hour, Terms }
import ./weather { District, Level }

pub fn spell(level: Level, from: Hour, to: Hour, wording: Str = "Gusts.") -> Terms {
  Terms { level, from, to, wording }
}

pub fn wind(
  district: District,
  level: Level,
  from: Hour,
  to: Hour,
  wording: Str = "Gusts.",
) -> Notice {
  Notice { hazard: :wind, district, terms: spell(level, from, to, wording: wording) }
}

pub fn snow(district: District, level: Level, from: Hour, to: Hour) -> Notice {
  Notice { hazard: :snow, district, terms: spell(level, from, to, wording: "Drifts.") }
}

// There are few districts, hours and wordings, so that generated warnings often meet.
pub type Few = Int where 0 <= it <= 2
pub type Early = Int where 0 <= it <= 6

pub data Sketch {
  is_snow: Bool,
  district: Few,
  level: Few,
  start: Early,
  length: Few,
  is_terse: Bool,
}

pub fn Sketch.notice(self, now: Int) -> Notice {
  (from, wording) = (now + @start, if @is_terse { "Gusts." } else { "Very strong gusts." })
  Notice {
    hazard: if @is_snow { :snow } else { :wind },
    district: District.all[@district],
    terms: spell(Level.all[@level + 1], from, from + @length + 1, wording: wording),
  }
}
