// Short ways for tests to write warnings.
import ./notices { Notice }
import ./terms { Hour, Terms }
import ./weather { District, Level }

pub fn spell(level: Level, from: Hour, to: Hour, wording: Str = "Gusts.") -> Terms {
  Terms { level, from, to, wording }
}

pub fn wind(
  district: District,
  level: Level,
  from: Hour,
  to: Hour,
  wording: Str = "Gusts.",
) -> Notice {
  Notice { hazard: :wind, district, terms: spell(level, from, to, wording: wording) }
}

pub fn snow(district: District, level: Level, from: Hour, to: Hour) -> Notice {
  Notice { hazard: :snow, district, terms: spell(level, from, to, wording: "Drifts.") }
}
