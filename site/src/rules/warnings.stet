// A warning gives the same terms to several districts.
import ./notices { Notice }
import ./terms { Hour, Terms }
import ./weather { District, Hazard }

pub data Warning { hazard: Hazard, districts: List<District>, terms: Terms }
  where districts.size > 0

pub fn Warning.notices(self) -> List<Notice> {
  @districts.map(district => Notice { hazard: @hazard, district, terms: @terms })
}

pub fn Warning.since(self, now: Hour) -> Warning? {
  Warning { ..self, terms: try @terms.since(now) }
}

// Gathers the notices that say the same thing into one warning each.
pub fn gather(notices: [Notice]) -> List<Warning> {
  var warnings = List<Warning>()
  for notice in notices {
    (hazard, terms) = (notice.hazard, copy notice.terms)
    if warnings.any(warning => warning.hazard == hazard and warning.terms == terms) { continue }
    districts = District.all.filter(district => notices.has(Notice { ..notice, district }))
    warnings.push(Warning { hazard, districts, terms })
  }

  warnings.sorted_by(
    warning => (Int(warning.hazard), Int(warning.districts[0]), warning.terms.from)
  )
}
