// A warning gives the same terms to several districts.
import ./notices { Notice }
import ./terms { Hour, Terms }
import ./weather { District, Hazard }

pub data Warning { hazard: Hazard, districts: List<District>, terms: Terms }
  where districts.size > 0

pub spec fn Warning.gives(self, notice: Notice) -> Bool {
  notice.hazard == @hazard and notice.terms == @terms and @districts.has(notice.district)
}

pub fn Warning.notices(self) -> List<Notice> {
  claim every notice: Notice { result.has(notice) == @gives(notice) }

  @districts.map(district => Notice { hazard: @hazard, district, terms: @terms })
}

pub fn Warning.since(self, now: Hour) -> Warning? {
  Warning { ..self, terms: try @terms.since(now) }
}

// Gathers the notices that say the same thing into one warning each.
pub fn gather(notices: [Notice]) -> List<Warning> {
  claim every notice: Notice {
    notices.has(notice) == any warning in result { warning.gives(notice) }
  }

  var warnings = List<Warning>()
  for at, notice in notices {
    invariant every warning in warnings {
      every district: District {
        warning.districts.has(district)
          == notices.has(Notice { hazard: warning.hazard, district, terms: warning.terms })
      }
    }

    invariant every done in notices[..at] {
      any warning in warnings { warning.gives(done) }
    }

    (hazard, terms) = (notice.hazard, copy notice.terms)
    if warnings.any(warning => warning.hazard == hazard and warning.terms == terms) { continue }
    districts = District.all.filter(district => notices.has(Notice { ..notice, district }))
    warnings.push(Warning { hazard, districts, terms })
  }

  warnings.sorted_by(
    warning => (Int(warning.hazard), Int(warning.districts[0]), warning.terms.from)
  )
}
