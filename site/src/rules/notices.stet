// A notice is a warning as one district knows it. Warnings are compared as notices, so it makes no
// difference to a district which others share its warning.
import ./terms { Hour, Terms }
import ./weather { District, Hazard }

pub data Notice { hazard: Hazard, district: District, terms: Terms }

pub fn Notice.since(self, now: Hour) -> Notice? { Notice { ..self, terms: try @terms.since(now) } }

pub fn Notice.until(self, now: Hour) -> Notice? { Notice { ..self, terms: try @terms.until(now) } }

// A lane is all that one district is told about one hazard. It's in order of time, with no repeats.
pub fn lane(notices: [Notice], hazard: Hazard, district: District) -> List<Terms> {
  claim never panics
  claim every terms: Terms {
    result.has(terms) == notices.has(Notice { hazard, district, terms })
  }

  var found = List<Terms>()
  for notice in notices {
    if notice.hazard == hazard and notice.district == district { found.push_unique(notice.terms) }
  }

  found.sorted_by(terms => (terms.from, terms.to, Int(terms.level), terms.wording[..]))
}
