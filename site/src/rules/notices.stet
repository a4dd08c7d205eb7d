// A notice is a warning as one district knows it. Warnings are compared as notices, so it makes no
// difference to a district which others share its warning.
import ./places { Place }
import ./terms { Hour, Terms }
import ./weather { District, Hazard }

pub data Notice { hazard: Hazard, district: District, terms: Terms }

pub fn Notice.place(self) -> Place {
  claim result.hazard == @hazard and result.district == @district

  Place { hazard: @hazard, district: @district }
}

pub fn notice_in(place: Place, terms: Terms) -> Notice {
  claim result.place() == place and result.terms == terms

  Notice { hazard: place.hazard, district: place.district, terms }
}

pub fn Notice.since(self, now: Hour) -> Notice? { Notice { ..self, terms: try @terms.since(now) } }

pub fn Notice.until(self, now: Hour) -> Notice? { Notice { ..self, terms: try @terms.until(now) } }

// A place's warnings, in order of time, with no repeats.
pub fn lane(notices: [Notice], place: Place) -> List<Terms> {
  claim never panics
  claim every terms: Terms { result.has(terms) == notices.has(notice_in(place, terms)) }

  var found = List<Terms>()
  for notice in notices {
    if notice.place() == place { found.push_unique(notice.terms) }
  }

  found.sorted_by(terms => (terms.from, terms.to, Int(terms.level), terms.wording[..]))
}
