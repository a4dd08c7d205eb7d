// A message tells some districts what they'd been warned of for one hazard, and what stands now. It
// takes the place of the earlier messages that it names, in those districts alone.
import ./notices { Notice }
import ./places { Place }
import ./revision { Revision }
import ./terms { Hour }
import ./weather { District, Hazard }

pub data Content { hazard: Hazard, revision: Revision, replaces: List<Int> }

pub fn Content.place_in(self, district: District) -> Place {
  claim result.hazard == @hazard and result.district == district

  Place { hazard: @hazard, district }
}

pub data Message { key number: Int, districts: List<District>, content: Content }

// The messages that go out together.
pub data Bulletin { hour: Hour, messages: List<Message> }

pub table Kind | label: Str {
  alert        | "Alert"
  update       | "Update"
  repeat       | "Repeat"
  cancel       | "Cancellation"
}

// Only a message that leaves nothing standing is called a cancellation, since people take that word
// for an all-clear.
pub fn Message.kind(self) -> Kind {
  claim (result == :cancel) == @content.revision.after.is_empty()
  claim (result is :update | :repeat)
    == (@content.revision.after.size > 0 and @content.replaces.size > 0)
  claim (result == :repeat) == (@content.revision.is_repeat() and @content.replaces.size > 0)

  if @content.revision.after.is_empty() { return :cancel }
  if @content.replaces.is_empty() { return :alert }
  if @content.revision.is_repeat() { :repeat } else { :update }
}

pub fn Message.reaches(self, place: Place) -> Bool {
  @content.hazard == place.hazard and @districts.has(place.district)
}

pub spec fn Message.announces(self, notice: Notice) -> Bool {
  @reaches(notice.place()) and @content.revision.after.has(notice.terms)
}

pub fn Message.notices(self) -> List<Notice> {
  claim every notice: Notice { result.has(notice) == @announces(notice) }

  var notices = List<Notice>()
  for district in @districts {
    for terms in @content.revision.after {
      notices.push(Notice { hazard: @content.hazard, district, terms })
    }
  }

  notices
}
