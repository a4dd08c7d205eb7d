// Writes the messages that take the public from the issued warnings to the settled ones. A district
// gets at most one for each hazard, so it's never left between a cancellation and its replacement.
import ./headlines { headline_of }
import ./messages { Content, Message }
import ./notices { Notice, lane, notice_in }
import ./places { Place }
import ./record { Record }
import ./revision { Revision }
import ./terms { Terms }
import ./weather { District, Hazard }

// Whether these are just the warnings that the notices give to this place.
pub spec fn is_lane(listed: [Terms], notices: [Notice], place: Place) -> Bool {
  every terms: Terms { listed.has(terms) == notices.has(notice_in(place, terms)) }
}

pub spec fn differs(issued: [Notice], settled: [Notice], place: Place) -> Bool {
  any terms: Terms {
    issued.has(notice_in(place, terms)) != settled.has(notice_in(place, terms))
  }
}

// Whether this has news for the district, is right about what it had and what it'll have, and links
// to every message that's in force there and to no other.
pub spec fn is_right_for(
  content: Content,
  district: District,
  record: Record,
  settled: [Notice],
) -> Bool {
  differs(record.in_force(), settled, content.place_in(district))
    and is_lane(content.revision.before, record.in_force(), content.place_in(district))
    and is_lane(content.revision.after, settled, content.place_in(district))
    and content.replaces == record.sources(content.place_in(district))
}

// Whether every message is right for each of its districts, and every district with news gets one.
pub spec fn tells_all(messages: [Message], record: Record, settled: [Notice]) -> Bool {
  (every message in messages {
    every district in message.districts { is_right_for(message.content, district, record, settled) }
  })
    and every place: Place {
      if differs(record.in_force(), settled, place) {
        any message in messages { message.reaches(place) }
      }
    }
}

// Whether no district gets two messages about one hazard.
pub spec fn tells_once(messages: [Message]) -> Bool {
  every i, a in messages {
    every j, b in messages {
      every district in a.districts { i == j or not b.reaches(a.content.place_in(district)) }
    }
  }
}

// Districts that need to hear the same thing share a message, and the most important come first.
pub fn compose(record: Record, settled: [Notice]) -> List<Message> {
  claim tells_all(result, record, settled) and tells_once(result)
  claim every at, message in result { message.number == record.next_number() + at }
  claim every message in result { not message.districts.is_empty() }
  claim every message in result { not message.content.revision.is_repeat() }

  news = all_news(record, settled)
  first_number = record.next_number()
  var messages = List<Message>()
  contents = distinct_contents(news)
  for at, content in contents {
    invariant messages.size == at and every i, message in messages {
      message.number == first_number + i
        and message.content == contents[i]
        and message.districts.size > 0
    }

    // A message goes only to districts whose news it is.
    invariant every message in messages {
      every district in message.districts { news.has(News { district, content: message.content }) }
    }

    // And it goes to all of those.
    invariant every item in news {
      if contents[..at].has(item.content) {
        any message in messages { message.reaches(item.place()) }
      }
    }

    messages.push(Message {
      number: first_number + at,
      districts: audience(content, news),
      content,
    })
  }

  messages
}

data News { district: District, content: Content }

fn News.place(self) -> Place { @content.place_in(@district) }

fn distinct_contents(news: [News]) -> List<Content> {
  claim every content: Content {
    result.has(content) == any item in news { item.content == content }
  }

  claim every i, a in result {
    every j, b in result { i == j or a != b }
  }

  var contents = List<Content>()
  for item in news { contents.push_unique(item.content) }
  contents.sorted_by(content => Int(headline_of(content.revision)))
}

fn audience(content: Content, news: [News]) -> List<District> {
  claim every district: District { result.has(district) == news.has(News { district, content }) }

  news.filter(item => item.content == content).map(item => item.district)
}

fn all_news(record: Record, settled: [Notice]) -> List<News> {
  claim every item in result { is_right_for(item.content, item.district, record, settled) }
  claim every item in result { news_for(record, settled, item.place()) == item }

  claim every place: Place {
    if differs(record.in_force(), settled, place) {
      any item in result { item.place() == place }
    }
  }

  Hazard.all.flat_map(hazard => {
    District.all.filter_map(district => news_for(record, settled, Place { hazard, district }))
  })
}

fn news_for(record: Record, settled: [Notice], place: Place) -> News? {
  claim (result is not none) == differs(record.in_force(), settled, place)
  claim if result is some(item) {
    item.place() == place and is_right_for(item.content, item.district, record, settled)
  }

  before = lane(record.in_force(), place)
  revision = Revision { before, after: lane(settled, place) }
  if revision.changes_nothing() { return none }
  News {
    district: place.district,
    content: Content { hazard: place.hazard, revision, replaces: record.sources(place) },
  }
}
