import ./messages { Content }
import ./revision { Revision }
import ./samples { spell, wind }
import ./terms { Terms }
import ./weather { District }

fn message(
  number: Int,
  districts: List<District>,
  after: List<Terms>,
  replaces: List<Int>,
) -> Message {
  revision = Revision { before: [], after }
  Message { number, districts, content: Content { hazard: :wind, revision, replaces } }
}

// Agder and Oslo were given yellow from 2 to 10, and it's now 6.
fn under_way() -> Record {
  var record = Record(0)
  record.apply([message(1, [:agder, :oslo], [spell(:yellow, 2, 10)], [])])
  record.advance(6)
  record
}

test "a cancellation ends a warning from now, and only where it's sent" {
  var record = under_way()
  record.apply([message(2, [:agder], [], [1])])
  expect record.in_force() == [wind(:oslo, :yellow, 6, 10)]
  expect record.past() == [wind(:agder, :yellow, 2, 6), wind(:oslo, :yellow, 2, 6)]
  expect record.sources(Place { hazard: :wind, district: :agder }).is_empty()
    and record.sources(Place { hazard: :wind, district: :oslo }) == [1]
  expect record.next_number() == 3
}

test "a message ends only the ones that it names" {
  var record = under_way()
  record.apply([message(2, [:agder], [], [7])])
  expect record.in_force() == under_way().in_force()
}

test "a message can't reach back into the past" {
  var record = under_way()
  record.apply([message(2, [:oslo], [spell(:red, 0, 8), spell(:orange, 1, 3)], [1])])
  expect record.past() == under_way().past()
  expect record.in_force() == [wind(:agder, :yellow, 6, 10), wind(:oslo, :red, 6, 8)]
}

test "setting the clock back reopens nothing" {
  var record = under_way()
  record.advance(3)
  expect record.now == 6
}
