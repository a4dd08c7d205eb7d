import ./samples { snow, spell, wind }

fn issued(notices: [Notice]) -> Record {
  var record = Record(0)
  record.apply(compose(record, notices))
  record
}

fn outline(messages: [Message]) -> List<Text> {
  messages.map(message => {
    districts = message.districts.map(district => Text(district.name)).join("+")
    links = message.content.replaces.map(number => " replaces {number}").join("")
    "{message.number} {message.kind().name} {districts}{links}"
  })
}

const coast = [
  wind(:vestland, :orange, 4, 10), wind(:rogaland, :orange, 4, 10), wind(:agder, :orange, 4, 10),
]

test "districts that need the same news share a message" {
  expect outline(compose(Record(0), coast)) == ["1 alert vestland+rogaland+agder"]
}

test "each district hears its own news, with rises first, and one without news hears nothing" {
  settled = [
    wind(:rogaland, :orange, 4, 10), wind(:agder, :red, 4, 10), snow(:agder, :yellow, 1, 2),
  ]
  expect outline(compose(issued(coast), settled))
    == ["2 update agder replaces 1", "3 alert agder", "4 cancel vestland replaces 1"]
}

test "a message repeats what still stands, and so isn't a cancellation" {
  record = issued([wind(:oslo, :yellow, 1, 3), wind(:oslo, :red, 8, 9)])
  messages = compose(record, [wind(:oslo, :red, 8, 9)])
  expect outline(messages) == ["2 update oslo replaces 1"]
  expect messages[0].content.revision.standing() == [spell(:red, 8, 9)]
}

test "a warning that has run out isn't cancelled, or linked to" {
  var record = issued(coast)
  record.advance(10)
  expect outline(compose(record, [wind(:agder, :yellow, 12, 14)])) == ["2 alert agder"]
}

expect compose(issued(coast), coast).is_empty()
