import ./desks { Move, play, send_all }
import ./example

test "any desk's file reads back with its record and its draft" (moves: List<Move>) {
  var desk = example.desk(100)
  play(edit desk, moves)
  file = read(write(desk)) else panic("a desk's own file was refused")
  expect file.record == desk.record and file.draft.notices(desk.record.now) == desk.drafted()
}

test "an empty desk can be handed over" { expect read(write(Desk(100)))?.record == Record(100) }

// Bulletin 1 went out at 94, and nos. 9 to 18 at 100. It's now 103.
fn sound_file() -> Text {
  var desk = example.desk(100)
  send_all(edit desk)
  desk.advance(103)
  write(desk)
}

test "a file that's cut short, or isn't a desk's, is damaged" {
  whole = sound_file()
  expect read(whole) is not none
  for text in ["", "null", "\{}", whole.first_bytes(whole.size / 2), json.encode(Desk(100))] {
    expect read(text) is none
  }
}

test "a file is damaged if its bulletins don't give its issued warnings, past and numbering" {
  alterations = [
    // What's issued, what's past, and the message that a later one would link to.
    (`"vestland","terms":{"level":"red"`, `"vestland","terms":{"level":"yellow"`),
    (`"level":"orange","from":98,"to":100`, `"level":"orange","from":99,"to":100`),
    (`"message":9}`, `"message":5}`),
    // When a bulletin went out: later than it did, before the one before it, or after the desk's
    // hour.
    (`"hour":100`, `"hour":101`),
    (`"hour":100`, `"hour":93`),
    (`"now":103`, `"now":99`),
    // A cancellation leaves nothing issued, so only the numbering shows these.
    (`"number":17,`, `"number":19,`),
    (`"number":17,`, `"number":16,`),
    (`"bulletins":[`, `"bulletins":[{"hour":0,"messages":[]},`),
  ]
  for (sound, altered) in alterations {
    expect sound_file().contains(sound) and read(sound_file().replace(sound, altered)) is none
  }
}
