import ./example
import ./samples { Few, Sketch }
import ./warnings { gather }

// Accepts all that's drafted, and sends it if it's news.
pub fn send_all(edit desk: Desk) {
  desk.decide(desk.proposals(), :accept)
  if desk.messages().is_empty() { return }
  desk.send(desk.messages()) catch _ { panic("a bulletin was refused") }
}

pub type Move = draw(Sketch) | erase(Few) | wait(Few) | send

pub fn play(edit desk: Desk, moves: [Move]) {
  for move in moves.first_items(12) {
    match move {
      :draw(sketch) => {
        warning = gather([sketch.notice(desk.record.now)])[0]
        desk.redraft(draft => _ = draft.add(warning))
      }
      :erase(at) => {
        id = desk.work.draft.items.get(at)?.id else continue
        desk.redraft(draft => draft.apply(id, :remove))
      }
      :wait(hours) => desk.advance(desk.record.now + hours + 1)
      :send => send_all(edit desk)
    }
  }
}

test "any desk's file reads back with its record and its draft" (moves: List<Move>) {
  var desk = example.desk(100)
  play(edit desk, moves)
  file = read(write(desk)) else panic("a desk's own file was refused")
  expect file.record == desk.record and file.draft.notices(desk.record.now) == desk.drafted()
}

test "an empty desk can be handed over" { expect read(write(Desk(100)))?.record == Record(100) }

// Bulletin 1 went out at 94, and nos. 9 to 18 at 100. It's now 103.
fn sound_file() -> Text {
  var desk = example.desk(100)
  send_all(edit desk)
  desk.advance(103)
  write(desk)
}

test "a file that's cut short, or isn't a desk's, is damaged" {
  whole = sound_file()
  expect read(whole) is not none
  for text in ["", "null", "\{}", whole.first_bytes(whole.size / 2), json.encode(Desk(100))] {
    expect read(text) is none
  }
}

test "a file is damaged if its bulletins don't give its issued warnings, past and numbering" {
  alterations = [
    // What's issued, what's past, and the message that a later one would link to.
    (`"vestland","terms":{"level":"red"`, `"vestland","terms":{"level":"yellow"`),
    (`"level":"orange","from":98,"to":100`, `"level":"orange","from":99,"to":100`),
    (`"message":9}`, `"message":5}`),
    // When a bulletin went out: later than it did, before the one before it, or after the desk's
    // hour.
    (`"hour":100`, `"hour":101`),
    (`"hour":100`, `"hour":93`),
    (`"now":103`, `"now":99`),
    // A cancellation leaves nothing issued, so only the numbering shows these.
    (`"number":17,`, `"number":19,`),
    (`"number":17,`, `"number":16,`),
    (`"bulletins":[`, `"bulletins":[{"hour":0,"messages":[]},`),
  ]
  for (sound, altered) in alterations {
    expect sound_file().contains(sound) and read(sound_file().replace(sound, altered)) is none
  }
}
