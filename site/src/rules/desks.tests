// Short ways for tests to work at a desk, with no page.
import ./desk { Desk }
import ./draft { Draft }
import ./notices { Notice }
import ./samples { Few, Sketch }
import ./warnings { gather }

// Makes this picture the whole draft.
pub fn draw(edit desk: Desk, picture: [Notice]) { desk.work.draft = Draft(gather(picture)) }

// Accepts every change and sends them. There has to be at least one.
pub fn send_all(edit desk: Desk) {
  desk.decide(desk.proposals(), :accept)
  desk.send(desk.messages()) catch _ { panic("a bulletin was refused") }
}

// Puts just this picture in force, with one bulletin.
pub fn issue(edit desk: Desk, picture: [Notice]) {
  draw(edit desk, picture)
  send_all(edit desk)
}

pub type Move = draw(Sketch) | erase(Few) | wait(Few) | send

pub fn play(edit desk: Desk, moves: [Move]) {
  for move in moves.first_items(12) {
    match move {
      :draw(sketch) => {
        warning = gather([sketch.notice(desk.record.now)])[0]
        desk.redraft(draft => _ = draft.add(warning))
      }
      :erase(at) => {
        id = desk.work.draft.items.get(at)?.id else continue
        desk.redraft(draft => draft.apply(id, :remove))
      }
      :wait(hours) => desk.advance(desk.record.now + hours + 1)
      :send => if not desk.changes().is_empty() { send_all(edit desk) }
    }
  }
}
