import ../rules/example
import ../rules/record { Record }

test "after any run of forecasts and decisions, the record is what its messages add up to" (
  seed: u16,
  picks: u64,
) {
  var desk = example.desk(100), turn = 0
  for round in 0..3 {
    now = desk.record.now
    desk.redraft(draft => redraw(edit draft, now, Int(seed) + round))
    expect desk.drafted().all(notice => notice.terms.to <= horizon(now))
    for proposal in desk.proposals() {
      desk.decide([proposal], if (picks >> (turn % 64)) & 1 == 0 { :accept } else { :keep })
      turn += 1
    }

    if not desk.messages().is_empty() { desk.send(desk.messages()) }
    desk.advance(now + 5)
  }

  var replayed = Record(0)
  for bulletin in desk.record.bulletins {
    replayed.advance(bulletin.hour)
    replayed.apply(bulletin.messages)
  }

  replayed.advance(desk.record.now)
  expect replayed == desk.record
}

test "at night, a warning that lingers isn't cut back to 44 hours" (seed: u16) {
  // This is 00:00 on 2 January 1970 in Norway, so tomorrow ends 48 hours on.
  now = 23
  terms = Terms { level: :orange, from: now + 30, to: now + 48, wording: "Gales." }
  var draft = Draft([Warning { hazard: :wind, districts: [:oslo], terms }])
  redraw(edit draft, now, seed)
  expect draft.notices(now).map(notice => notice.terms.to).max() == now + 48
}
