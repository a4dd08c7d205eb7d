import ../rules/example
import ../rules/record { Record }

test "after any run of forecasts and decisions, the record is what its messages add up to" (
  seed: u16,
  picks: u64,
) {
  var desk = example.desk(100), turn = 0
  for round in 0..3 {
    now = desk.record.now
    desk.redraft(draft => redraw(edit draft, now, Int(seed) + round))
    expect desk.drafted().all(notice => notice.terms.to <= now + hours_ahead)
    for proposal in desk.proposals() {
      desk.decide([proposal], if (picks >> (turn % 64)) & 1 == 0 { :accept } else { :keep })
      turn += 1
    }

    if not desk.messages().is_empty() { desk.send(desk.messages()) }
    desk.advance(now + 5)
  }

  var replayed = Record(0)
  for bulletin in desk.record.bulletins {
    replayed.advance(bulletin.hour)
    replayed.apply(bulletin.messages)
  }

  replayed.advance(desk.record.now)
  expect replayed == desk.record
}
