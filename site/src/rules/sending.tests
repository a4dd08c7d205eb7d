import ./samples { Few, Sketch }
import ./weather { Hazard }

data Round { hours_later: Few, settled: List<Sketch> }

// The plain model is a level for each hazard, district and hour, with no warnings in it.
fn paint(edit grid: Map<(Hazard, District, Int), Int>, notices: [Notice]) {
  for notice in notices {
    for hour in notice.terms.from..notice.terms.to {
      edit painted = grid.get_or_insert((notice.hazard, notice.district, hour), 0)
      painted = max(painted, Int(notice.terms.level))
    }
  }
}

test "someone who only reads the messages' changes of level keeps up with the record" (
  rounds: List<Round>,
) {
  var record = Record(0), heard = Map<(Hazard, District, Int), Int>()
  for round in rounds.first_items(5) {
    record.advance(record.now + round.hours_later)
    settled = round.settled.first_items(8).map(sketch => sketch.notice(record.now))
    for message in send(edit record, settled.filter_map(notice => notice.since(record.now))) {
      for district in message.districts {
        for shift in message.content.revision.shifts() {
          for hour in shift.from..shift.to {
            edit level = heard.get_or_insert((message.content.hazard, district, hour), 0)
            expect hour >= record.now and level == Int(shift.before)
            level = Int(shift.after)
          }
        }
      }
    }

    var issued = Map<(Hazard, District, Int), Int>()
    paint(edit issued, record.entries.map(entry => entry.notice))
    heard.retain((_, level) => level > 0)
    expect heard == issued
    expect compose(record, settled).is_empty()
  }

  numbers = record.bulletins.flat_map(bulletin => bulletin.messages.map(message => message.number))
  expect numbers == List.filled_by(numbers.size, at => at + 1)
}
