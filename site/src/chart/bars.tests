import ../rules/compose { compose }
import ../rules/samples { Few, Sketch }
import ../rules/weather { District }
import ./timeline { hours_behind }

data Round { settled: List<Sketch>, hours_later: Few }

fn highest(notices: [Notice], district: District, hour: Int) -> Int {
  here = notices.filter(it => it.hazard == :wind and it.district == district)
  here.filter(it => it.terms.from <= hour < it.terms.to).map(it => Int(it.terms.level)).max() else 0
}

test "each past hour is drawn as it stood when it ended, whatever is sent or drafted later" (
  rounds: List<Round>,
) {
  var record = Record(10), issued = List<Notice>(), ended = Map<(District, Int), Int>()
  for round in rounds.first_items(5) {
    settled = round.settled.first_items(6).map(sketch => sketch.notice(record.now))
    comparison = Comparison { record, after: settled }
    for district in District.all[..3] {
      bars = comparison.bars(Place { hazard: :wind, district })
      for hour in record.now - hours_behind..record.now + 10 {
        drawn = bars
          .filter(bar => bar.from <= hour < bar.to)
          .map(bar => (Int(bar.cell.before), Int(bar.cell.after)))
        past = ended.get((district, hour)) else 0
        expected = if hour < record.now {
          (past, past)
        } else {
          (highest(issued, district, hour), highest(settled, district, hour))
        }

        expect if expected == (0, 0) { drawn.is_empty() } else { drawn == [expected] }
      }

      for hour in record.now..record.now + round.hours_later {
        ended[(district, hour)] = highest(settled, district, hour)
      }
    }

    record.apply(compose(record, settled))
    record.advance(record.now + round.hours_later)
    issued = settled
  }
}
