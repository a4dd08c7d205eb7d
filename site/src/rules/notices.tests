import ./samples { snow, spell, wind }

test "a lane has one district's warnings of one hazard, in order and once each" {
  notices = [
    wind(:agder, :red, 8, 9), snow(:agder, :yellow, 1, 2), wind(:oslo, :yellow, 1, 2),
    wind(:agder, :yellow, 4, 6), wind(:agder, :red, 8, 9),
  ]
  expect lane(notices, Place { hazard: :wind, district: :agder })
    == [spell(:yellow, 4, 6), spell(:red, 8, 9)]
}
