import ./samples { terms }

test "the highest of the warnings that cover an hour sets its level" {
  lane = [terms(:red, 3, 4), terms(:yellow, 1, 6), terms(:orange, 2, 5)]
  levels = List.filled_by(7, hour => level_at(lane, hour))
  expect levels == [:clear, :yellow, :orange, :red, :orange, :yellow, :clear]
}

test "the hour under way isn't past" {
  expect terms(:red, 3, 6).since(5) == terms(:red, 5, 6)
  expect terms(:red, 3, 6).until(5) == terms(:red, 3, 5)
  expect terms(:red, 3, 6).since(6) is none
  expect terms(:red, 3, 6).until(3) is none
}

expect terms(:red, 3, 6).overlaps(terms(:red, 5, 9))
expect not terms(:red, 3, 6).overlaps(terms(:red, 6, 9))
