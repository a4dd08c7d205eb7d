import ./samples { spell }

test "the highest of the warnings that cover an hour sets its level" {
  lane = [spell(:red, 3, 4), spell(:yellow, 1, 6), spell(:orange, 2, 5)]
  levels = List.filled_by(7, hour => level_at(lane, hour))
  expect levels == [:clear, :yellow, :orange, :red, :orange, :yellow, :clear]
}

test "the hour under way isn't past" {
  expect spell(:red, 3, 6).since(5) == spell(:red, 5, 6)
  expect spell(:red, 3, 6).until(5) == spell(:red, 3, 5)
  expect spell(:red, 3, 6).since(6) is none
  expect spell(:red, 3, 6).until(3) is none
}

expect spell(:red, 3, 6).overlaps(spell(:red, 5, 9))
expect not spell(:red, 3, 6).overlaps(spell(:red, 6, 9))
