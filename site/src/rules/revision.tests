import ./samples { spell }

fn judge(before: List<Terms>, after: List<Terms>) -> (Headline, Weight) {
  revision = Revision { before, after }
  (revision.headline(), revision.weight())
}

const orange = spell(:orange, 4, 10)

expect judge([], [orange]) == (:new, :urgent)
expect judge([orange], []) == (:cancelled, :easing)
expect judge([orange], [spell(:red, 4, 10)]) == (:raised, :urgent)
expect judge([orange], [spell(:yellow, 4, 10)]) == (:lowered, :easing)
expect judge([orange], [spell(:orange, 4, 12)]) == (:extended, :urgent)
expect judge([orange], [spell(:orange, 6, 12)]) == (:moved, :urgent)
expect judge([orange], [spell(:orange, 6, 10)]) == (:shortened, :easing)
expect judge([orange], [spell(:orange, 4, 10, wording: "Storm.")]) == (:reworded, :minor)
expect judge([orange], [spell(:orange, 4, 7), spell(:orange, 7, 10)]) == (:restated, :minor)
expect judge([orange], [orange]) == (:repeated, :unchanged)

test "a warning that's added under one of its level is reworded only if it has new words" {
  expect judge([orange], [orange, spell(:orange, 5, 6, wording: "Storm.")]) == (:reworded, :minor)
  expect judge([orange], [orange, spell(:orange, 5, 6)]) == (:restated, :minor)
}

test "one worse hour outweighs any amount of easing" {
  expect judge([orange], [spell(:yellow, 4, 9), spell(:red, 9, 10)]) == (:raised, :urgent)
}

test "a core drawn over a warning that stands is a rise, and not just something new" {
  expect judge([orange], [orange, spell(:red, 6, 8)]) == (:raised, :urgent)
}

test "a warning that comes back worse at other hours is raised, and not just moved" {
  expect judge([orange], [spell(:red, 10, 16)]) == (:raised, :urgent)
}

test "a cancellation isn't minor, even under a higher warning" {
  expect judge([spell(:yellow, 5, 6), orange], [orange]) == (:cancelled, :easing)
}

test "a level that changes under a higher warning isn't minor, though a rewording there is" {
  (red, yellow) = (spell(:red, 2, 12), spell(:yellow, 4, 10))
  reworded_red = spell(:red, 2, 12, wording: "Storm.")
  expect judge([red, yellow], [red, orange]) == (:revised, :covered)
  expect judge([red, yellow], [reworded_red, orange]) == (:revised, :covered)
  expect judge([red], [red, orange]) == (:revised, :covered)
  expect judge([red, orange], [red, yellow]) == (:revised, :covered)
  expect judge([red, yellow], [reworded_red]) == (:revised, :covered)
  expect judge([red, yellow], [reworded_red, yellow]) == (:reworded, :minor)
}
