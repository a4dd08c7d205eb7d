import ./samples { terms }

fn judge(before: List<Terms>, after: List<Terms>) -> (Headline, Weight) {
  revision = Revision { before, after }
  (revision.headline(), revision.weight())
}

const orange = terms(:orange, 4, 10)

expect judge([], [orange]) == (:new, :urgent)
expect judge([orange], []) == (:cancelled, :easing)
expect judge([orange], [terms(:red, 4, 10)]) == (:raised, :urgent)
expect judge([orange], [terms(:yellow, 4, 10)]) == (:lowered, :easing)
expect judge([orange], [terms(:orange, 4, 12)]) == (:extended, :urgent)
expect judge([orange], [terms(:orange, 6, 12)]) == (:moved, :urgent)
expect judge([orange], [terms(:orange, 6, 10)]) == (:shortened, :easing)
expect judge([orange], [terms(:orange, 4, 10, wording: "Storm.")]) == (:reworded, :minor)
expect judge([orange], [terms(:orange, 4, 7), terms(:orange, 7, 10)]) == (:restated, :minor)

test "one worse hour outweighs any amount of easing" {
  expect judge([orange], [terms(:yellow, 4, 9), terms(:red, 9, 10)]) == (:raised, :urgent)
}

test "a core drawn over a warning that stands is a rise, and not just something new" {
  expect judge([orange], [orange, terms(:red, 6, 8)]) == (:raised, :urgent)
}

test "a warning that comes back worse at other hours is raised, and not just moved" {
  expect judge([orange], [terms(:red, 10, 16)]) == (:raised, :urgent)
}

test "a cancellation isn't minor, even under a higher warning" {
  expect judge([terms(:yellow, 5, 6), orange], [orange]) == (:cancelled, :easing)
}
