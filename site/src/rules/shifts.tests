import ./samples { spell }

test "a warning that's raised and moved later makes three shifts" {
  expect between([spell(:yellow, 2, 8)], [spell(:orange, 4, 10)]) == [
    Shift { from: 2, to: 4, before: :yellow, after: :clear },
    Shift { from: 4, to: 8, before: :yellow, after: :orange },
    Shift { from: 8, to: 10, before: :clear, after: :orange },
  ]
}

test "like shifts with a gap between them stay apart" {
  expect between([spell(:red, 4, 6)], [spell(:red, 2, 8)]) == [
    Shift { from: 2, to: 4, before: :clear, after: :red },
    Shift { from: 6, to: 8, before: :clear, after: :red },
  ]
}

test "cutting a warning in two, or rewording it, shifts nothing" {
  after = [spell(:red, 2, 5), spell(:red, 5, 8, wording: "Storm.")]
  expect between([spell(:red, 2, 8)], after).is_empty()
}

expect between([], []).is_empty()
