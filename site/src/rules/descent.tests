import ./changes { compare }
import ./samples { wind }

test "two warnings that trade hours aren't taken for a rewording" {
  issued = [wind(:oslo, :red, 4, 7, wording: "Storm."), wind(:oslo, :yellow, 7, 10)]
  drafted = [wind(:oslo, :red, 4, 9, wording: "Storm."), wind(:oslo, :yellow, 9, 10)]
  change = compare(issued, drafted)[0]
  expect rewordings(change).is_empty()
  expect change.issued.map(earlier => descends(change.drafted[0], earlier, change)) == [true, true]
  expect change.issued.map(earlier => descends(change.drafted[1], earlier, change)) == [false, true]
}

test "a merger with new words offers each of the earlier wordings" {
  issued = [wind(:agder, :red, 4, 7, wording: "One."), wind(:oslo, :red, 4, 7, wording: "Two.")]
  change = compare(issued, [wind(:agder, :red, 4, 7), wind(:oslo, :red, 4, 7)])[0]
  expect rewordings(change).map(rewording => rewording.earlier_wording) == ["One.", "Two."]
}
