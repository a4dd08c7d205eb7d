// In each of these, there are more lines than boxes.
import ./changes { compare }
import ./notices { Notice }
import ./samples { wind }
import ./wording_boxes { rewordings }

test "two warnings that trade hours aren't taken for a rewording" {
  issued = [wind(:oslo, :red, 4, 7, wording: "Storm."), wind(:oslo, :yellow, 7, 10)]
  drafted = [wind(:oslo, :red, 4, 9, wording: "Storm."), wind(:oslo, :yellow, 9, 10)]
  change = compare(issued, drafted)[0]
  expect rewordings(change).is_empty()
  expect change.issued.map(earlier => has_line(earlier, change.drafted[0], change)) == [true, true]
  expect change.issued.map(earlier => has_line(earlier, change.drafted[1], change)) == [false, true]
}

test "a district that moves from one shared warning to another is traced to both" {
  (early, late) = (wind(:rogaland, :red, 4, 7), wind(:oslo, :red, 8, 10, wording: "Storm."))
  change = compare(
    [early, Notice { ..early, district: :agder }, late],
    [early, Notice { ..late, district: :agder }, late],
  )[0]
  expect change.issued.map(earlier => has_line(earlier, change.drafted[0], change)) == [true, false]
  expect change.issued.map(earlier => has_line(earlier, change.drafted[1], change)) == [true, true]
  expect rewordings(change).map(rewording => rewording.later.districts) == [[:agder]]
}
