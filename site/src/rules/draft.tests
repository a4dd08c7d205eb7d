import ./samples { snow, spell, wind }
import ./warnings { gather }

// Warning 1 is for Rogaland and Agder, 2 is for Oslo, and 3 is of snow.
const start = [
  wind(:rogaland, :yellow, 4, 10),
  wind(:agder, :yellow, 4, 10),
  wind(:oslo, :red, 8, 12, wording: "Storm."),
  snow(:oslo, :yellow, 1, 2),
]

fn after(id: Int, change: Edit) -> Draft {
  var draft = Draft(gather(start))
  draft.apply(id, change)
  draft
}

expect Draft(gather(start)).notices(0) == start

test "a draft says nothing about past hours" {
  expect Draft(gather(start)).notices(10) == [wind(:oslo, :red, 10, 12, wording: "Storm.")]
}

test "a warning splits by hour or by district" {
  by_hour = after(1, :split_at(6))
  expect by_hour.get(1)?.terms == spell(:yellow, 4, 6)
    and by_hour.get(4)?.terms == spell(:yellow, 6, 10)
  by_district = after(1, :split_off(:agder))
  expect by_district.get(1)?.notices() == some([wind(:rogaland, :yellow, 4, 10)].list())
  expect by_district.get(4)?.notices() == some([wind(:agder, :yellow, 4, 10)].list())
}

test "a merger takes the higher level, and all the districts and hours" {
  draft = after(1, :absorb(2))
  terms = spell(:red, 4, 12, wording: "Storm.")
  expect draft.get(1) == Warning { hazard: :wind, districts: [:rogaland, :agder, :oslo], terms }
  expect draft.get(2) is none
}

test "an edit that makes no sense does nothing" {
  edits: List<Edit> = [
    :set_level(:clear), :set_hours(9, 9), :toggle(:oslo), :split_at(8), :split_at(12),
    :split_off(:oslo), :absorb(2), :absorb(3), :absorb(99),
  ]
  for change in edits { expect after(2, change) == Draft(gather(start)) }
  expect after(99, :remove) == Draft(gather(start))
}

test "standard wording follows the level, and her own doesn't" {
  var draft = after(1, :reword(standard_wording(:wind, :yellow)))
  draft.apply(1, :set_level(:red))
  expect draft.get(1)?.terms.wording == standard_wording(:wind, :red)
  expect after(1, :set_level(:red)).get(1)?.terms.wording == "Gusts."
}

test "wording is trimmed, and never blank" {
  expect after(1, :reword(" Gusts.\n")).notices(0) == start
  expect after(1, :reword("  ")).notices(0)[0].terms.wording == standard_wording(:wind, :yellow)
}
