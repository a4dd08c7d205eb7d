import test_tabs { css, open_tab }
import ../testing/pressing { accept_the_rest, discard, go_to, open_change, open_warning }
import ../testing/reading { progress }

with test_tabs

test "each change is named and labelled, with the rises first" {
  tab = open_tab("/")
  expect tab.texts(css(".change .names strong")) == [
    "Orange wind split into 2",
    "Orange snow added",
    "Yellow snow added",
    "2 wind warnings merged into 1",
    "Orange snow revised",
    "Yellow wind revised",
    "Yellow wind withdrawn",
    "Yellow wind revised",
  ]
  expect tab.texts(css(".change .headline"))
    == ["Raised", "Raised", "New", "Extended", "Lowered", "Shortened", "Cancelled", "Reworded"]
  expect tab.texts(css(".change .headline[data-weight=urgent]"))
    == ["Raised", "Raised", "New", "Extended"]
  expect tab.texts(css(".change .headline[data-weight=minor]")) == ["Reworded"]
  expect tab.attribute(css(".open .sign"), "data-level") == "red"
  expect tab.texts(css(".count")) == ["8"]
  expect tab.texts(css(".proposal .shifts li")) == [
    "Raised from orange to red Tue 00:00–14:00",
    "Orange added Tue 14:00–19:00",
    "Orange added Tue 14:00–19:00",
  ]
}

test "deciding a change opens the next, and shows its hazard" {
  tab = open_tab("/")
  tab.click("Accept change")
  expect tab.texts(css(".open .names small")) == ["Telemark and Buskerud"]
  expect tab.is_focused(css(".open .head"))
  expect tab.attribute("Snow", "aria-pressed") == "true"
  tab.click("Keep as issued")
  expect progress(tab)[..3] == ["Accepted", "Kept", "To decide"]
  tab.reload()
  expect tab.is_visible("2 of 8 decided")
}

test "a double click decides one change, and not the next as well" {
  tab = open_tab("/")
  tab.double_click("Accept change")
  expect tab.is_visible("1 of 8 decided")
}

test "districts can be decided one by one, and a decision can be taken back" {
  tab = open_tab("/")
  tab.click("Keep for Vestland")
  expect tab.is_visible("Vestland won't be told of this rise.")
  tab.click("Accept for Rogaland")
  expect progress(tab)[0] == "To decide"
  tab.click("Accept for Agder")
  expect progress(tab)[0] == "Partly accepted"
  tab.click("Keep for Vestland")
  expect progress(tab)[0] == "To decide"
    and not tab.is_visible("Vestland won't be told of this rise.")
}

test "turning down more hours is pointed out as a rise, and turning down a cancellation isn't" {
  tab = open_tab("/")
  tab.click("Keep for Agder")
  expect tab.texts(css(".proposal .danger")) == ["Agder won't be told of this rise."]
  open_change(tab, "Vestfold and Østfold")
  tab.click("Keep for Vestfold")
  expect tab.count(css(".proposal .danger")) == 0
  go_to(tab, "Messages")
  expect tab.texts(css(".held-back")) == ["You're holding back a rise in Agder."]
}

test "accepting the minor changes takes the rewording, and nothing else" {
  tab = open_tab("/")
  tab.click("Accept minor changes")
  expect tab.is_visible("1 of 8 decided") and progress(tab)[7] == "Accepted"
  open_change(tab, "Nordland")
  expect tab.is_visible("No hour changes its level.")
}

test "a split and a merger are drawn from what was issued to what's drafted" {
  tab = open_tab("/")
  expect tab.texts(css(".lineage [aria-label=Issued] li"))
    == ["Orange: Vestland, Rogaland and Agder Tue 00:00–14:00"]
  expect tab.texts(css(".lineage [aria-label=Draft] li"))
    == ["Red: Vestland Tue 00:00–14:00", "Orange: Rogaland and Agder Tue 00:00–19:00"]
  expect tab.attribute(css(".lineage path[data-level=red]"), "d") == "M0 50 C50 50 50 25 100 25"
  open_change(tab, "Finnmark and Troms")
  expect tab.count(css(".lineage [aria-label=Issued] li")) == 2
    and tab.count(css(".lineage path")) == 2
}

test "the earlier wording can be kept, and the rise still shows as one" {
  tab = open_tab("/")
  expect tab.has_text(css(".wording"), "Stay indoors")
  tab.click("Keep the earlier wording")
  expect tab.count(css(".wording")) == 0
  expect tab.texts(css(".open .headline")) == ["Raised"]
  expect tab.texts(css(".open .names small")) == ["Vestland, Rogaland and Agder"]
}

test "keeping the earlier wording of a mere rewording leaves no change" {
  tab = open_tab("/")
  open_change(tab, "Nordland")
  tab.click("Keep the earlier wording")
  expect tab.is_visible("0 of 7 decided") and tab.count(css(".open")) == 1
}

test "accepting the rest of a change leaves alone a district that she has decided" {
  tab = open_tab("/")
  tab.click("Keep for Agder")
  tab.click("Accept the rest")
  expect progress(tab)[0] == "Partly accepted"
  open_change(tab, "Vestland, Rogaland and Agder")
  expect tab.attribute("Keep for Agder", "aria-pressed") == "true"
  tab.click("Accept change")
  expect progress(tab)[0] == "Accepted"
}

test "keeping one district's earlier wording doesn't give it to another in the same warning" {
  tab = open_tab("/")
  discard(tab)
  open_warning(tab, "Yellow wind for Nordland")
  tab.click("Merge with")
  tab.click("Yellow wind for Troms, Tue 04:00")
  tab.click("Review 1 change")
  tab.click("Keep the earlier wording")
  accept_the_rest(tab)
  go_to(tab, "Messages")
  expect tab.texts(css(".message .audience")) == ["To Troms", "To Nordland"]
  expect tab.texts(css(".message .terms span")) == [
    "Northerly gusts of 27 m/s. Mountain passes may close.",
    "Gusts of 27 m/s in Lofoten. Bridges may close.",
  ]
}
