import test_tabs { css, open_tab, wait }
import ../testing/pressing { go_to, open_change, open_warning }
import ../testing/reading { bars }

with test_tabs

test "a warning's level, hours and districts are changed in its form" {
  tab = open_tab("/")
  open_warning(tab, "Yellow wind for Nordland")
  tab.click("Orange")
  tab.type("From", "Mon 20:00")
  tab.type("Until", "Tue 08:00")
  expect tab.is_disabled("Nordland")
  tab.click("Oslo")
  expect bars(tab, "oslo") == ["Mon 20:00 – Tue 08:00: Orange added"]
  expect bars(tab, "nordland") == [
    "Mon 18:00–20:00: Yellow lifted",
    "Mon 20:00 – Tue 06:00: Raised from yellow to orange",
    "Tue 06:00–08:00: Orange added",
  ]
}

test "a start that's after the end moves the end" {
  tab = open_tab("/")
  open_warning(tab, "Yellow wind for Nordland")
  tab.type("From", "Wed 05:00")
  expect tab.texts(css(".open .names small")) == ["Wed 05:00–06:00"]
}

test "no past hour is offered, even after the form has stood open" {
  tab = open_tab("/")
  open_warning(tab, "Yellow wind for Trøndelag and Møre og Romsdal")
  wait(61m)
  expect tab.texts(css(".hours label:first-child option:first-child")) == ["Mon 11:00"]
  tab.click("Remove")
  expect bars(tab, "more") == ["Mon 07:00–11:00: Yellow (past)", "Mon 11:00–20:00: Yellow lifted"]
}

test "a new warning that's left blank gets the standard wording, and her own is saved as it's typed" {
  tab = open_tab("/")
  go_to(tab, "Draft")
  tab.click("New wind warning")
  tab.click("Review 9 changes")
  open_change(tab, "Oslo")
  tab.click("Accept change")
  go_to(tab, "Messages")
  expect tab.texts(css(".terms span")) == ["Strong gusts are expected. Secure loose objects."]
  go_to(tab, "Draft")
  tab.click("Wind")
  tab.type("Wording", "Mind the trams. ")
  tab.reload()
  open_warning(tab, "Yellow wind for Oslo")
  expect tab.value("Wording") == "Mind the trams. "
}

test "splitting and merging are recognized in the review" {
  tab = open_tab("/")
  open_warning(tab, "Red wind for Vestland")
  tab.click("Split")
  tab.click("Split at Tue 06:00")
  go_to(tab, "Review")
  expect tab.is_visible("Orange wind split into 3")
  go_to(tab, "Draft")
  tab.click("Merge with")
  tab.click("Orange wind for Rogaland and Agder, Tue 00:00")
  expect bars(tab, "agder")
    == ["Tue 00:00–14:00: Raised from orange to red", "Tue 14:00–19:00: Red added"]
  tab.click("Split")
  tab.click("Split off Agder")
  expect tab.texts(css(".open .names strong")) == ["Red wind for Vestland and Rogaland"]
}

test "a rewording that was accepted as minor has to be decided again once it's raised" {
  tab = open_tab("/")
  tab.click("Accept minor changes")
  open_warning(tab, "Yellow wind for Nordland")
  tab.click("Red")
  go_to(tab, "Review")
  expect tab.is_visible("0 of 8 decided") and not tab.is_visible("Accept minor changes")
  open_change(tab, "Nordland")
  expect tab.texts(css(".open .headline")) == ["Raised"]
}
