// README.md's worked example, step by step. If this has to change, so does that.
import test_tabs { css, open_tab }
import ./testing/pressing { discard, open_warning }
import ./testing/reading { labels }

with test_tabs

test "the worked example runs as shown" {
  tab = open_tab("/")
  discard(tab)

  open_warning(tab, "Orange wind for Vestland, Rogaland and Agder")
  tab.click("Split")
  tab.click("Split off Vestland")
  open_warning(tab, "Orange wind for Vestland")
  tab.click("Red")
  tab.type("Wording", "Gusts of 42 m/s. Stay indoors.")

  tab.click("Review 1 change")
  expect tab.texts(css(".change .names strong")) == ["Orange wind split into 2"]
  expect labels(tab) == ["Raised"]
  tab.click("Accept change")

  tab.click("Read the messages")
  expect tab.texts(css(".message .audience")) == ["To Vestland"]
  tab.click("Send 1 message")
  tab.click("Send")

  tab.click("Download bulletin 2")
  expect tab.downloads()[0].name == "warnings-9-9.txt"
  expect tab.downloads()[0].text() == """
    Weather warnings, Mon 1 Mar 10:00. All times are Norwegian.

    Update no. 9
    URGENT: Wind warning raised
    To: Vestland
    Replaces no. 5 for these districts.
    - Raised from orange to red, Tue 2 Mar 00:00–14:00
    Withdrawn: Orange wind, Tue 2 Mar 00:00–14:00.
    In force: Red wind, Tue 2 Mar 00:00–14:00. Gusts of 42 m/s. Stay indoors.

    """
}
