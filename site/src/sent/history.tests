import test_tabs { BrowserTab, css }
import ../rules/desk { Desk }
import ../rules/desks { issue }
import ../rules/notices { Notice }
import ../rules/samples { wind }
import ../testing/opening { open_desk, this_hour }
import ../testing/pressing { go_to }
import ../testing/reading { titles }

with test_tabs

// Each bulletin has one message. Oslo is warned in the second and hears again in the last, and the
// others reword Agder's warning.
fn open_sent(count: Int) -> BrowserTab {
  now = this_hour()
  var desk = Desk(now)
  for number in 1..=count {
    agder = if number == 2 or number == count { number - 1 } else { number }
    var picture: List<Notice> = [wind(:agder, :yellow, now, now + 6, wording: "Gusts {agder}.")]
    if 2 <= number < count { picture.push(wind(:oslo, :red, now, now + 6)) }
    issue(edit desk, picture)
  }

  tab = open_desk(desk)
  go_to(tab, "Sent")
  tab
}

fn titles_from(newest: Int, oldest: Int) -> List<Text> {
  List.filled_by(newest - oldest + 1, at => "Bulletin {newest - at} Mon 1 Mar 10:00")
}

test "Sent shows the newest 20 bulletins, and 20 more at each press" {
  tab = open_sent(45)
  expect titles(tab) == titles_from(45, 26)
  tab.click("Show 20 more")
  expect titles(tab) == titles_from(45, 6) and tab.is_focused(css("#bulletin-25"))
  tab.click("Show 5 more")
  expect titles(tab) == titles_from(45, 1) and tab.count(css(".panel-body > button")) == 0

  go_to(tab, "Draft")
  go_to(tab, "Sent")
  expect titles(tab) == titles_from(45, 26)
}

test "there's a button for more only when there are more" {
  count = each(20, 21)
  expect open_sent(count).count(css(".panel-body > button")) == count - 20
}

test "a link reaches a message in an older bulletin, and leads back again" {
  tab = open_sent(45)
  tab.click("Replaces no. 2")
  expect tab.is_focused(css("#message-2")) and tab.texts(css(".followed .audience")) == ["To Oslo"]
  expect titles(tab) == titles_from(45, 26) + titles_from(2, 2)
  tab.click("Replaced by no. 45 in Oslo")
  expect tab.is_focused(css("#message-45"))

  for older in [25, 24, 23] {
    tab.click("Replaces no. {older}")
    expect tab.is_focused(css("#message-{older}"))
  }

  tab.click("Show 20 more")
  expect titles(tab) == titles_from(45, 6)
}

test "a linked message has its Repeat button too, and a repeat joins the newest 20" {
  tab = open_sent(45)
  tab.click("Replaces no. 2")
  tab.click("Repeat message 2")
  expect tab.is_visible("Nothing was sent, since no. 2 has been replaced in all its districts.")
  tab.click("Repeat message 44")
  tab.click("Send")
  expect tab.is_focused(css("#message-46")) and titles(tab) == titles_from(46, 27)
}
