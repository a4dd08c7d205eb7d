// The question on a small screen, and every way in which nothing is taken over.
import test_tabs { BrowserTab, css, wait }
import ../rules/draft { Draft }
import ../rules/warnings { Warning }
import ../rules/weather { Hazard, Level }
import ../testing/opening { after_sending_all, after_sending_vestland, open_browser }
import ../testing/pressing {
  accept_the_rest, choose, empty_the_desk, give, go_to, handed_over, open_warning,
  question_before_sending, send, skip_three_hours,
}
import ../testing/sentences { reminded }
import ../testing/storing { saved, store }

with test_tabs

const damaged =
  "Nothing was taken over, since the file is damaged, or isn't one that Hand over made."

const no_room = "Nothing was taken over, since the desk couldn't be saved."
const outdated = "Nothing was taken over, since another tab or the clock has changed the desk meanwhile. Please choose the file again."

fn expect_refusal(tab: BrowserTab, notice: Str) {
  wait(1m)
  expect tab.is_visible(notice) and tab.count(css("dialog")) == 0
  tab.click("Dismiss")
  expect not tab.is_visible(notice)
}

fn differs_at(number: Int) -> Text {
  "Nothing was taken over, since Bulletin {number} differs between the file and this desk. An empty desk could take it."
}

test "a file that's older, or parts from this desk, is refused, and an empty desk takes it" {
  (a, b) = (open_browser("A"), open_browser("B"))
  older = handed_over(a)
  accept_the_rest(a)
  send(a)
  give(a, older)
  expect_refusal(
    a,
    "Nothing was taken over, since the file is older than this desk. It lacks Bulletin 2. An empty desk could take it.",
  )

  file = handed_over(a)
  b.click("Keep as issued")
  accept_the_rest(b)
  send(b)
  desk = saved(b)
  give(b, file)
  expect_refusal(b, differs_at(2))
  expect saved(b) == desk

  wait(1h)
  late = open_browser("C")
  give(late, file)
  expect_refusal(late, differs_at(1))
  empty_the_desk(late)
  give(late, file)
  late.click("Take over")
  expect saved(late).record.bulletins == saved(a).record.bulletins
}

test "a damaged file or a no changes nothing, Undo included" {
  set_time_limit(120s)
  (a, b) = (after_sending_vestland(), open_browser("B"))
  a.click("Download bulletin 2")
  (bulletin, file) = (a.downloads()[0].text(), handed_over(a))
  altered =
    file.replace(`"vestland","terms":{"level":"red"`, `"vestland","terms":{"level":"yellow"`)
  b.click("Accept change")
  choose(b, "Hand over")
  desk = saved(b)

  for at, text in ["", bulletin, file.first_bytes(file.size / 2), altered, file, file] {
    give(b, text)
    if text != file {
      expect_refusal(b, damaged)
    } else if at % 2 == 0 {
      b.click("Cancel")
    } else {
      b.press("escape")
    }

    expect saved(b) == desk and b.is_visible("1 of 8 decided") and b.count(css("dialog")) == 0
    b.click("Undo")
    expect b.is_visible("0 of 8 decided")
    b.click("Redo")
  }

  expect question_before_sending(b) == reminded
}

test "a file that isn't text is damaged" {
  b = open_browser("B")
  b.add_file("photo.jpg", "image/jpeg", [0xff, 0xd8, 0xff])
  b.type(css("input[type=file]"), "photo.jpg")
  expect_refusal(b, damaged)
}

test "nothing is taken over if it can't be saved, and it works once there's room" {
  (file, b) = (handed_over(after_sending_vestland()), open_browser("B"))
  b.click("Accept change")
  desk = saved(b)
  b.set_storage_full(true)
  choose(b, "Hand over")
  give(b, file)
  b.click("Take over")
  expect b.is_visible(no_room) and b.is_visible("1 of 8 decided") and b.is_enabled("Undo")
  if each(false, true) { b.reload() }
  go_to(b, "Sent")
  expect b.count(css(".bulletin")) == 1 and saved(b) == desk

  b.set_storage_full(false)
  give(b, file)
  b.click("Take over")
  expect not b.is_visible(no_room) and b.is_disabled("Undo")
  b.reload()
  go_to(b, "Sent")
  expect b.count(css(".bulletin")) == 2
}

test "taking over takes away a notice that nothing was sent" {
  (file, b) = (handed_over(after_sending_all()), open_browser("B"))
  accept_the_rest(b)
  b.set_storage_full(true)
  send(b)
  b.set_storage_full(false)
  give(b, file)
  b.click("Cancel")
  expect b.screen().contains("Nothing was sent")
  give(b, file)
  b.click("Take over")
  expect not b.screen().contains("Nothing was sent")
}

test "a bulletin that another tab sends while she's being asked stays" {
  (file, b, other) = (handed_over(after_sending_vestland()), open_browser("B"), open_browser("B"))
  give(b, file)
  accept_the_rest(other)
  send(other)
  desk = saved(other)
  b.click("Take over")
  expect_refusal(b, outdated)
  expect saved(b) == desk and desk.record.bulletins.size == 2
}

test "so does work that another tab has drafted, heard of or not" {
  (file, b) = (handed_over(after_sending_vestland()), open_browser("B"))
  give(b, file)
  var desk = saved(b)
  desk.redraft(draft => draft.apply(1, :set_level(:red)))
  store(b, desk, is_heard: each(false, true))
  b.click("Take over")
  expect_refusal(b, outdated)
  expect saved(b) == desk
}

test "two tabs that are both about to take over, take over once" {
  (file, b, other) = (handed_over(after_sending_vestland()), open_browser("B"), open_browser("B"))
  for tab in [b, other] { give(tab, file) }
  b.click("Take over")
  b.click("Accept change")
  other.click("Take over")
  expect_refusal(other, outdated)
  expect b.is_visible("1 of 8 decided") and saved(b).record.bulletins.size == 2
}

test "a tab that has stopped following the other can't take over what that one has sent" {
  (file, b, other) = (handed_over(after_sending_vestland()), open_browser("B"), open_browser("B"))
  b.set_storage_full(true)
  b.click("Accept change")
  b.set_storage_full(false)
  accept_the_rest(other)
  send(other)
  desk = saved(other)
  give(b, file)
  b.click("Take over")
  expect b.is_visible(no_room) and saved(b) == desk
}

test "an hour that ends while she's being asked stops it only if the question is then untrue" {
  // The page looks at the clock every ten seconds, and so hasn't yet seen that the hour has ended.
  a = after_sending_all()
  is_ahead = each(false, true)
  if is_ahead { skip_three_hours(a) }
  file = handed_over(a)
  wait(5s)
  b = open_browser("B")
  give(b, file)
  wait(1h - 4s)
  expect b.texts(css(".clock")) == ["Mon 1 Mar 10:00 in Norway"]
  b.click("Take over")
  expect b.is_visible(outdated) == is_ahead
  expect saved(b).record.bulletins.size == if is_ahead { 1 } else { 2 }
  expect b.texts(css(".clock")) == ["Mon 1 Mar 11:00 in Norway"]
}

test "Undo doesn't reach back past another tab's taking over, even of the very same desk" {
  (b, other) = (open_browser("B"), open_browser("B"))
  open_warning(b, "Red wind for Vestland")
  b.click("Oslo")
  give(other, handed_over(b))
  expect b.is_enabled("Undo")
  other.click("Take over")
  expect b.is_disabled("Undo")
}

test "on a phone, an earlier refusal doesn't cover the question, and is still there after a no" {
  b = open_browser("B")
  b.resize(360, 640)
  give(b, "")
  give(b, handed_over(after_sending_all()))
  expect not b.is_visible(damaged)
  b.click("Cancel")
  expect_refusal(b, damaged)
}

// Drafts both hazards for every district.
fn draft_everywhere(tab: BrowserTab, level: Level, wording: Str) {
  var desk = saved(tab)
  terms = Terms { level, from: desk.record.now + 2, to: desk.record.now + 30, wording }
  desk.work.draft =
    Draft(Hazard.all.map(hazard => Warning { hazard, districts: District.all, terms }))
  store(tab, desk)
}

fn asking_about_everything() -> BrowserTab {
  (a, b) = (after_sending_all(), open_browser("B"))
  draft_everywhere(a, :red, "Extreme gusts are expected. Stay indoors. There is a danger to life.")
  draft_everywhere(b, :orange, "See {"x".repeat(80)}\nfor more.")
  give(b, handed_over(a))
  b
}

test "with 30 choices, the question fits a phone and its buttons stay in reach" {
  b = asking_about_everything()
  b.resize(360, 640)
  expect b.count(css(".choice")) == 30 and not b.overflows_horizontally(css(".reading"))
  for target in [css("#take-over-title"), css(".facts"), "Cancel", "Take over"] {
    box = b.bounding_box(target)
    expect box.x >= 0.0
      and box.x + box.width <= 360.0
      and box.y >= 0.0
      and box.y + box.height <= 640.0
  }

  b.click(css("#choice-snow-innlandet .mine"))
  b.click("Take over")
  expect saved(b).drafted().filter(it => it.terms.level == :orange).map(it => it.place())
    == [Place { hazard: :snow, district: :innlandet }]
}
