// What a message and a card are headed, where a district has several separate changes.
import test_tabs { css }
import ../rules/notices { Notice }
import ../testing/opening { open_review, oslo }
import ../testing/pressing { sent_lines }
import ../testing/reading { labels }

with test_tabs

fn heading(issued: [Notice], drafted: [Notice]) -> Text {
  sent_lines(open_review(issued, drafted))[0]
}

test "a rewording on another day doesn't play down a rise" {
  tab = open_review(
    [oslo(:yellow, 10, 14), oslo(:orange, 36, 42, wording: "Gusts of 33 m/s.")],
    [oslo(:orange, 14, 18), oslo(:orange, 36, 42, wording: "Gusts of 33 m/s!")],
  )
  expect labels(tab) == ["Raised", "Reworded"]
  is_kept = each(false, true)
  if is_kept { tab.click("Keep as issued") }
  expect sent_lines(tab)[0]
    == if is_kept { "Wind warning reworded" } else { "URGENT: Wind warning raised" }
  expect tab.texts(css("#message-2 .headline")) == [if is_kept { "Reworded" } else { "Raised" }]
}

test "a new warning beside a rewording is new" {
  drafted = [oslo(:yellow, 10, 14, wording: "Gales."), oslo(:yellow, 36, 42)]
  expect heading([oslo(:yellow, 10, 14)], drafted) == "URGENT: New wind warning"
}

test "a cancellation gives way to an extension, and not to a rewording" {
  issued = [oslo(:red, 12, 16), oslo(:yellow, 36, 42)]
  if each(false, true) {
    expect heading(issued, [oslo(:yellow, 36, 43)]) == "URGENT: Wind warning extended"
  } else {
    expect heading(issued, [oslo(:yellow, 36, 42, wording: "Gales.")])
      == "Wind warning partly cancelled"
  }
}

test "a warning has only moved if it comes back within six hours" {
  (from, to, expected) =
    each((36, 42, "URGENT: New wind warning"), (20, 23, "URGENT: Wind warning moved"))
  expect heading([oslo(:yellow, 12, 16)], [oslo(:yellow, from, to)]) == expected
}

test "a card that holds a district's separate changes is labelled by the first of them" {
  // Agder shares both of Oslo's warnings, and loses one that overlaps both, so there's one card.
  (monday, tuesday) = (oslo(:yellow, 12, 16), oslo(:yellow, 36, 42))
  (bridge, in_agder) = (oslo(:yellow, 15, 37), Notice { ..monday, district: :agder })
  tab = open_review(
    [monday, in_agder, Notice { ..bridge, district: :agder }],
    [tuesday, Notice { ..tuesday, district: :agder }],
  )
  expect labels(tab) == ["New"]
}
