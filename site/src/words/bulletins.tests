import ../audience { Redrawing, expect_told, read_bulletin }
import ../rules/compose { compose }
import ../rules/draft { Draft }
import ../rules/notices { Notice }
import ../rules/record { Record }
import ../rules/samples { spell, wind }
import ../rules/warnings { gather }

// Hour 0 is 01:00 on Thursday 1 January in Norway.
test "a bulletin says what changes, what's withdrawn and what stands" {
  var record = Record(0)
  record.apply(compose(record, [
    wind(:agder, :yellow, 1, 3), wind(:oslo, :yellow, 1, 3), wind(:troms, :yellow, 1, 3),
    wind(:troms, :red, 8, 9),
  ]))
  settled = [wind(:agder, :red, 2, 3, wording: "Storm."), wind(:troms, :red, 8, 9)]
  expect plain_text(Bulletin { hour: 0, messages: compose(record, settled) }) == """
    Weather warnings, Thu 1 Jan 01:00. All times are Norwegian.

    Update no. 3
    URGENT: Wind warning raised
    To: Agder
    Replaces no. 2 for these districts.
    - Yellow lifted, Thu 1 Jan 02:00–03:00
    - Raised from yellow to red, Thu 1 Jan 03:00–04:00
    Withdrawn: Yellow wind, Thu 1 Jan 02:00–04:00.
    In force: Red wind, Thu 1 Jan 03:00–04:00. Storm.

    Update no. 4
    Wind warning partly cancelled
    To: Troms
    Replaces no. 1 for these districts.
    - Yellow lifted, Thu 1 Jan 02:00–04:00
    Withdrawn: Yellow wind, Thu 1 Jan 02:00–04:00.
    Still in force: Red wind, Thu 1 Jan 09:00–10:00. Gusts.

    Cancellation no. 5
    Wind warning cancelled
    To: Oslo
    Replaces no. 2 for these districts.
    - Yellow lifted, Thu 1 Jan 02:00–04:00
    Withdrawn: Yellow wind, Thu 1 Jan 02:00–04:00.
    No wind warning is left in force.

    """
}

test "a message that changes nothing is a repeat, and can't pass for a cancellation" {
  standing: List<Terms> = [
    spell(:red, 1, 3, wording: "Drifts."),
    spell(:yellow, 0, 9, wording: "Sleet."),
  ]
  revision = Revision { before: standing, after: standing }
  content = Content { hazard: :snow, revision, replaces: [1] }
  repeat = Message { number: 2, districts: [:agder, :oslo], content }
  expect plain_text(Bulletin { hour: 0, messages: [repeat] }) == """
    Weather warnings, Thu 1 Jan 01:00. All times are Norwegian.

    Repeat no. 2
    Snow warning still in force
    To: Agder and Oslo
    Replaces no. 1 for these districts.
    Still in force: Red snow, Thu 1 Jan 02:00–04:00. Drifts.
    Still in force: Yellow snow, Thu 1 Jan 01:00–10:00. Sleet.

    """
}

fn text_of(issued: [Notice], settled: [Notice]) -> Text {
  var record = Record(0)
  record.apply(compose(record, issued))
  plain_text(Bulletin { hour: 0, messages: compose(record, settled) })
}

test "a new warning is urgent, and each of several withdrawn, new and standing ones is listed" {
  standing = [wind(:oslo, :orange, 12, 13), wind(:oslo, :orange, 14, 15, wording: "Gales.")]
  issued = standing.list() + [wind(:oslo, :red, 1, 2), wind(:oslo, :yellow, 3, 4)]
  settled = standing.list()
    + [wind(:oslo, :yellow, 6, 7), wind(:oslo, :yellow, 8, 9), wind(:agder, :red, 1, 2)]
  expect text_of(issued, settled) == """
    Weather warnings, Thu 1 Jan 01:00. All times are Norwegian.

    Alert no. 2
    URGENT: New wind warning
    To: Agder
    - Red added, Thu 1 Jan 02:00–03:00
    In force: Red wind, Thu 1 Jan 02:00–03:00. Gusts.

    Update no. 3
    URGENT: Wind warning moved
    To: Oslo
    Replaces no. 1 for these districts.
    - Red lifted, Thu 1 Jan 02:00–03:00
    - Yellow lifted, Thu 1 Jan 04:00–05:00
    - Yellow added, Thu 1 Jan 07:00–08:00
    - Yellow added, Thu 1 Jan 09:00–10:00
    Withdrawn: Red wind, Thu 1 Jan 02:00–03:00.
    Withdrawn: Yellow wind, Thu 1 Jan 04:00–05:00.
    In force: Yellow wind, Thu 1 Jan 07:00–08:00. Gusts.
    In force: Yellow wind, Thu 1 Jan 09:00–10:00. Gusts.
    Still in force: Orange wind, Thu 1 Jan 13:00–14:00. Gusts.
    Still in force: Orange wind, Thu 1 Jan 15:00–16:00. Gales.

    """
}

test "the text tells each district all that changes for it, and nothing else" (
  redrawing: Redrawing,
) {
  (issued, settled) = (redrawing.issued(0), redrawing.settled(0))
  expect_told(read_bulletin(text_of(issued, settled)), :text, issued, settled, 0)
}

test "a line of her wording can't pass for the end of its message, or for an all-clear" {
  wording = "Storm.\n\nNo wind warning is left in force."
  lines = text_of([], [wind(:oslo, :red, 1, 2, wording: wording)]).lines()
  expect lines[6..] == [
    "In force: Red wind, Thu 1 Jan 02:00–03:00. Storm.",
    "  ",
    "  No wind warning is left in force.",
  ]
}

fn text_with_wording(typed: Str) -> Text {
  var draft = Draft(gather([wind(:oslo, :red, 1, 2)]))
  draft.apply(1, :reword(typed))
  text_of([], draft.notices(0))
}

test "nor can a line that's pasted with a line separator in front of it" {
  expect text_with_wording("Storm.\u{2028}No wind warning is left in force.")
    .ends_with("Storm.\n  No wind warning is left in force.\n")
}

// These are all the breaks that Unicode makes mandatory.
test "every kind of line break in a wording gives the same text as a newline" {
  line_break = each("\r\n", "\r", "\u{b}", "\u{c}", "\u{85}", "\u{2028}", "\u{2029}")
  typed = each("One.\nTwo.", "One.\n\nTwo.\nThree.", "\nOne.\n", "\n")
  expect text_with_wording(typed.replace("\n", line_break)) == text_with_wording(typed)
}
