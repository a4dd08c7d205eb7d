import ../rules/compose { compose }
import ../rules/record { Record }
import ../rules/samples { wind }

// Hour 0 is 01:00 on Thursday 1 January in Norway.
test "a bulletin says what changes, what's withdrawn and what stands" {
  var record = Record(0)
  record.apply(compose(record, [
    wind(:agder, :yellow, 1, 3), wind(:oslo, :yellow, 1, 3), wind(:troms, :yellow, 1, 3),
    wind(:troms, :red, 8, 9),
  ]))
  settled = [wind(:agder, :red, 2, 3, wording: "Storm."), wind(:troms, :red, 8, 9)]
  expect plain_text(Bulletin { hour: 0, messages: compose(record, settled) }) == """
    Weather warnings, Thu 1 Jan 01:00. All times are Norwegian.

    Update no. 3
    URGENT: Wind warning raised
    To: Agder
    Replaces no. 2 for these districts.
    - Yellow lifted, Thu 1 Jan 02:00–03:00
    - Raised from yellow to red, Thu 1 Jan 03:00–04:00
    Withdrawn: Yellow wind, Thu 1 Jan 02:00–04:00.
    In force: Red wind, Thu 1 Jan 03:00–04:00. Storm.

    Update no. 4
    Wind warning partly cancelled
    To: Troms
    Replaces no. 1 for these districts.
    - Yellow lifted, Thu 1 Jan 02:00–04:00
    Withdrawn: Yellow wind, Thu 1 Jan 02:00–04:00.
    Still in force: Red wind, Thu 1 Jan 09:00–10:00. Gusts.

    Cancellation no. 5
    Wind warning cancelled
    To: Oslo
    Replaces no. 2 for these districts.
    - Yellow lifted, Thu 1 Jan 02:00–04:00
    Withdrawn: Yellow wind, Thu 1 Jan 02:00–04:00.
    No wind warning is left in force.

    """
}
