# Warnings Issued and Revised

A desk for a Norwegian forecaster who has redrawn her wind and snow warnings. It sets the new draft
against what the public was already told, and works out the updates, extensions and cancellations
that each district needs to hear. It's a web page with no server, written in Stet, whose pages are
experimental.

    stet run --watch    # serves it at http://127.0.0.1:8080, and needs Node 22.15 or later
    stet test           # some of the tests need Chromium
    stet prove

## Using it

It opens on an invented storm, with eight changes waiting. The chart has a row for each county and a
column for each hour, where the thin line is what was issued and the thick bar is the draft. The
maps show any one hour.

1. **Draft.** Drag on the chart to draw, move or stretch a warning, or use its form, which can also
   split and merge warnings.
2. **Review.** Each change shows which warnings became which, and what that means for each district.
   Accept it or keep what was issued, whole or district by district. You can also take the new level
   and hours with the earlier wording.
3. **Messages.** Read what each district will be told, and send it.
4. **Sent.** Follow the links between messages, and copy or download a bulletin as text.

The Desk menu invents another forecast to practise on, lets hours pass, or starts over. Everything
is saved in the browser. "Send" only updates that record, and nothing reaches the public.

## The rules that it keeps

These are proved of every bulletin that the desk sends, in `site/src/rules/sending.stet` and
`desk.stet`, for calls that return.

- **Applying the messages to the issued warnings gives exactly the settled picture,** down to each
  district's hours, level and wording.
- **No district loses a warning without being told.** A warning that's ended or altered is listed as
  withdrawn in a message to that district. Each hour whose level goes up or down is spelled out with
  both levels. A warning that simply runs out needs no message.
- **Hours already past are never rewritten.** No message changes the level or wording of a past hour,
  and setting the clock back doesn't reopen one. Starting over erases the whole record.
- **An increase in severity is never hidden as a minor change.** If any hour goes up, even from no
  warning, the district's message is urgent. If that hour had a warning, it's headed "Raised",
  whatever else it says. Nothing that "Accept minor changes" picks can raise a level.

It's also proved that:

- A message links to just the messages in force for its districts and hazard, and a district with
  no news gets no message.
- The settled picture follows the draft where a change was accepted, and is as issued elsewhere.
- A bulletin goes out just when nothing is undecided and its messages are the ones that she was asked
  about. If the hour ends while she's being asked, and that alters them, nothing is sent.
- Sending and starting over both come after a yes. This relies on Stet's model of pages.

**These are only tested:**

- Finding the changes, and recognizing splits and mergers. Generated tests check that every
  difference is in exactly one change, and that any mix of decisions moves the levels as shown.
- That a district gets at most one message for each hazard, and how messages are numbered.
- That a decision lapses when its change is redrawn, and the headline on a change's card.
- The words of a message, Norwegian time, editing, Undo, saving, and all that the page draws.

## Where the brief was silent

- The districts are the 15 counties, and the map of them is a sketch.
- Times are Norwegian, and come from the device's clock. An hour is past once it has ended, so the
  hour under way can still be changed. A draft reaches 44 hours ahead.
- Warnings may overlap, and the highest level counts.
- A message replaces earlier ones only in its own districts, and repeats whatever still stands
  there. It's called a cancellation only if nothing does. That isn't how CAP's references work, so
  there's no CAP export.
- She may turn down a rise, but the page says so beside the decision and above the messages.
- Sending starts the draft again from what's now issued, so changes that she turned down are dropped.
- A warning whose wording is left blank goes out with a standard one for its level.

## The code

`site/src/rules/` has no vars or views. Read it in this order: `terms`, `notices`, `revision`,
`record`, `compose`, `sending`, `changes` and `desk`. `state.stet` holds the saved desk, and
`looking.stet` what's open on the screen. The other folders each draw one part of the page.

It uses Stet's look, icons, tabs, menus, dialogs, toasts, tooltips, shortcuts, undo and diff view.
These parts were left:

- `data_table`, since the chart is a drawing with bars to drag, and its rows are never sorted.
- `range_slider`, since a warning's hours have to be read and picked exactly, by name.
- `MultiSelect`, since 15 checkboxes show every county at once, in the chart's order.
