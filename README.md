# Warnings Issued and Revised

A desk for a Norwegian forecaster who has redrawn her wind and snow warnings. It sets the new draft
against what the public was already told, and works out the updates, extensions and cancellations
that each district needs to hear. It's a web page with no server, written in Stet, whose pages are
experimental.

    stet run --watch    # serves it at http://127.0.0.1:8080, and needs Node 22.15 or later
    stet test           # some of the tests need Chromium
    stet prove

## Using it

A first visit opens on an invented storm, with eight changes waiting. The chart has a row for each
county and a column for each hour, where the thin line is what was issued and the thick bar is the
draft. The maps show any one hour.

1. **Draft.** Drag on the chart to draw, move or stretch a warning, or use its form, which can also
   split and merge warnings.
2. **Review.** Each change shows which warnings became which, and what that means for each district.
   Accept it or keep what was issued, whole or district by district. You can also take the new level
   and hours with the earlier wording.
3. **Messages.** Read what each district will be told, and send it.
4. **Sent.** Follow the links between messages, repeat one, and copy or download a bulletin as text. It
   shows the newest 20 bulletins, with a button for 20 more. A link to an older message still reaches it.

The Desk menu invents another forecast to practise on, discards the draft, lets hours pass, hands
the desk over, or starts over. Everything is saved in the browser. "Send" only updates that record,
and nothing reaches the public.

## Keeping an earlier wording

The draft doesn't record which warning became which, so **the review guesses.** In each district of a
change, it sets each drafted warning against the most alike of the issued warnings that the change ends.
That goes by the same hours, then the same level, then most hours in common, then the earliest start,
then the highest level. Any issued warning that's left over is set against the most alike drafted one.
A tie that remains goes to the same wording, and then to the earliest end.

Each pair whose wordings differ has a box, which names both warnings' levels and hours. Its button rewords
just that drafted warning, in the box's districts, which may split it. A minor change with a box is
"Reworded". So is one that only adds new words under a warning that stands. But a card that holds several
separate changes is labelled as below, even if a box pairs a warning of one with a warning of another.

## Headings

A district's separate changes are those that the review would find if no other district had any, and each
is labelled alone. A message is headed by the first of these that one of them has: raised, new, extended,
moved, lowered, shortened, cancelled, revised, reworded, restated. So is a card that holds several, where
"restated" reads "Same level". A message is URGENT if any hour goes up, and "partly cancelled" if it's
headed cancelled and some warning still stands.

## Repeating a warning

Each message in Sent has a **Repeat** button, unless it's a cancellation. It asks first, naming the
districts. A yes sends a bulletin at the desk's hour, with one message under the next number.

- **It's called a "Repeat",** and is headed "Wind warning still in force", or the same for snow. It lists
  the picked message's warnings as "Still in force", and is never urgent.
- **It replaces the picked message,** so the next update links to the repeat, which can be repeated too.
  It's shown, copied, downloaded and handed over like any other. "As heard in" doesn't narrow who gets it.
- **It only says what's still true.** It leaves out any district where the picked message has been
  replaced, even by a repeat, and the question names those too. It also leaves out the hours that are
  past, as an update does. If no district or no hour is left, the page says so, and nothing changes.
- **It sends nothing from the draft,** and leaves the draft and her decisions as they were. So she can
  repeat in the middle of a review.
- **It counts as a sending.** The question says if the desk is ahead of the real clock, or was handed
  over. Nothing goes out that can't be saved, and Undo doesn't reach back past it. But it leaves the
  reminder of a handover on.
- **A yes holds for the districts that she was asked about.** If another tab has changed those
  meanwhile, nothing is sent. If an hour has ended, the repeat starts from the new one.

## Handing over

**Hand over,** in the Desk menu, downloads one file, named for the desk's date and hour. It has every
bulletin, the issued warnings, the past and the draft, and alters none of them. It works when storage
is full. Until this desk next sends changes, takes over or starts over, the question before sending or
repeating says when it was handed over, that the other desk may have changed the warnings since, and that
sending from both desks would repeat numbers. She may still send.

**Take over…** reads such a file in the next forecaster's browser.

- **The file must have all this desk's bulletins,** each with the same hour and messages, and may have
  more. Otherwise it's refused, either as older, naming the bulletins that it lacks, or naming the
  first that differs. Any file suits a desk that has sent nothing.
- **It's refused as damaged** if it can't be read, or if its bulletins, applied in order, don't give
  its issued warnings, past and numbering.
- **One question comes first.** It gives the count of new bulletins, their first and last message
  numbers, and the districts whose issued level goes up in an hour that isn't past.
- **The desk takes the later of the two desks' hours.** If that's ahead of the real clock, the question
  says by how much.
- **The past is what the public was told at the time.** Each new bulletin counts from the hour when it
  was sent, even if that's past here. No earlier hour changes, and no bulletin is dropped or altered.
- **The draft becomes the file's, except where she has work of her own.** Each district's wind and snow
  are taken separately, without the past hours. Where her draft differs both from what this desk had
  issued and from the file's draft, the question shows both. She picks "Keep mine" or "Take the
  file's", and it starts on the file's. This may split a drafted warning. If the file's hour is the
  later one, the question also shows what she drafted for the hours between, which can't be kept.
- **Afterwards every change is undecided,** and is set against what's now issued. Numbers and links
  carry on, nothing is sent, and Undo doesn't reach back past taking over.
- **A no or a refusal changes nothing,** Undo included. Nor is anything taken over if it can't be
  saved, or if another tab or the clock has meanwhile made the question untrue.

## A saved desk that can't be read

The page shows an empty desk, which can take over any sound file. **The example never replaces a saved desk
without her yes.** Until she takes over or starts over, every step says that the saved desk couldn't be read
and that warnings may still be in force, and offers the unread text as a download. On a narrow screen that
comes above the chart. She can draft and review, but sending and handing over are refused, with that reason.
All this outlasts reloads, edits and passing hours, and holds in every tab.

The unread text is saved inside the empty desk, so taking over or starting over erases it, as the notice
says. It takes about a fifth more room there. So if it's over some 4.3 MB, her edits can't be saved
until then.

## The rules that it keeps

These are proved of every bulletin that the desk sends, in `site/src/rules/sending.stet`,
`repeating.stet` and `desk.stet`. The settled picture is the issued warnings with the changes that she
accepted. For a repeat, it's what was already issued.

- **Applying the messages to the issued warnings gives exactly the settled picture,** down to each
  district's hours, level and wording.
- **No district loses a warning without being told.** A warning that's ended or altered is listed as
  withdrawn in a message to that district. Each hour whose level goes up or down is spelled out with
  both levels. A warning that simply runs out needs no message.
- **Hours already past are never rewritten.** No message changes the level or wording of a past hour,
  and nor does anything else that's done to a desk. Setting the clock back doesn't reopen one.
  Taking over fills in what another desk told the public, from the hour of its first new bulletin.
- **An increase in severity is never hidden as a minor change.** If any hour goes up, even from no
  warning, the district's message is urgent. If that hour had a warning, it's headed "Raised",
  whatever else it says. A change isn't minor if it gives any hour a level of warning that it didn't
  have, even under a higher one.

Two things are outside these rules. Starting over erases the whole record, with any warnings that are
still in force, and tells no district. And bulletins that are taken over are only checked for damage, so
what they say was withdrawn, raised or lowered is taken on trust.

**Proved of the review** (`changes.stet`, `desk.stet` and `deciding.stet`):

- She has to decide every difference between the draft and what was issued, and nothing else. No two
  decisions touch the same hour of a district's wind or snow.
- Where a change both ends and begins warnings in a district, each of them is in a pair, and each pair
  whose wordings differ has a box. A box only offers a district the words of a warning that it loses.
- Keeping a wording gives it to that drafted warning in the box's districts, and alters no other.
- What's sent follows the draft where she accepted it, and is as issued elsewhere. Accepting one change
  gives its hours the same levels, whatever she decides about the others.
- A decision counts only for just what was proposed, so it lapses if that's redrawn.
- What "Accept minor changes" picks is undecided, and leaves every hour with warnings of the same
  levels as before.
- The districts listed as held back are those where she has turned down a rise. Once all is decided,
  each drafted rise either goes out in full or is on that list. A rise here is one in an hour's
  highest level.
- A change is labelled urgent if it raises any of its districts, and minor only if it's minor in all.
- A bulletin of changes is refused if anything is undecided, if it has no messages, or if they aren't
  the ones that she was asked about. Otherwise it goes out, provided that the saved desk was read, and
  can be saved.
- Sending it never changes the draft. What then differs from the issued warnings is just what she
  turned down, and none of it is decided.

**Proved of the messages** (`compose.stet`, `sending.stet` and `words/bulletins.stet`):

- In a bulletin of changes, a district gets one message for each hazard with news, and no other, and
  none is called a repeat.
- A sent message's number, districts, links and warnings never change. Its heading and text are worked
  out from those each time that it's shown.
- Whatever a desk sends, repeats or takes over, its messages stay numbered from 1 with no gap, so no two
  share a number. Its record always passes the check for damage that taking over makes.
- A message that begins a warning is headed by the most important of its separate changes, and any
  other as a cancellation or a repeat. It's raised, new, extended or moved exactly when some hour goes
  up, and is only revised, reworded or restated if no hour's level changes. Putting that into words is
  only tested, apart from "raised", "cancelled" and "still in force".
- A message links to just the messages in force for its districts and hazard.
- It's a cancellation if nothing is left standing, and an alert if nothing stood before. No other
  message is called either.
- The text to copy or download has every message, with a line for each withdrawn, new and standing
  warning, each change of level and each link. A message is headed URGENT exactly when some hour goes
  up, and has the all-clear exactly when nothing stands. That the text has no extra lines or districts,
  and that its dates and times are right, is only tested.

**Proved of repeating** (`repeating.stet`, `desk.stet` and `words/bulletins.stet`):

- A repeat goes to each of the picked message's districts where that message still says all that's in
  force for its hazard, and no other message is in force. It goes nowhere else.
- It's refused if there's no such district, if they aren't the districts that she was asked about, or if
  the message isn't this desk's. Otherwise a yes sends it, provided that the saved desk was read, and can
  be saved.
- It lists just the warnings in force there, and replaces just the picked message. Afterwards the same
  warnings are in force everywhere, and the next update in its districts links to it alone.
- Its text is headed "still in force" and not URGENT, and below its links has only "Still in force" lines.
- The draft and her saved decisions are untouched, and the same differences are left to review. That
  each decision still counts afterwards is only tested.

**Proved of taking over** (`handover.stet`, `takeover.stet` and `desk.stet`):

- A file that can be read passes the check for damage exactly when its bulletins are in order of time,
  number their messages from 1 with no gap, and give its issued warnings and past.
- It's refused if it lacks any of this desk's bulletins, or if the question is no longer true when she
  says yes. Otherwise it's taken over, provided that the desk can be saved.
- Afterwards the desk has just the file's bulletins, so none is dropped, altered or sent. The issued
  warnings and the past are just what those give, and the hour is the later of the two.
- No hour before the first new bulletin changes, unless the saved desk was edited by hand.
- The question has the right count of bulletins, districts with a rise and hours ahead of the clock.
  It offers a choice, with both drafts in full, wherever hers differs both from what's issued and from
  the file's, and nowhere else.
- The draft is hers where she picked that, and the file's elsewhere, and nothing is decided. No change
  that she drafted is lost without a choice, in the hours that aren't past at either desk. The list of
  what's "Too late to keep" is only tested, and can include work that did go out (see Limits).

**Proved of the page,** which relies on Stet's model of pages:

- The maps and the pointer's readout give a past hour the level that was in force when it ended,
  whatever is drafted. That's proved of working the level out. Drawing it, and the chart's bars, are
  only tested.
- Sending, repeating, letting hours pass and starting over each come after a yes. Nothing else sends a
  bulletin or ends an hour, apart from the device's clock, taking over and the making of the example.
- Discarding the draft and inventing a forecast each come after a yes, unless there's no change to
  review.
- Text that can't be read as a desk gives an empty one, which holds just that text. Nothing is sent or
  handed over from such a desk, and it keeps the text until it takes over or is replaced. That the page
  opens what's saved in this way is only tested, with desks that are spoiled under two tabs
  (`unread.tests`).
- Sending, repeating and taking over only succeed if the browser's storage has reported no failure in
  saving them. Putting the desk back after a failure is only tested.

**Where the proofs stop.** No claim says what a view draws, or that a button passes the right values
to the rules. Nor does one stop new code in `state.stet` from replacing the saved desk outright. And
none rules out a step that crashes or never finishes.

**These are only tested:**

- The messages' cards. On random warnings, the cards and the copied text are read back from the
  page, and compared with a plain model of what each district must be told (`audience.tests`).
- Which differences are grouped as one change, and whether that's called a split or a merger.
- That the changes behind a heading are the ones that she accepted. Random messages and cards are compared
  with a review of each district alone (`summary.tests`).
- That the clock is read again at the moment of sending, so that nothing goes out if the hour has
  ended meanwhile and that alters the messages.
- That a bulletin that's shown as sent outlasts a reload, and that its numbers aren't used again. Two
  tabs take random steps while the storage fills and clears (`saving.tests`).
- That a desk's own file reads back whole, that taking over comes after a yes, the message numbers in
  its question, and which bulletins a refusal names. Two desks drift apart at random and come together,
  and are compared with a plain model of what the public was told (`takeover.tests`).
- That a message can be repeated in a district until that next hears of the hazard, and which reason a
  refusal gives. Random desks are compared with a plain model (`repeating.tests`).
- The reminder of a handover, when the notices go, and which bulletins Sent shows.
- That a decision outlasts the hour, if its change neither falls into parts nor is joined to another.
- Norwegian time, which is compared with the time zone database for every hour from 2026 to 2037, and
  the end of tomorrow, to 2029. How far the form, dragging, the chart and the maps reach.
- What the questions say, and the notice that the desk is nearly full.
- Which warnings are the most alike. Random changes' boxes are compared with a plain model
  (`descent.tests`).
- Joining hours into bars, editing, Undo, saving, two tabs at once, and all else that the page draws.

**What the browser can't promise.** One that's killed may lose its last minute of saves, and of two
tabs that save within a few milliseconds, one may lose. A tab with edits that it couldn't save stops
following the others, and if one of them saves, it can't send until it's reloaded. If the storage is
full from the first visit, the example and its invented first bulletin are made afresh at each reload.
On full storage, the reminder of a handover is saved once there's room, and a reload before then loses
it. Once the browser's data for the site is cleared, the page can't tell that from a first visit.

**Checked at run time:** a saved desk can't be read if it's malformed, or has a warning with no hours,
level or district. One that was edited by hand and is well formed is believed. So is an edited file,
as long as its bulletins still give its issued warnings, past and numbering.

## Limits

The reviews found these, and they stay as they are. REVIEWS.md has the inputs.

- **The end of an hour can undo decisions.** It can join two changes into one, or part one into several,
  and she's then asked afresh. A joined change can only be accepted whole in a district, unless she redraws.
- **A rise under a higher warning isn't pointed out when something else eases** in the same change. That's
  labelled by the easing, such as "Shortened". The message still lists the warning at its new level.
- **"Too late to keep" can list work that did go out,** if a repeat or an update has since listed that
  warning as still in force. Nothing is lost.
- **A clock that jumps ahead isn't asked about.** The hours that it skips are past for good, with their
  warnings and what was drafted for them, so those can't be updated, cancelled or repeated.
- **Starting over doesn't say that warnings are still in force,** though it erases them with no message,
  and is the only way out of a full desk.
- **Taking over doesn't check what a message says stood before,** or how far the file's draft reaches. So
  an edited file can make a past rise read as a rewording, or draft a warning that lasts for years.
- **"Hand over" doesn't say when it leaves out her edits.** A tab that has missed another's bulletin hands
  over the saved desk, without what it couldn't save itself.
- **A yes doesn't lapse when the question's cautions change.** If another tab hands over while she's being
  asked, or lets hours pass before a repeat, it goes out with no word of that.
- **A very large desk is slow.** With 1,650 bulletins and 628 drafted warnings, a step takes up to 2
  seconds, and a key in a wording 0.3.

## What the owner has decided

- **A bulletin that can't be saved isn't sent.** The issued warnings, the numbering, the draft, her
  decisions and Undo stay as they were, so she can try again.
- **A notice that nothing was sent, handed over or taken over stays** until she dismisses it, a new
  refusal replaces it, or a later sending or taking over succeeds. It also goes with a desk that couldn't
  be read.
- **No notice covers a question,** at any width. They're out of sight until it's answered.
- **Changes that she turned down outlast sending.** Sending leaves the draft as it is, so they're
  undecided again, and are set against what's now issued. Nothing that she accepted is left to
  review. Undo doesn't reach back past a sending.
- **A draft reaches the end of tomorrow,** in Norwegian time, or 44 hours ahead if that's further.
  The form, dragging, the chart and the maps all go that far.
- **Discarding the draft asks first, and so does inventing a forecast over it,** whenever the draft
  differs from what's issued. The question says how many changes it has, and a yes can be undone.
- **Old bulletins all stay, but she's warned in time.** The browser keeps about 5 MB. Once the saved
  desk passes four fifths of that, which is 4,000,000 bytes, every step says that it's nearly full.
  Once it's full, nothing can be sent until she starts over.
- **The desk never follows a clock that's put back.** While it's ahead of the real clock, the question
  before sending says by how many hours, and that those count as past. She may still send.
- **A rise wholly under a higher warning is labelled "Revised",** if no hour's highest level moves in the
  same change. It's never minor, but nor is it urgent or listed as held back.

## Where the brief was silent

- The districts are the 15 counties, and the map of them is a sketch.
- Times are Norwegian, and come from the device's clock. An hour is past once it has ended, so the
  hour under way can still be changed.
- Warnings may overlap, and the highest level counts. A lowering wholly under a higher warning is
  labelled as such a rise is. A plain withdrawal isn't minor either.
- A message replaces earlier ones only in its own districts, and repeats whatever still stands
  there. It's called a cancellation only if nothing does. That isn't how CAP's references work, so
  there's no CAP export.
- She may turn down a rise, but the page says so beside the decision and above the messages.
- A warning that comes back in a district within six hours of where it was has moved, and is one
  change there.
- A warning whose wording is left blank goes out with a standard one for its level. In a bulletin's
  text, a wording's later lines are indented, so that none can pass for an all-clear.

## The code

`site/src/rules/` has no vars or views. Read it in this order: `terms`, `notices`, `revision`, `record`,
`compose`, `sending`, `changes`, `desk`, `deciding`, `repeating`, `handover` and `takeover`. `pairing`
and `descent` work out the boxes of wording. The `_proofs` files can be skipped. `state.stet` holds the
saved desk, and `looking.stet` what's open on the screen. `words/` writes the text, and the other
folders each draw one part of the page.

It uses Stet's look, icons, tabs, menus, dialogs, toasts, tooltips, shortcuts, undo, diff view and the
file button from uploads. These parts were left:

- `data_table`, since the chart is a drawing with bars to drag, and its rows are never sorted.
- `range_slider`, since a warning's hours have to be read and picked exactly, by name.
- `MultiSelect`, since 15 checkboxes show every county at once, in the chart's order.
