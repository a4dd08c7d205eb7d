# Warnings Issued and Revised

This is a desk for a Norwegian forecaster who has redrawn her wind and snow warnings after a new
forecast. It sets her draft against what the public was already told, and lets her decide each change.
It then writes the updates, extensions and cancellations that each district needs to hear.

It's a web page with no server, written in Stet, whose pages are experimental. "Send" only updates the
record in her browser, and nothing reaches the public.

## From draft to bulletin

    stet run --watch    # serves it at http://127.0.0.1:8080, and needs Node 22.15 or later

A first visit opens on an invented storm, with eight changes waiting. The chart has a row for each
county and a column for each hour. Its thin lines were issued, and its thick bars are the draft. The
maps show any one hour.

The storm's hours follow the clock. **This example assumes a first visit on Monday 1 March 2027 at 10:00,
Norwegian time.** At another hour, only its dates and times differ. It raises Vestland's wind to red.

1. In the **Desk** menu, choose **Discard the draft**, and press **Discard**. The draft now says just
   what was issued.
2. Go to **Draft**, and open "Orange wind for Vestland, Rogaland and Agder". Press **Split**, and then
   **Split off Vestland**.
3. Open "Orange wind for Vestland", press **Red**, and change the wording to "Gusts of 42 m/s. Stay
   indoors."
4. Press **Review 1 change**. Its card says "Orange wind split into 2" and "Raised". Press **Accept
   change**.
5. Press **Read the messages**. Only Vestland has news, so press **Send 1 message**, and then **Send**.
6. Press **Download** beside Bulletin 2. You get warnings-9-9.txt:

```
Weather warnings, Mon 1 Mar 10:00. All times are Norwegian.

Update no. 9
URGENT: Wind warning raised
To: Vestland
Replaces no. 5 for these districts.
- Raised from orange to red, Tue 2 Mar 00:00–14:00
Withdrawn: Orange wind, Tue 2 Mar 00:00–14:00.
In force: Red wind, Tue 2 Mar 00:00–14:00. Gusts of 42 m/s. Stay indoors.
```

The Desk menu can also invent another forecast to practise on, let hours pass, hand the desk over, or
start over.

## The four promises

These are proved of every bulletin that the desk sends. The settled picture is the issued warnings with
the changes that she accepted. For a repeat, it's what was already issued.

- **Applying the messages to the issued warnings gives exactly the settled picture,** down to each
  district's hours, level and wording.
- **No district loses a warning without being told.** A message lists each warning that it ends or
  alters as withdrawn, and gives both levels for each hour that goes up or down. A warning that simply
  runs out needs no message.
- **Hours already past are never rewritten,** in level or wording, by a message or by anything else.
  Taking over only fills in what another desk told the public.
- **An increase in severity is never hidden as a minor change.** If any hour goes up, even from no
  warning, the message is URGENT. If that hour had a warning, it's also headed "Raised". No change is
  minor if it gives an hour a level that it didn't have, even under a higher warning.

Starting over is outside these promises, since it erases the record and tells no district. Bulletins
that are taken over are only checked for damage, so what they say was withdrawn, raised or lowered is
taken on trust. "Finer claims", below, says what else is proved, and "What's only tested" says what isn't.

## The rules

### Hours

Times are Norwegian, and come from the device's clock. An hour is past once it has ended, so the hour
under way can still be changed. The desk never follows a clock that's put back. While it's ahead of the
real clock, the questions before sending and taking over say by how many hours, and that those count as
past. She may still go on.

### Drafting

- The districts are the 15 counties, and their map is a sketch. Warnings may overlap, and the highest
  level counts.
- She draws, moves or stretches a warning on the chart, or uses its form, which can also split and
  merge. A blank wording goes out as the standard one for its level.
- A draft reaches the end of tomorrow, or 44 hours ahead if that's further. So do the form, dragging,
  the chart and the maps.
- Discarding the draft or inventing a forecast asks first if the draft has changes, and says how many.
  A yes can be undone.
- Undo goes back 200 steps. It doesn't reach past sending, taking over, starting over or another tab's
  work.

### Reviewing

- Each change shows which warnings became which. She accepts it or keeps what was issued, whole or
  district by district. A decision lapses if what it was about is redrawn.
- A change is labelled urgent if it raises any of its districts, and minor only if it's minor in all.
- She may turn down a rise in an hour's highest level, but the page says so beside the decision and
  above the messages.
- A warning that comes back in a district within six hours of where it was has moved, and is one change
  there.
- A rise or a lowering wholly under a higher warning is "Revised", if no hour's highest level moves in
  the same change. It isn't minor, urgent or listed as held back. A plain withdrawal isn't minor either.

### Keeping an earlier wording

She can take a new level and hours with the earlier wording. The draft doesn't record which warning
became which, so the review guesses. In each district, it pairs each drafted warning with the most alike
of the issued ones that the change ends. It pairs any issued one that's left over with the most alike
drafted one. Likeness goes by these, in order: the same hours, the same level, most hours in common, the
earliest start, the highest level, the same wording and the earliest end.

Each pair whose wordings differ has a box, which names both warnings' levels and hours. Its button
rewords just that drafted warning in the box's districts, which may split it. A minor change is
"Reworded" if it has a box, or only adds new words under a warning that stands.

### Headings

A district's separate changes are those that the review would find if no other district had any. Each
is labelled alone, even if a box pairs a warning of one with a warning of another. A message or a card
is headed by the first of these labels that it holds: raised, new, extended, moved, lowered, shortened,
cancelled, revised, reworded, restated. On a card, "restated" reads "Same level". A message is "partly
cancelled" if it's headed cancelled and some warning still stands.

### Sending

- She's asked first. Changes can't be sent while one is undecided, or if the messages are no longer the
  ones that she was asked about.
- A district gets one message for each hazard with news. That replaces earlier messages only in its own
  districts, and lists whatever still stands there. It's a cancellation only if nothing does, and an
  alert if nothing stood before. CAP's references don't work that way, so there's no CAP export.
- Sending leaves the draft as it is. The changes that she turned down are undecided again, and are set
  against what's now issued.
- Sent shows the newest 20 bulletins, with a button for 20 more, and a link reaches any older message.
  She can copy or download a bulletin as text, where a wording's later lines are indented, so that none
  can pass for an all-clear.

### Repeating

Each message in Sent has a **Repeat** button, unless it's a cancellation. A repeat counts as a sending.
Its question names the districts, and a yes sends a bulletin at the desk's hour, with one message under
the next number.

- That's called a "Repeat", and is never urgent. It's headed "Wind warning still in force", or the same
  for snow, and lists the picked message's warnings as "Still in force".
- It replaces the picked message, so the next update links to it. It can be repeated, copied, downloaded
  and handed over like any other. "As heard in" doesn't narrow who gets it.
- It leaves out past hours, and any district where the picked message has been replaced, even by a
  repeat. The question names those districts too. If no district or no hour is left, it's refused.
- It sends nothing from the draft, and leaves her decisions alone, so she can repeat during a review.
- It's refused if another tab changes its districts while she's being asked. If an hour ends meanwhile,
  it starts from the new one.

### Handing over and taking over

**Hand over** downloads one file, named for the desk's date and hour. It has every bulletin, the issued
warnings, the past and the draft, and alters none of them.

A reminder then ends the question before any sending. It says when the desk was handed over, that the
other desk may have changed the warnings since, and that sending from both would repeat numbers. She may
still send. The reminder lasts until this desk sends changes, takes over or starts over, so a repeat
leaves it on.

**Take over…** reads such a file in the next forecaster's browser.

- The file must have all this desk's bulletins, each with the same hour and messages, so any file suits
  a desk that has sent nothing. A refusal names the bulletins that it lacks, or the first that differs.
- It's refused as damaged if it can't be read, or if its bulletins, applied in order, don't give its
  issued warnings, past and numbering.
- One question comes first. It gives the count of new bulletins, their first and last message numbers,
  and the districts whose issued level goes up in an hour that isn't past. A yes is refused if another
  tab or the clock has made the question untrue.
- The desk takes the later of the two desks' hours. Each new bulletin counts from the hour when it was
  sent, even if that's past here. No earlier hour changes, and no bulletin is dropped or altered.
- The draft becomes the file's, except where she keeps her own. Each district's wind and snow are taken
  separately, without the past hours. Where her draft differs both from what this desk had issued and
  from the file's draft, the question shows both. She picks "Keep mine" or "Take the file's", which is
  ticked at first. This may split a drafted warning.
- If the file's hour is the later one, the question lists what she drafted for the hours between as "Too
  late to keep".
- Afterwards every change is undecided, and is set against what's now issued. Numbers and links carry
  on, and nothing is sent.

### Saving

- Everything is saved in the browser, and old bulletins all stay. **Nothing is sent or taken over unless
  it can be saved.**
- The browser keeps about 5 MB. Once the saved desk passes 4,000,000 bytes, every step says that it's
  nearly full. Once it's full, nothing can be sent until she starts over, but she can still hand over.
- A saved desk can't be read if it's malformed, or has a warning with no hours, level or district. The
  page then shows an empty desk, since **the example never replaces a saved desk without her yes.**
- Every step then says so, warns that warnings may still be in force, and offers the unread text as a
  download. On a narrow screen that comes above the chart. She can draft and review, but sending and
  handing over are refused, with that reason. This outlasts reloads, edits and passing hours, in every
  tab, until she takes over or starts over. Either erases the unread text, as the notice says.

### Refusals

- A no or a refusal changes nothing, Undo included, so she can try again.
- The notice that nothing was sent, handed over or taken over stays until she dismisses it, a new
  refusal replaces it, or a sending or taking over succeeds. It also goes, whatever its reason, when a
  desk that couldn't be read is replaced.
- No notice covers a question, at any width. They're out of sight until it's answered.

## Limits

These are known, and stay as they are.

- **The end of an hour can undo decisions,** if it joins two changes into one or parts one into several.
  She's then asked afresh, and can only accept a joined change whole in a district, unless she redraws.
- **A rise under a higher warning isn't pointed out if the same change eases something else.** It's
  labelled by the easing, such as "Shortened", though the message lists the warning at its new level.
- **"Too late to keep" can list work that did go out,** if the other desk has since listed that warning
  as still in force, in a repeat or an update. Nothing is lost.
- **A clock that jumps ahead isn't asked about.** The hours that it skips are past for good, with their
  warnings and what was drafted for them, so those can't be updated, cancelled or repeated.
- **Starting over doesn't say that warnings are still in force,** though it erases them.
- **A well-formed desk that was edited by hand is believed,** and so is an edited file that passes the
  check for damage. That check ignores what a message says stood before, and how far the draft reaches.
  So a file can make a past rise read as a rewording, or draft a warning that lasts for years.
- **A tab with edits that it couldn't save stops following the others.** If one of them then saves, it
  can't send until it's reloaded. If it has missed a bulletin, it hands over the saved desk, and doesn't
  say that her edits are left out.
- **A yes doesn't lapse when the question's cautions change.** If another tab hands over while she's
  being asked, or lets hours pass before a repeat, the bulletin goes out with no word of that.
- **The browser can lose saves.** One that's killed may lose its last minute, and of two tabs that save
  within a few milliseconds, one may lose. Once the site's data is cleared, it looks like a first visit.
- **Full storage loses more.** If it's full from the first visit, the example and its first bulletin are
  made afresh at each reload. A reminder is only saved once there's room, so a reload before then loses
  it. An unread text is saved inside the empty desk, where it takes a fifth more room, so if it's over
  some 4.3 MB, her edits can't be saved until it's erased.
- **A very large desk is slow.** With 1,650 bulletins and 628 drafted warnings, a step can take 2
  seconds, and a key in a wording 0.3.

## Finer claims

`stet prove` proves these as well as the four promises. Those about the page rely on Stet's model of
pages.

- **The review** has every difference from what was issued and nothing else, and no two decisions touch
  the same hour of a district's wind or snow. What's sent follows the draft just where she accepted it.
  "Accept minor changes" moves no level. Once all is decided, a drafted rise in an hour's highest level
  either goes out in full or is listed as held back.
- **No wording is replaced unseen** in a district where a change both ends and begins warnings. A box
  only offers the words of a warning that the district loses, and keeping them alters no other warning.
- **A bulletin of changes** goes out exactly when all is decided and it has the messages that she read,
  provided that the desk was read and can be saved. Each message is of the right kind, and links to just
  those in force in its districts. The draft then differs from what's issued in just what she turned down.
- **Messages** are numbered from 1 with no gap, and their districts, links and warnings never change. A
  heading is that of the most important separate change, and only tells of a rise if there is one.
- **A bulletin's text** has a line for each warning, change of level and link. It says URGENT exactly
  when some hour goes up, and gives the all-clear exactly when nothing stands.
- **A repeat** goes to just the districts where the picked message alone says all that's in force, and
  changes neither that nor her draft and saved decisions.
- **Taking over** gives the desk just the file's bulletins, and the warnings and past that those give. The
  question's count, rises, hours and choices are right, and no drafted change that's still to come is
  lost without a choice. No hour before the first new bulletin changes, and a desk's own record passes
  the check for damage, unless the saved desk was edited by hand.
- **The page** sends, repeats, lets hours pass, starts over and replaces a changed draft only after a
  yes. Sending and taking over only succeed if the browser has reported no failure in saving them. Nothing
  is sent or handed over from a desk that couldn't be read. The level that's worked out for a past hour
  on the maps is the one that was in force.

No claim says what a view draws, or that a button passes the right values to the rules. None stops new
code in `state/` from replacing the saved desk outright, or rules out a step that crashes or never ends.

## What's only tested

`stet test` checks the rest, and some of its tests need Chromium. These are compared with plain models,
on random input:

- The cards and the text tell each district its news and nothing more, in the right words and with the
  right times (`audience.tests`).
- The changes behind a heading are those that she accepted (`headlines.tests`), and the boxes pair the
  most alike warnings (`wording_boxes.tests`).
- A message can be repeated until its district next hears of the hazard, and each decision still counts
  afterwards (`repeating.tests`).
- Two desks that have drifted apart come together as the public was told (`takeover.tests`).

Two tabs take random steps while the storage fills and clears (`saving.tests`), and after the desk is
spoiled (`unread.tests`). Norwegian time is compared with the time zone database from 2026 to 2037, and
the end of tomorrow to 2029. Examples cover these:

- They check how differences are grouped into changes and called splits or mergers, and that a decision
  outlasts the hour.
- They check that the clock is read again at a yes, that a desk that can't be saved is put back, that a
  desk's own file reads back, and that taking over comes after a yes.
- They check what each question and refusal says, including "Too late to keep", and when the notices and
  the reminder come and go.
- They check editing, Undo, how far a draft reaches, all that the page draws, and the example above.

## The code

It's all in `site/src/`, and a file's tests are beside it. A *place* is one district's wind or snow, and
its warnings are its *lane*.

| Where | What it holds |
|-|-|
| `rules/` | It has the rules and their claims, with no vars or views. |
| `state/` | `store` saves the desk, and `state` has her commands. `undoing`, `desk_clock` and `reminder` each do one job. |
| `words/` | It writes the bulletins, the times and every refusal. |
| `editor/`, `review/`, `outbox/`, `sent/` | These draw the four steps. |
| `messages/` | It has what the last two share: the cards, and the question before any sending. |
| `chart/`, `maps/`, `handing/` | These have the pictures, and handing and taking over. |
| `testing/` | It has the page tests' helpers. The rules' tests use `rules/samples.tests` and `rules/desks.tests`. |
| The top | `app` has the page and the claims about it, and `looking` holds what's open on the screen. |

Read the rules in this order: `terms`, `places`, `notices`, `revision`, `record`, `compose`, `sending`,
`changes`, `desk`, `deciding`, `repeating`, `handover` and `takeover`. `separating` and `headlines` pick
a heading. `lineage_lines` decides the lines on a card, and `wording_boxes` its boxes, by different rules.
`horizon` says how far a draft reaches. The `_proofs` files can be skipped.

The page uses Stet's look, icons, tabs, menus, dialogs, toasts, tooltips, shortcuts, undo, diff view and
the file button from uploads. It leaves out three parts:

- `data_table` doesn't fit, since the chart is a drawing with bars to drag, and is never sorted.
- `range_slider` doesn't fit, since a warning's hours have to be read and picked exactly, by name.
- `MultiSelect` isn't needed, since 15 checkboxes show every county at once, in the chart's order.
