# Reviews

Bugs 1, 3 and 4 have since been fixed, and questions 1, 7 and 9 settled. README.md lists the rest as limits.

## 9 January 2027, at 53f293f

I read the code and its claims, and used the built page in Chromium.

- **Random use:** 27 bulletins, 39 repeats and 6 takeovers, across both clock changes and New Year. Each
  download agreed with a separate model on who's told, what's in force, its times and URGENT. No past
  hour changed, and no repeat altered the draft or a decision.
- **Size:** a desk of 1,650 bulletins (4.9 MB), the browser's real storage limit, and a draft of 628
  warnings. No step took over 2 seconds, though typing a wording on that desk takes 0.3 s a key.
- **Also:** odd and very long wording through a reload and a handover, two tabs, double clicks, shortcuts
  behind dialogs, a clock that jumps, edited files and narrow screens.

The brief's four promises held throughout. There are two bugs. Each case starts on Mon 1 Mar 2027 at 10:00.

### Bug 1: where warnings overlap, "Keep the earlier wording" rewords the wrong one

**Input.** On an empty desk, send yellow wind for Oslo at 10:00–16:00 and orange at 12:00–14:00, with both
wordings left blank. In the draft, raise the orange to red and the yellow to orange. Open the change in
Review, press the first "Keep the earlier wording", accept, and send.

**Right answer.** The review shows each warning's new wording against its own earlier one, and lets her
keep that. So the red can keep "Very strong gusts…", and the 10:00–16:00 warning "Strong gusts…". SPEC.md
lets her keep the earlier wording, and README.md says that she can "take the new level and hours with the
earlier wording".

**What it did.** It shows two boxes, both headed only "Wording for Oslo". Both are for the red, and the
first sets it against the yellow's words. The 10:00–16:00 warning's change of wording isn't shown, and
can't be kept. After the press both boxes are gone, and the red goes out with the mildest words:

    In force: Orange wind, Mon 1 Mar 10:00–16:00. Very strong gusts are expected. Avoid exposed places. Ferries may be cancelled.
    In force: Red wind, Mon 1 Mar 12:00–14:00. Strong gusts are expected. Secure loose objects.

**A second input.** On the example, accept all and send. Then swap the wordings of the yellow and the orange
snow in Telemark and Buskerud. The review shows a change of wording for Innlandet alone. For Telemark and
Buskerud it says only "No hour changes its level", and "Accept minor changes" takes them. Their message is
headed "Snow warning restated", though both warnings are reworded.

### Bug 2: after a repeat, "Too late to keep" lists work that did go out

**Input.** Browsers A and B both start from the example. A accepts all eight, sends, lets 3 hours pass,
repeats no. 15 (Troms's snow), lets 3 more pass, and hands over. B chooses that file in "Take over…".

**Right answer.** There's no "Too late to keep", since the public was told just what B drafted for those
hours. That's what the page does if A leaves out the repeat, and a repeat changes no warning.

**What it did.** It lists "Snow in Troms" as too late to keep. "You drafted" has yellow at 10:00–16:00, and
"The public was told" has yellow at 10:00–13:00 and 13:00–16:00, all with the same wording. An update that
lists that warning as still in force does the same. Nothing is lost, and it needs a file whose hour is
ahead of B's.

### For the owner to decide

README.md names or implies these gaps, and I saw each of them.

1. **Should one repeat end the reminder of a handover?** A hands over, and B takes over and raises Vestland
   to red. A repeats no. 5, and is warned only about numbers. Repeating that repeat brings no warning at
   all, and would tell Vestland that orange is still in force.
2. **Should a large jump of the clock be asked about?** With the device's clock three days fast for 11
   seconds, every issued warning became past and the draft emptied. Mending the clock brings neither back,
   so warnings that still stand can't be updated, cancelled or repeated.
3. **Should starting over say that warnings are still in force?** It's the only way out of a full desk. It
   erases them with no message, and its question names only the draft and the bulletins.
4. **Should taking over check what each message says stood before?** In a file with Bulletin 2, I changed
   just no. 9's earlier level from orange to red. It was taken, and Vestland's rise to red then read "Wind
   warning reworded". A draft with an extra digit in its last hour was taken too, and went out as ending on
   "Fri 1 Sep", which is 500 years on.
5. **Should "Hand over" say when it leaves out her edits?** A tab couldn't save a new wording, and then
   another tab sent a repeat. The first tab's file lacked the wording, which was still on its screen.
6. **Should a yes lapse if the question's cautions have changed?** While a repeat's question was open,
   another tab let 3 hours pass and handed over. The yes sent it at 13:00, with no word of either.
7. **Should refusals replace each other?** Each refused repeat leaves a notice. In a window of 1024 by 768,
   seven of them cover part of the next question and of its Send button.

## 9 January 2027, a second look, at 36e76cc

I read the code and used the built page in Chromium, looking where the review above didn't.

- **Drawing:** about 6,100 random steps in two tabs, with some 900 drags. After each, the form and the chart's
  issued levels agreed with the saved desk, and so did the drafted levels in Draft. Nothing crashed. The maps
  were right for all 48 hours of the example.
- **Reviewing:** several changes in one district, a yellow that leads into a red, mergers, decisions as hours
  pass, and 11 kinds of rewording.
- **Also:** touch, keys in menus and fields, composed letters, blocked storage, a saved desk cut short, 11
  wrong or re-encoded files, and dragging on a 3.8 MB desk, which kept up.

I saw no wrong level or hour in a message. There are three more bugs, and bugs 1 and 2 are still open. Each
case starts on Mon 1 Mar 2027 at 10:00, on an empty desk, with wind for Oslo and blank wordings, unless it
says otherwise.

### Bug 3: two separate changes in a district can give its message a heading that's true of neither

**Input.** Send yellow for Mon 10:00–14:00, and orange for Tue 12:00–18:00 with "Gusts of 33 m/s." Redraw the
yellow as orange for Mon 14:00–18:00, and change the full stop in Tuesday's wording to "!". The review has
two changes, "Raised" and "Reworded". Accept both and send.

**Right answer.** "URGENT: Wind warning raised", as the review says. That's what goes out if Tuesday's
wording is left alone, and a minor change to another day's warning shouldn't play down a rise.

**What it did.** It sent "URGENT: Wind warning moved". The lines below the heading are right.

**Two more inputs.**

- On the example, add yellow wind for Nordland on Tue 18:00–22:00, which is 12 hours after its other warning
  ends. The review says "New" and "Reworded". Once all is accepted, no. 14 is headed "URGENT: Wind warning
  extended", though nothing is extended. The heading should tell of a new warning.
- Send red for Mon 12:00–16:00 and yellow for Tue 12:00–18:00. Remove the red, and make the yellow an hour
  longer. The review says "Cancelled" and "Extended", but the message is headed "URGENT: Wind warning moved".
  Nothing has moved, and README.md keeps that word for a warning that comes back within six hours.

### Bug 4: the wording goes wrong as in bug 1, even where no warnings overlap

README.md gives this gap only for overlapping warnings, so a fix for those alone may miss these.

**Input.** Send yellow for 14:00–18:00 with "Gusts of 20 m/s.", and red for 18:00–22:00 with "Gusts of 40 m/s.
Stay indoors." Have the red take over an hour sooner, at 17:00, and change its 40 to 42. In Review, press the
first "Keep the earlier wording", accept, and send.

**Right answer.** The red gets its own earlier wording back. If the yellow's is offered too, the boxes say
which is which.

**What it did.** There are two boxes, both headed only "Wording for Oslo", and the first has the yellow's
words. After the press both are gone, and this goes out:

    In force: Red wind, Mon 1 Mar 17:00–22:00. Gusts of 20 m/s.

**A second input.** Send yellow for 10:00–14:00 with "Gusts of 20 m/s.", and yellow for 14:00–18:00 with "Gusts
of 27 m/s. Bridges will close." Open the first, and merge it with the second. The afternoon's wording is
replaced by the morning's, so the review should show that and let her keep it. Its card shows no wording,
and says "Same level" and "No hour changes its level". "Accept minor changes" takes it, and the message is
headed "Wind warning restated", with the bridges gone.

### Bug 5: the end of an hour can join two decided changes, and drop both decisions

**Input.** Send yellow for 10:00–16:00. Shorten it to end at 11:00, and add orange for 18:00–22:00. Accept the
orange, and keep the yellow as issued. Wait until 11:00.

**Right answer.** Both decisions stand, since she has redrawn nothing. README.md says that decisions outlast
the hour, and its one exception is a change that falls into parts.

**What it did.** The two became one undecided change, "Raised". She can now only accept the orange by lifting
the yellow too, unless she redraws. Nothing is sent wrongly, since she's asked again.

### For the owner to decide

8. **Should a rise under a higher warning still be pointed out when something else eases?** I sent red for
   10:00–18:00 over yellow for 12:00–16:00, then raised the yellow to orange and ended the red at 17:00. The
   review and the message both said "Shortened", with no note that a level changes under a higher warning.
   README.md says that such a rise is headed "Revised".
9. **Should the example take the place of a saved desk that can't be read?** I cut one character off a saved
   desk. The page showed the example with a notice, and saved it when the hour ended. After a reload there
   was no notice, so the invented warnings passed for the issued ones. The old text is still in the
   browser's storage, but the page neither says so nor offers it.
