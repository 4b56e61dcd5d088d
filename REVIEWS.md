# Reviews

## 8 January 2027, at 6df5270

I found two bugs, both on the Runs screen. Nothing that I tried broke a proved rule.

### What I tried
- **On the built server:** a stranger, a viewer and a developer on the supervisors' routes; six put-backs at once, and eight bookings for one slot; a kill and a restart; a data file cut short, which it refuses to open; inviting an address that has an account; extreme dates and minutes; markup, emoji and line breaks in text; and a mail relay that defers one address and refuses another.
- **On the page, in scenes and pictures:** two people editing the same run or shift; a run edited, called off or put back under an open dialog; putting back with a lost, late or repeated call; the first and last minute of a gap, of starting and of undoing; calling off and putting back 14 days of a year's shift on 10 lines; and a phone's width.

Unless they say otherwise, the cases below start at 11:00 on Monday 1 March 2027. Cartons and Bagging rely on Labels, and only Cartons relies on Grading. *Days* is a shift of Navels on both lines, 06:00 to 17:00, Monday to Friday, from 1 to 12 March. Pieter and Anna are supervisors. Upgrade touches Grading, and takes 40 minutes to install and 20 to undo.

### Bugs

**1. Editing a shift silently undoes a colleague's edit, and their packing time is offered as a gap.**
- *Input.* Pieter opens the editor for Days, and changes only the fruit, to Valencias. Anna edits Days to end at 21:00, and saves. A minute later Pieter presses Preview, and then Save shift.
- *Right answer.* Anna's 21:00 stays, or Pieter is told that the shift has changed since he opened it. He never touched the end, and nobody chose to shorten the runs. The editor for a single run does stop and say so, and the same shift edit is stopped if Anna saves just after his preview. NOTES.md lets a form override "earlier edits", but hers came after his form was filled in from the shift.
- *What it did.* The preview said "0 to add, 18 to alter, 0 to remove", just as it does without Anna's edit, and neither of them was warned. All 18 runs went back to ending at 17:00. A change to Labels was then offered Tuesday from 17:00, and was booked for 18:00. If Anna instead extends Days to 26 March, a save from Pieter's open form removes her 20 runs, and the only sign is the count "20 to remove".

**2. Putting back a run opens its editor by itself, over whatever the supervisor is doing.**
- *Input.* Pieter opens the editor for Cartons' run on 4 March. Anna calls off Cartons for that date, and his dialog closes. He stays on the Runs screen. An hour later he presses Add run and begins to fill it in, and Anna puts back Cartons for 4 March.
- *Right answer.* The run returns to the list, and Pieter carries on. He didn't ask to edit it again.
- *What it did.* "Edit a packing run" opened on top of "Add a packing run", hiding it and taking the focus. The two look almost alike. Going on to type 18:00 and 22:00 and pressing Save run added nothing, and moved the run that had been put back from 06:00–17:00 to 18:00–22:00.

### For the owner to decide
Each of these is as README.md or NOTES.md says, but could hurt someone. The most serious come first.

1. **Should called-off runs keep a line busy?** At 18:00, with Cartons called off from 2 to 12 March, a developer took it off Grading and booked Upgrade for 3 March at 09:00. Putting back Cartons named no change, and flagged and mailed nothing. Upgrade was then started while Cartons was packing. A developer also removed a line whose only run was called off, so that it can't be put back.
2. **Should supervisors hear of a late change that was flagged already?** Upgrade was started at 18:00, and Anna then entered a run on Cartons from 18:55. Only its developer was mailed. It was still being installed at 21:00, and no supervisor had been mailed, though one on the next shift may know nothing of it. Likewise, a change that's reported late once isn't reported again as it reaches the next day's runs.
3. **Should a run that's put back follow its shift?** This is open in NOTES.md. With 3 March called off, Days was edited to end at 21:00 from that date. Putting back gave runs that end at 17:00, marked "Shift", and Wednesday from 17:00 was offered as a gap.
4. **Should two called-off runs that overlap block putting back?** This is open too. With 2 and 3 March called off, a short run was entered on Bagging on 3 March and then called off as well. Putting back both lines for both dates was refused, and Bagging's runs for 3 March can't come back.
5. **Should stopping a shift from today be reversible?** Today is the form's default. It removed every run to come, and ended the shift at once. An edit was then refused with "That shift has ended", so the shift has to be typed in again.
6. **Should someone be told when an alert can't be delivered?** When the relay refused a developer's address, the flag's email was given up at once, with only a line in the server's log. Nobody else was mailed.
7. **Should a developer be told when a late change reaches their booking?** Upgrade ran past 19:00 into another developer's booking. That stayed "Booked" and sent no email, though it couldn't be started.
8. **Is the history enough of a check on a developer's minutes?** With Upgrade flagged, its developer gave up the booking, cut undoing from 20 minutes to 1, and booked the same start again. The flag went, and the history gave both figures.

## 8 January 2027, a second review, at 28e140d

The code is the same as in the review above, so its two bugs still stand. I looked at the other screens, the accounts and running the server, and found six more, of which the last two are small. Nothing that I tried broke a proved rule.

### What I tried
- **On the built app, in Chromium:** the header's links by mouse and keyboard, and at a phone's width; describing, editing, booking and starting a change; typing a date and times key by key; losing the server during a countdown; and paging and searching 14,600 runs, which stayed quick.
- **In scenes:** a colleague who books a change, begins undoing it or edits a system under an open dialog; being demoted or disabled with a screen open; a reload or a slow save in mid-form; editing runs around midnight; odd dates and addresses; and random steps. Those found bug 2. In a scratch copy that avoids bugs 2 and 3, another 3,000 found nothing.
- **On the built server:** two managers who demote or disable each other at once; the link of a withdrawn or disabled invitation; other sessions after a new password; restarting with a disabled, a taken and a new ADMIN_EMAIL; a second server on the same data; missing data with DATA_THERE; odd SITE_URLs; and upgrading data from 43dfa28 with a change under way, which was then reported late.
- **Not tried:** `out/backup`, since `stet deploy` needs a tool that this copy of Stet lacks.

The cases have the same lines, systems, Days and Upgrade as above. Thandi and Riaan are developers.

### Bugs

**1. A system that's typed but not picked is silently left out, so the change can be started while its line is packing.**
- *Input.* Bagging is packing now, and Cartons isn't. In Plan a change, Thandi picks Grading under "Systems it touches", types "Labels" in full after it, and presses Tab. The field still shows both names. She fills in the minutes and presses Find gaps.
- *Right answer.* The change touches both, or the form stops and says that Labels hasn't been picked. She named it in the form that she sent, and SPEC.md says that no gap may touch a run on a line that relies on it.
- *What it did.* It saved the change with Grading alone, and gave no message. The only sign was the list of systems beside the gaps. It offered a gap during Bagging's run, said "The lines are still, and it can be started now", and let her start it with no flag. Edit a change drops a typed system in the same way. Pressing Enter or clicking the suggestion does pick it.

**2. The header's Calendar link doesn't work.**
- *Input.* Sign in, go to Runs, Changes, Systems or History, and press Calendar.
- *Right answer.* The calendar opens. It's the app's main screen.
- *What it did.* The screen stayed as it was, with no message, at a phone's width too. Tab skips the link. In a scene, the press panics with "this link has data that doesn't fit in its address". The Quiet Hours logo does lead to the calendar.

**3. Removing a change's only system panics.**
- *Input.* In Plan a change or Edit a change, with just Grading chosen, press its × in order to choose Labels instead. Backspace does the same.
- *Right answer.* Grading goes. If the form is then sent with no system, it says "Choose from 1 to 100 systems", as a blank one does.
- *What it did.* It said "Something went wrong", and Grading stayed. In a scene, that's the panic "where clause is false". Going on to pick the other system and save gave a change to both. The wrong one can only be removed once another has been picked.

**4. Filtering the changes by Flagged hides one that's running late into packing.**
- *Input.* Cartons packs from 13:00 to 17:00. Upgrade was started at 12:00, and is still being installed at 13:05. That run has also flagged another change, which is booked for 14:00. Pieter opens Changes, and filters Status by Flagged.
- *Right answer.* Both are listed. NOTES.md says that a change that's under way is flagged too, the header says "2 flagged", and Upgrade's status reads "Installing, flagged".
- *What it did.* It listed only the booking, as "1–1 of 1", and hid the change that has the line's system now. Searching for "flagged" also misses one that's under way.

**5. A flagged change can't be reworded if one of its systems was removed and picked again in the form.**
- *Input.* A flagged booking touches Labels and Grading. Thandi edits it, removes Labels, picks it again, changes the title and saves.
- *Right answer.* It's saved. Its systems and minutes are the same, and NOTES.md lets its title be edited.
- *What it did.* It refused with "This change is flagged, so its systems and minutes can't be edited".

**6. Some invisible characters make a name different.**
- *Input.* Call `lines/add` with "Cartons" followed by U+0001, U+007F or the blank U+2800.
- *Right answer.* It's refused, since NOTES.md says that invisible characters don't make a name different. A soft hyphen and a no-break space are refused.
- *What it did.* It added each as another line beside Cartons.

### For the owner to decide
README.md and NOTES.md allow each of these, but it could hurt someone. The most serious come first.

1. **Should a preview say that an edit skips today?** At 17:15 on Monday, Pieter moved Days to 18:00–04:00, from today, which is the default. Monday's runs were over, so that day was settled, and the preview didn't mention it. The card then read "18:00–04:00, Mon–Fri, Mon 1 Mar to Fri 12 Mar", but there was no run that night, and Upgrade was booked for 20:00.
2. **Should the countdown go on without the server?** Thandi's network dropped at 12:05, while she was installing. At 12:50 the last moment to begin undoing still read "12:40, In 35 min". A notice said that the page couldn't be brought up to date, but once she had dismissed it, it didn't come back.
3. **Should whoever booked a change hear that it's flagged?** Thandi described Upgrade, and Riaan booked it for 03:00. When a run landed on it, only Thandi was mailed.
4. **Should one far-off run hide "Not every line is planned this far"?** With nothing on Cartons after today, the next two weeks had that warning. Entering one order for 31 March took it away, though those weeks were no more planned than before.
5. **Should the history keep a change's old title and steps for undoing?** Riaan emptied the steps of Thandi's change and renamed it. The history said only "edited", with the new title, and the steps can't be got back.
6. **Should a run that's over flag a missed booking?** Three days after Upgrade was missed, Bagging was added to Grading. Upgrade was flagged, and Thandi was mailed that "Bagging is packing on Mon 1 Mar".
