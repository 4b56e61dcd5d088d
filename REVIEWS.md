# Reviews

## 8 January 2027, at 6df5270

I found two bugs, both on the Runs screen. Nothing that I tried broke a proved rule.

### What I tried
- **On the built server:** a stranger, a viewer and a developer on the supervisors' routes; six put-backs at once, and eight bookings for one slot; a kill and a restart; a data file cut short, which it refuses to open; inviting an address that has an account; extreme dates and minutes; markup, emoji and line breaks in text; and a mail relay that defers one address and refuses another.
- **On the page, in scenes and pictures:** two people editing the same run or shift; a run edited, called off or put back under an open dialog; putting back with a lost, late or repeated call; the first and last minute of a gap, of starting and of undoing; calling off and putting back 14 days of a year's shift on 10 lines; and a phone's width.

Unless they say otherwise, the cases below start at 11:00 on Monday 1 March 2027. Cartons and Bagging rely on Labels, and only Cartons relies on Grading. *Days* is a shift of Navels on both lines, 06:00 to 17:00, Monday to Friday, from 1 to 12 March. Pieter and Anna are supervisors. Upgrade touches Grading, and takes 40 minutes to install and 20 to undo.

### Bugs

**1. Editing a shift silently undoes a colleague's edit, and their packing time is offered as a gap.**
- *Input.* Pieter opens the editor for Days, and changes only the fruit, to Valencias. Anna edits Days to end at 21:00, and saves. A minute later Pieter presses Preview, and then Save shift.
- *Right answer.* Anna's 21:00 stays, or Pieter is told that the shift has changed since he opened it. He never touched the end, and nobody chose to shorten the runs. The editor for a single run does stop and say so, and the same shift edit is stopped if Anna saves just after his preview. NOTES.md lets a form override "earlier edits", but hers came after his form was filled in from the shift.
- *What it did.* The preview said "0 to add, 18 to alter, 0 to remove", just as it does without Anna's edit, and neither of them was warned. All 18 runs went back to ending at 17:00. A change to Labels was then offered Tuesday from 17:00, and was booked for 18:00. If Anna instead extends Days to 26 March, a save from Pieter's open form removes her 20 runs, and the only sign is the count "20 to remove".

**2. Putting back a run opens its editor by itself, over whatever the supervisor is doing.**
- *Input.* Pieter opens the editor for Cartons' run on 4 March. Anna calls off Cartons for that date, and his dialog closes. He stays on the Runs screen. An hour later he presses Add run and begins to fill it in, and Anna puts back Cartons for 4 March.
- *Right answer.* The run returns to the list, and Pieter carries on. He didn't ask to edit it again.
- *What it did.* "Edit a packing run" opened on top of "Add a packing run", hiding it and taking the focus. The two look almost alike. Going on to type 18:00 and 22:00 and pressing Save run added nothing, and moved the run that had been put back from 06:00–17:00 to 18:00–22:00.

### For the owner to decide
Each of these is as README.md or NOTES.md says, but could hurt someone. The most serious come first.

1. **Should called-off runs keep a line busy?** At 18:00, with Cartons called off from 2 to 12 March, a developer took it off Grading and booked Upgrade for 3 March at 09:00. Putting back Cartons named no change, and flagged and mailed nothing. Upgrade was then started while Cartons was packing. A developer also removed a line whose only run was called off, so that it can't be put back.
2. **Should supervisors hear of a late change that was flagged already?** Upgrade was started at 18:00, and Anna then entered a run on Cartons from 18:55. Only its developer was mailed. It was still being installed at 21:00, and no supervisor had been mailed, though one on the next shift may know nothing of it. Likewise, a change that's reported late once isn't reported again as it reaches the next day's runs.
3. **Should a run that's put back follow its shift?** This is open in NOTES.md. With 3 March called off, Days was edited to end at 21:00 from that date. Putting back gave runs that end at 17:00, marked "Shift", and Wednesday from 17:00 was offered as a gap.
4. **Should two called-off runs that overlap block putting back?** This is open too. With 2 and 3 March called off, a short run was entered on Bagging on 3 March and then called off as well. Putting back both lines for both dates was refused, and Bagging's runs for 3 March can't come back.
5. **Should stopping a shift from today be reversible?** Today is the form's default. It removed every run to come, and ended the shift at once. An edit was then refused with "That shift has ended", so the shift has to be typed in again.
6. **Should someone be told when an alert can't be delivered?** When the relay refused a developer's address, the flag's email was given up at once, with only a line in the server's log. Nobody else was mailed.
7. **Should a developer be told when a late change reaches their booking?** Upgrade ran past 19:00 into another developer's booking. That stayed "Booked" and sent no email, though it couldn't be started.
8. **Is the history enough of a check on a developer's minutes?** With Upgrade flagged, its developer gave up the booking, cut undoing from 20 minutes to 1, and booked the same start again. The flag went, and the history gave both figures.
