# Notes

## Rules that always hold

### Who may do what
Nobody gets in without a manager's invitation. Everyone who is signed in sees the whole calendar and its history, and only a manager sees email addresses. Any supervisor can alter any run, and any developer can work on any change.

| | Viewer | Developer | Supervisor | Manager |
|-|-|-|-|-|
| List systems and lines | | yes | | yes |
| Take a busy line off a system, rename it, or rename or remove a system that it relies on | | | | yes |
| Enter, edit and remove runs | | | yes | yes |
| Enter, edit and stop shifts, and call off and put back packing | | | yes | yes |
| Describe, book and carry out changes | | yes | | |
| Invite people and give out roles | | | | yes |
| Load the sample, with its changes, into an empty packhouse | | | | yes |

A line is *busy* while it has a run that hasn't ended, however far off.

### Packing comes first
A run is *in a change's way* if it overlaps the change's time, on a line that relies on one of its systems.
- A developer can never add, alter or remove a run. A line can't be removed while it has runs, relies on a system, or is named by a shift that hasn't ended.
- Entering, editing or removing one run never alters another run.
- A run, a shift, a call-off or putting one back is never refused because of a change, even one that's under way.
- A gap that's offered is long enough to install the change and undo it, has no run that would be in its way, and can be booked. No time that's free for long enough is left out.
- A change is never booked in the past, or with a run in its way.
- A change that's booked or under way is flagged for just as long as a run is in its way.
- No edit to a change, a line or a system clears a flag. A line can't be taken off a system while one of its runs overlaps a change to that system, and a system can't be removed while an open change touches it.
- A change can't be marked started while it's flagged, or unless there's time, from that minute, to install it and undo it with no run in its way.
- A countdown to a time is always right to within a minute, with or without the server, and whatever the device's clock says. The one exception is a clock that jumps ahead while the page is offline. That counts as sleep if the page was hidden, and otherwise the screen says how much less time there may be.

### Shifts and call-offs
A *step* enters a shift, edits or stops one from a date, calls off packing or puts it back. A run's date is the one on which it begins.
- A shift's day on a line is *settled* once its run has begun, been called off, or been edited or removed alone. It stays settled, even if its line or weekday is dropped and added again, or its run is put back. Nothing else settles a day, so stopping the shift doesn't, and nor does saving a run as it was, or calling off a day that had no run. A run that's moved alone to another line or date settles only the day that it came from.
- Editing or stopping a shift touches only its own runs from the chosen date, and never alters a settled day or gives it another run.
- An edit to a shift never overrides one that was saved after its form was filled in. If the shift has been edited or stopped since then, nothing is saved. Calling off, putting back, and editing or removing a run alone don't count.
- Calling off removes the runs of the chosen lines and dates that haven't begun, whether they're a shift's, were edited alone or are single ones. It removes no other.
- Putting back alters and removes no run. It adds the runs of the chosen lines and dates that were called off, whichever call-offs they went in, and leaves out those that would be over. Each comes back whole, with its line, what's packed, its times and its shift, even if it would have begun, or that shift has since been edited or stopped. It comes back once, unless it's called off again. A run that was removed in any other way doesn't come back.
- A step saves nothing if the runs that it would alter, remove or put back aren't as previewed, or if a run would overlap another on its line, even one that's to be put back too.
- Each step is saved whole or not at all.

### The record can be trusted
- A change is saved with exactly the systems that its form showed, or isn't saved. So neither form is sent while its systems field has text that hasn't been picked, other than spaces.
- Two changes to one system are never booked for the same time, or under way together.
- A booking is for the systems and minutes that the change has. While it's booked, they can only be edited if it isn't flagged, it still fits at that time, and that time hasn't passed. So a flagged change has to be moved or have its booking given up first, though its title and how to undo it can be edited.
- Once a change has started, its description and its starting minute are fixed. One that has ended stays as it ended.
- The history is never edited.

## Other rules

### Times and names
- Every time is South African Standard Time, wherever the reader is.
- Times are whole minutes, and the seconds are dropped. A change may end at the minute that a run begins, and begin at the minute that one ends.
- No two lines, and no two systems, share a name. Case, extra spaces and invisible characters don't make a name different.
- A line that's sent twice for a system is kept once.
- A developer who's refused over a busy line is told which line, and that a manager can do it. If a manager would be refused too, they're given that reason instead.

### Runs
- A run lasts up to 24 hours, and ends on the next day if its end isn't after its start. It can be entered for up to 14 days in a row, and if one day is refused, all are.
- A run is refused if it's already over, begins over 366 days away, or overlaps another on its own line. One that has begun can be given any end today. For as long as it's listed on Runs, which is through the date that it ends on, it also takes any earlier end that's after its start.
- A run or a step that's refused over an overlap names the earliest run in its way, and that run's line. If runs to put back overlap each other, it names the earliest two instead.

### Steps
- A shift has 1 to 10 lines, at least one weekday, and dates from today to 365 days ahead. It makes a run for each line on each of its days, but for those that would already be over. A new shift that makes none is refused.
- A shift is edited or stopped from today or a later date. From then on its runs follow the form, whatever earlier edits said, though none comes before its first date. An edit's last date can't be before the date that it applies from, and a shift can't be stopped from after its last date.
- A shift ends at midnight after its last date, or with that date's night run if that's later. Until then it's listed with all of its dates, past ones too, and names the lines of all of them. After that it can't be edited or stopped.
- Calling off and putting back are each for chosen lines and 1 to 14 dates in a row, and are refused if they'd reach no run.
- A preview counts the runs to be added, altered and removed, and names the changes that the added and altered ones land on. It lists each run that's called off or put back. Of the runs on its dates that an edit, a stop or a call-off leaves, it lists those that are packing now, were edited alone or were put back, unless they're over.
- If someone else edits or stops a shift, an editor that's open shows the shift as it is now, and can start again from that unless it has ended. What was typed isn't carried over. A stop that has been previewed is previewed afresh.
- A step's flags and emails go by the runs before and after the whole of it. It has one entry in the history, besides any for flags, with its lines, dates and number of runs, and an edit's old and new details.

### Changes
- Installing and undoing each take from 1 to 1,440 minutes.
- A change that an earlier release saved with a system twice can be reworded, booked and carried out.
- Whenever a change's systems or minutes are edited, the history gives the old and the new.
- Gaps are offered for 14 days from the next five-minute mark. One has a warning if a line that relies on the change has no later run entered.
- A change can be started from 15 minutes before its booking until the booking ends. After that it's missed, and needs another gap.
- A change that's running late keeps its systems until it's marked installed or undone. It's flagged as soon as undoing it would reach a run. A booking that it reaches isn't flagged, and can't be started until its systems are free.
- A change that's being undone holds its systems for all of its minutes for undoing, from when that began. One that's under way always holds the current minute, even if the server's clock is set back.

### Screens
- The calendar gives a quiet stretch's whole length on each day that it crosses, even if it runs on outside the week. One that has begun counts from now, and one that no run follows is "Open-ended". A block's full times show on hover, on keyboard focus and on a tap.
- While a change is being installed, its screen shows the next run from a day before undoing would have to begin.
- Within two minutes of losing touch with the server, and until it's back, the countdowns have a warning that the runs may have changed. It can't be dismissed.
- The list of ended changes has the latest 200. The calendar and the history go back to the start.

### Emails
- A change is looked after by whoever described it, and then by whoever starts it. They get an email when someone's edit flags it, and while it's under way, whenever more packing lands on it. The email has every run in its way, soonest first.
- Each time that the clock alone flags a change that's under way, its developer and every supervisor are mailed within a minute, and the history gets one entry, by "The clock". The email says that it's running late, who is working on it, and the runs in its way. A restart doesn't repeat it, and if the server was down at that minute, it's done on starting. A change that's flagged already isn't reported as late, and nor is one that's flagged by setting the clock back.
- If a change's developer is disabled or is no longer a developer, its emails go to every developer in their place, or to every manager if there's none. That goes for the sample's developers too, who have no accounts. Nobody who is disabled or hasn't accepted their invitation is counted or mailed.
- Each person gets an email of their own. One that's held up isn't sent if the flag has gone by then. If its reader has left, has another role or is no longer needed, it goes to whoever should get it by then, who may get it twice if several people's mail is passed on.
