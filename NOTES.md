# Notes
README.md explains the terms, and has the rules that follow from them.

## Open questions
None.

## Rules that always hold

### Who may do what
- A visitor sees nothing. People get in only by an admin's invitation.
- Everyone who is signed in sees the whole manual, its changes and its verdicts. A reader can do no more, and everyone else can add a part or correct one.
- Only writers and admins add, revise, renumber, retire and restore sections, and move their wordings.
- Only engineers log and withdraw changes, and give verdicts. An admin can't. An engineer-writer does both jobs.
- Only admins give roles, and see other people's email addresses.
- Nobody writes, logs or vouches under someone else's account.
- Nobody gives a verdict on a section that they wrote any revision of, whatever their role is now.
- Nobody withdraws a change to a part that one of their own sections describes or ever did, even a retired one.

### Wordings and moves
- Every pump has exactly one wording of each section. Writing or checking a wording never changes the words or verdicts of a pump outside it.
- Starting a wording never takes a warning off a pump, or adds one.
- A move changes the words of only the pumps between its two serials, and no other pump's status. It alters no wording's words, takes no revision number, and takes no clearance to other pumps.
- A retired section takes no revisions, moves or verdicts until it's restored.

### Verdicts
- A section is confirmed for a pump only when the very words shown for that pump have been cleared for the original design and every change that counts up to that pump, and no objection stands for that pump.
- Only a later verdict on the same step, on the wording that a pump then has, by an engineer who didn't write the section, ends an objection for that pump or takes it off the pump's report. It outlasts revisions, new wordings, moves, retiring, its part leaving the list and its change being withdrawn.
- Until an engineer answers an objection on the wording that it was given on, that wording is wrong for each of its pumps that has the step, however it's moved.
- A verdict is on a wording's latest revision, and is given for just the pumps that the wording has at the time.
- A verdict is about the original design, or a change that was already logged, that the wording's last pump has, and that counts for the wording's parts or has an objection standing over it.
- A check-in is saved whole or not at all, and never leaves out a chosen verdict without first telling the engineer. It's refused if any wording of the section was revised or moved after the engineer opened it.

### What's saved
- Revisions and verdicts are never altered or removed. A change is never altered, and can only be withdrawn.
- Each retiring, restoring, renumbering and move is recorded under its maker's own account, and the record is never altered or removed.
- No part or section is given a number that counts as another's, as README.md defines that. A twin that's already saved can still be edited, and can keep its number or take a free one, but can't change just its case.
- A part keeps its number, apart from its case, once a revision or a change names it.
- A section's latest revision exists, and so does every part that a revision or a change names. Revisions and changes count up from 1, with no gaps.

## Other rules

### Pumps, parts and changes
- A serial number is a whole number from 1 up, in the order that pumps are built. There's one run of them, and one manual.
- Parts may share a name, so a part is always shown with its number. Its name may be corrected at any time, with no record. A typo in the number of a part that's in use takes a new part, with its sections revised and its changes logged again.
- A change that was logged by mistake is withdrawn, with a reason, and then doesn't count. It does still count for any section that its withdrawer writes later, so another engineer has to clear it there, even if it was an honest typo.

### Revising a section
- A section's number, retirement and writers belong to the whole section, and its revisions are numbered in one sequence.
- Any writer may revise any section, and so becomes one of its writers.
- A new wording starts at any of the open wording's pumps but its first, takes over the rest of the range, and has to differ in its title, parts or text. The editor suggests the serial of each change that's objected over, if a wording could start there. A wording can't be removed.
- Revising a wording and starting one are both revisions, and end the clearances of just the pumps that get the new words. That holds even for a typo, since nobody has read the new words.
- A writer's note goes with a revision. It's refused if the title, parts and text are unchanged.
- The editor's save is refused if the wording's range has changed since it was opened, and so is a move if either wording's has. A range that was moved and then put back has still changed. What was typed is kept, and the writer can carry it over to the new range.
- Renumbering is no revision, so verdicts stay, and an open check-in is accepted. Any change to the number is recorded, even of its case or of a stray space that an earlier release saved.
- Retiring takes a reason, of up to 300 characters. It's refused if the section is already retired, and restoring one that isn't does nothing.
- A retired section is off the board, the counts and To do, but keeps its number. If it's on a pump's report, that's under a heading of its own, with its objections.

### Moving a wording
- A writer can move the first serial of any wording but the first, earlier or later, with a reason of up to 300 characters.
- A moved pump keeps its own objections beside all those that it's handed. Of several over one step, it shows the latest to the words that it now has, or failing that the latest.
- After a move, a wording's pumps can stand differently against one step. Its row, its pin and a change's screen then have the worst status, and the row lists each range with its own verdict. One verdict answers them all. A report and a manual have just that pump's.
- The objections that an earlier release recorded for a move stand for all of the pumps that it moved, and that move hands over no others.

### Objections
- An objection takes a note that says what's wrong. If engineers disagree, the latest verdict stands, and whoever clears an objection has to say why, on any revision.
- A new wording inherits every objection that stands for any of its pumps, as revised since. Each wording's is then answered separately.
- Wherever an objection is shown as a reason, it says if its wording has been revised since, or the change withdrawn.

### Checking in
- A check-in is on one wording. It has a row for the original design, and for each change up to its last pump that counts for its parts or has an objection standing for one of its pumps. So a change that no longer counts leaves once that's cleared. For a later wording, the steps that its first pump already has are grouped, as under "Built in by serial 5000".
- A row with no verdict recalls the last that the wording's first pump had on that step, if that was on an earlier revision.
- A save is stopped once, and the other choices stay, if another engineer has checked in on any wording of the section meanwhile, or if a row with a chosen verdict has left. One stop covers both, and it comes even if the engineer was on another screen at the time. A row leaves if its change is withdrawn, or the objection that alone kept it is answered. The form then names the change, says why it left, and keeps its note in view.
- Choices and notes stay while the engineer visits other screens in that tab, until they save, cancel or reload. A revision or a move ends the choices, and keeps the notes.

### The board
- Until a pump is entered, the board shows how the manual stands for the newest pumps, which have every change. A section's screen is headed with their title too.
- The board and a report give the title and parts of that pump's wording. The board's search and the list of parts go by every wording.
- A band marks where each later wording begins. It may improve there, or where one began before it was moved. Its description joins neighboring runs of the same status.
- A change has one pin on a band, which shows how the wording at that serial stands against it. Pins stand above their band, apart from objections', which are below it. Objections that are too close to tell apart run together, until the board is zoomed. A wording's mark passes behind the pins, and behind any red.

### A pump's report and manual
- A report links to that pump's own manual, which is dated and fit to print. The report's retired warnings come first, with no text. Then comes every section that isn't retired, in order, with its status and objections above the pump's text.
- A report has a section's objections before its other reasons. It's for printing, so it gives a verdict's date and time. The other screens say how long ago it was.
- Both give a section's recorded earlier numbers, oldest first, leaving out its present one. Numbers that count as the same are given once.

### A section's screen
- It shows each wording with its range and checks.
- Its history has the newest first, all with who and when. A revision has the first serial that it was written for, and is compared with the revision that it was written from. A move has both serials and its reason, a retirement its reason, and a renumbering both numbers. Each restoring is there too. Whatever was done before a release recorded such things is missing.

### To do and the log of changes
- To do and a change's screen list wordings, with their ranges, but counts are of sections. To do shows three rows for a wording, objections first, and says how many more there are.
- An objection to an earlier revision, or over a withdrawn change, is on the To do of each engineer who may check in. Writers are asked to rewrite only for an objection to a wording's latest revision. Otherwise their section is waiting for an engineer.
- The log counts a section as cleared for a change once all of its wordings that the change involves are. A change that's in no wording's checks is "Not in the manual", even if a wording for earlier pumps lists its part.
- A withdrawn change's screen still lists each wording with an objection over it.
