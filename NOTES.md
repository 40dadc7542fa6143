# Notes

## Open questions
None.

## Rules that always hold
Who may do what:
- A visitor sees nothing. People get in only by an admin's invitation.
- Everyone who is signed in sees the whole manual, its changes and its verdicts. A reader can do no more.
- Only writers and admins add, revise, renumber, retire and restore sections, and move their wordings.
- Only engineers log and withdraw changes, and give verdicts. An admin can't.
- An engineer-writer does both jobs. Everyone but a reader can add a part or correct one.
- Only admins give roles, and see other people's email addresses.

What the board promises:
- Every pump has exactly one wording of each section. Writing or checking a wording never changes the words or verdicts of a pump outside it.
- Starting a wording never takes a warning off a pump, or adds one.
- A move changes the words of only the pumps between its two serials, and no other pump's status. It alters no wording's words, and takes no revision number.
- Until an engineer answers an objection on the wording that it was given on, that wording is wrong for each of its pumps that has the step, however it's moved.
- Once a section is wrong for a pump, only a later verdict, by an engineer who didn't write it, changes that or takes it off that pump's report.
- A section is confirmed for a pump only when the very words shown for that pump have been cleared for the original design and every change that counts up to that pump, and no objection stands for that pump.
- Nobody gives a verdict on a section that they wrote any revision of, whatever their role is now.
- Nobody withdraws a change to a part that one of their own sections describes or ever did, even a retired one.
- A verdict is refused if any wording of the section was revised or moved after the engineer opened it.
- A check-in never saves some chosen verdicts and drops another without first telling the engineer.
- A verdict is on a wording's latest revision, and is given for just the pumps that the wording has at the time. A move takes no clearance to other pumps.
- A verdict is about the original design, or a change that was already logged, that the wording's last pump has, and that counts for the wording's parts or has an objection standing over it.
- A retired section takes no revisions, moves or verdicts until it's restored.
- Nobody writes, logs or vouches under someone else's account.
- Each retiring, restoring, renumbering and move is recorded under its maker's own account, and the record is never altered or removed.
- Revisions and verdicts are never altered or removed. A change is never altered, and can only be withdrawn.
- No part or section is given a number that counts as another's.
- A part keeps its number, apart from its case, once a revision or a change names it.
- A section's latest revision exists, and so does every part that a revision or a change names. Revisions and changes count up from 1, with no gaps.

## Other rules
The owner has decided these:
- A section isn't confirmed for any pump until an engineer has cleared it against the original design. Otherwise a writer could confirm their own section by taking a part off its list.
- A clearance ends with its revision, even if that only mends a typo, since nobody has read the new words.
- A section has one or more wordings, each with its own title, parts and text. The first begins at serial 1, and each runs until the next begins. The number, retirement and writers belong to the whole section, and its revisions are numbered in one sequence.
- A writer opens a wording, and revises it or starts a new one from a serial within it, other than its first. The new one takes over the rest of the range, and has to differ in its title, parts or text. Either save is a revision, and ends the clearances of just the pumps that get the new words.
- A save is refused, and what was typed is kept, if the wording's range has changed since it was opened.
- A writer can move the first serial of any wording but the first, earlier or later. The pumps in between pass to the wording on the other side. Both wordings have to keep a pump, and the serial has to be a new one. A wording can't be removed.
- Pumps that a move gives to a wording get every objection that stands for any of that wording's pumps, whichever pumps it was given for, and keep their own too. The wording's next verdict on that step answers them all. Of several over one step, a pump shows the latest to the words that it now has, or failing that the latest.
- Moving a wording doesn't make anyone one of the section's writers.
- A move takes a reason, of up to 300 characters. It's refused, and what was typed is kept, if either wording's range has changed since the form was opened.
- The history shows a move with both serials, its reason, who and when. Revisions there keep the first serial that they were written for.
- A check-in is on one wording. Its checks are the original design, and each change up to its last pump that counts for its parts or has an objection standing. For a later wording, those that its first pump already has are grouped under "Built in by serial 5000".
- A new wording inherits every objection that stands for any of its pumps, as revised since. Each wording's is then answered separately. One that no longer reaches any of a wording's pumps leaves its checks.
- A band marks where each later wording begins. It may improve there, or where one began before it was moved. Its description joins neighboring runs of the same status.
- The board and a report give the title and parts of that pump's wording. The board's search and the list of parts go by every wording.
- A section's screen shows each wording with its range and checks. Its history gives each revision's first serial, and compares it with the revision that it was written from.
- To do and a change's screen list wordings, with their ranges, but counts are of sections. To do shows three rows for a wording, and says how many more there are. There and on a report, objections come first.
- A report links to that pump's own manual, which is dated and fit to print. The report's retired warnings come first, with no text. Then comes every section that isn't retired, in order, with its status and objections above the pump's text.
- A report and a pump's manual give a section's recorded earlier numbers, once each, oldest first, leaving out its present one.
- If engineers disagree, the latest verdict stands, and whoever clears an objection has to say why, on any revision.
- A withdrawal doesn't count for a section that its engineer writes later. Another engineer has to clear every wording that it counts for, even if it was an honest typo.
- Admins are trusted. One could invite a second address of their own as an engineer, under any name, and only the People screen would show it.
- A part's number can be corrected only until a section or a change names the part. A typo that's found later takes a new part, with its sections revised and its changes logged again.
- A new or changed number is refused as taken if it differs from another part's, or another section's, only in case, in invisible characters, in its kind of dash, or in the kind or length of a run of spaces. Twins that are already saved stay, and can still be edited.
- A part's name may be corrected at any time, with no record, so engineers should go by the number.
- The manual's size has no limit, beyond the one that README.md reports.
- A serial number is a whole number from 1 up, in the order that pumps are built. There's one run of them, and one manual.

And the rest:
- An objection, which is a verdict that asks for a rewrite, stands for a pump until a later verdict on that pump's wording and the same change, or original design. It outlasts revisions, its part leaving the list, and its change being withdrawn.
- The pumps that it stands for are wrong from that change's first serial, or all of them if it's to the original design. Clearing a later change doesn't mend it. If a section is neither wrong nor confirmed, it's unchecked.
- A move that an earlier release saved isn't worked out again. The objections that it recorded stand for all of the pumps that it moved, and it hands over no others.
- A pump that's moved has any clearance that its new words were given for it, unless an engineer has since objected to those words over the same step, for any pumps.
- So a wording's pumps can stand differently against one check. Its row, its pin and a change's screen then have the worst status, and the row lists each range with its own verdict. One verdict answers them all. A report and a manual have just that pump's.
- An objection takes a note that says what's wrong.
- Wherever an objection is shown as a reason, it says if its wording has been revised since, or the change withdrawn.
- An objection to an earlier revision, or over a withdrawn change, is on the To do of each engineer who may check in. Writers are asked to rewrite only for an objection to a wording's latest revision. Otherwise their section is waiting for an engineer.
- A check-in is saved whole or not at all. It's stopped once if another engineer has checked in on that section meanwhile, whichever wording that was on.
- A check-in's choices and notes stay while the engineer visits other screens in that tab, until they save, cancel or reload. A revision or a move ends the choices, and keeps the notes. Whatever would have stopped the save still does if it happened while they were away.
- If a row with a chosen verdict leaves an open check-in, the form names its change, says why it left, and keeps its note in view. That happens if the change is withdrawn, or if the objection that alone kept it there is answered. The next save is stopped once, even if a colleague has checked in too, and the other choices stay.
- A row with no verdict recalls the last that the wording's first pump had on that step, if that was on an earlier revision.
- Every standing objection has a row at check-in, and is answered on the wording's latest revision. Once it's cleared, a change that no longer counts leaves the wording's checks.
- A change that was logged by mistake is withdrawn, with a reason, and then doesn't count, except for the sections of whoever withdrew it. Its screen still lists each wording with an objection over it.
- Any writer may revise any section, and so becomes one of its writers.
- To the editor and the form for a move, a range that was moved and then put back has still changed.
- The editor suggests the serial of each change that's objected over, if a new wording could start there. If the range changes while it's open, the writer can carry what they typed over to the new range, as they can in the form for a move.
- The log counts a section as cleared for a change once all of its wordings that the change involves are. A change that's in no wording's checks is "Not in the manual", even if a wording for earlier pumps lists its part.
- A writer's note goes with a revision. It's refused if the title, parts and text are unchanged.
- Retiring takes a reason, of up to 300 characters. It's refused if the section is already retired, and restoring one that isn't does nothing.
- A section's history has the newest first. It shows each retirement with its reason, each restoring, and each renumbering with both numbers, all with who and when. Those from before it kept them stay unrecorded.
- Renumbering is no revision: verdicts stay, and an open check-in is accepted. Any change to the number is recorded, even of its case or of a stray space that an earlier release saved.
- A retired section is off the board, the counts and To do, but keeps its number. A pump's report lists it under a heading of its own if it's wrong for that pump, with its objections. To answer one, the section has to be restored.
- Earlier numbers that would count as the same number count as one.
- A change has one pin on a band, which shows how the wording at that serial stands against it.
- A wording's mark passes behind the pins, and behind any red.
- Pins stand above their band, apart from objections', which are below it. Objections that are too close to tell apart run together, until the board is zoomed.
- A pump's report is for printing, so it gives a verdict's date and time. The other screens say how long ago it was.
- Until a pump is entered, the board shows how the manual stands for the newest pumps, which have every change. A section's screen is headed with their title too.
- A saved twin can keep its number, or take one that's free. It can't change just its case, since that's a changed number that counts as another's.
- Parts may share a name, so a part is always shown with its number.
