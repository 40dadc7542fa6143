# Notes

## Open questions
- **Should a report give a section's earlier numbers?** It gives only today's number and title. So if a writer renumbers a wrong 4.2 as 4.3, a fitter whose printed manual says 4.2 may miss the warning, or find another section under that number. The history shows the change. The alternative is to add "formerly 4.2" to the report.

## Rules that always hold
Who may do what:
- A visitor sees nothing. People get in only by an admin's invitation.
- Everyone who is signed in sees the whole manual, its changes and its verdicts. A reader can do no more.
- Only writers and admins add, revise, renumber, retire and restore sections.
- Only engineers log and withdraw changes, and give verdicts. An admin can't.
- An engineer-writer does both jobs. Everyone but a reader can add a part or correct one.
- Only admins give roles, and see other people's email addresses.

What the board promises:
- Once a section is wrong for a pump, only a later verdict, by an engineer who didn't write it, changes that or takes it off that pump's report.
- A section is confirmed for a pump only when its latest revision has been cleared for the original design and every change that counts up to that pump, and no objection stands for that pump.
- Nobody gives a verdict on a section that they wrote any revision of, whatever their role is now.
- Nobody withdraws a change to a part that one of their own sections describes or ever did, even a retired one.
- A verdict is refused if the section was revised after the engineer opened it.
- A verdict is about the original design, or a change that was already logged, and that counts for that revision's parts or has an objection standing over it.
- A retired section takes no revisions or verdicts until it's restored.
- Nobody writes, logs or vouches under someone else's account.
- Each retiring, restoring and renumbering is recorded under its maker's own account, and the record is never altered or removed.
- Revisions and verdicts are never altered or removed. A change is never altered, and can only be withdrawn.
- A part keeps its number, apart from its case, once a revision or a change names it.
- A section's latest revision exists, and so does every part that a revision or a change names. Revisions and changes count up from 1, with no gaps.

## Other rules
The owner has decided these:
- A section isn't confirmed for any pump until an engineer has cleared it against the original design. Otherwise a writer could confirm their own section by taking a part off its list.
- A clearance ends with its revision, even if that only mends a typo, since nobody has read the new words.
- One text has to be true of old and new pumps alike, for now. So clearing a later change doesn't mend an earlier objection.
- If engineers disagree, the latest verdict stands, and whoever clears an objection has to say why, on any revision.
- A withdrawal doesn't count for a section that its engineer writes later. Another engineer has to clear that section for the change, even if it was an honest typo.
- Admins are trusted. One could invite a second address of their own as an engineer, under any name, and only the People screen would show it.
- A part's number can be corrected only until a section or a change names the part. A typo that's found later takes a new part, with its sections revised and its changes logged again.
- A part's name may be corrected at any time, with no record, so engineers should go by the number.
- The manual's size has no limit, beyond the one that README.md reports.
- A serial number is a whole number from 1 up, in the order that pumps are built. There's one run of them, and one manual.

And the rest:
- An objection, which is a verdict that asks for a rewrite, stands until a later verdict on the same section and the same change, or original design. It outlasts revisions, its part leaving the list, and its change being withdrawn.
- While it stands, the section is wrong from that change's first serial, or for every pump if it's to the original design. If a section is neither wrong nor confirmed, it's unchecked.
- An objection takes a note that says what's wrong.
- Wherever an objection is shown as a reason, it says if the section has been revised since, or the change withdrawn.
- An objection to an earlier revision, or over a withdrawn change, is on the To do of each engineer who may check in. Writers are asked to rewrite only for an objection to the latest revision. Otherwise their section is waiting for an engineer.
- A check-in is saved whole or not at all. It's stopped once if another engineer has checked in on that section meanwhile.
- Every standing objection has a row at check-in, and is answered on the latest revision. Once it's cleared, a change that no longer counts leaves the section's checks.
- A change that was logged by mistake is withdrawn, with a reason, and then doesn't count, except for the sections of whoever withdrew it. Its screen still lists each section with an objection over it.
- Any writer may revise any section, and so becomes one of its writers.
- A writer's note goes with a revision. It's refused if the title, parts and text are unchanged.
- Retiring takes a reason, of up to 300 characters. It's refused if the section is already retired, and restoring one that isn't does nothing.
- A section's history has the newest first. It shows each retirement with its reason, each restoring, and each renumbering with both numbers, all with who and when. Those from before it kept them stay unrecorded.
- Renumbering is no revision: verdicts stay, and an open check-in is accepted. Any change to the number is recorded, even of its case or of a stray space that an earlier release saved.
- A retired section is off the board, the counts and To do, but keeps its number. A pump's report lists it under a heading of its own if it's wrong for that pump, with its objections. To answer one, the section has to be restored.
- Pins stand above their band, apart from objections', which are below it. Objections that are too close to tell apart run together, until the board is zoomed.
- A pump's report is for printing, so it gives a verdict's date and time. The other screens say how long ago it was.
- Until a pump is entered, the board shows how the manual stands for the newest pumps, which have every change.
- No two sections share a number, and no two parts share a part number, whatever its case.
- Parts may share a name, so a part is always shown with its number.
