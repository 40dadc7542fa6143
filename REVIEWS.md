# Reviews

## 2027-01-08, at 20737e5

I called the built server as a visitor, a reader and each other role, raced 16 moves, killed and restarted it, and sent the largest section and reason. I played 3,800 random histories of wordings, moves and verdicts on the original design, against rules that I wrote afresh. On the page I tried odd serials in the move form, lost replies, a reload, and other people's edits while the form or the editor was open, and looked at pictures. There are two bugs, both in which objections a move reopens.

### Bugs

**1. A second objection stops the first from being reopened, and the pump can then be confirmed.** Wren's 4.2 describes the seal and says "20 Nm". DC-1 changes the seal from 5000.

1. Eli clears the original design, and objects over DC-1.
2. Wren starts a wording from 6000 that says "35 Nm". Eva clears it for both steps.
3. Eva checks in on the first wording, agrees with Eli, and objects over DC-1 too.
4. Eli withdraws DC-1.
5. Wren moves the second wording from 6000 to 7000.

Pumps 6000 to 6999 should be wrong. They have "20 Nm" again, Eli objected to those words for those pumps, and that was only answered on another wording. NOTES.md says that such an objection is reopened, and that it outlasts a withdrawal. Without step 3 they are wrong, so an engineer's agreeing is what loses the warning.

The band is "Confirmed up to 4999 · Wrong from 5000 to 5999 · Confirmed from 6000". Pump 6500's manual has "Confirmed for this pump" above "20 Nm", and no objection. Without step 4, those pumps are unchecked, again with no objection. The same happens with two objections to the original design.

**2. An objection is lost if its wording is moved right off its pumps, and then back.** A section has wordings A from 1, B from 1000 and C from 2000.

1. Eli objects to B over the original design: "B leaks".
2. Wren moves B to 500, and then C to 1000.
3. Eva clears C for the original design, with a note.
4. Wren moves C back to 2000.

Pumps 1000 to 1999 should be wrong, by the same rule. They have B's words again, and nobody has given a verdict on B since Eli's.

Pump 1500's manual shows B as unchecked, with no objection. Eva can then clear B with no note, and it's confirmed, though whoever clears an objection has to say why.

### For the owner to decide

- **Should pumps that are moved to words with an objection be warned, if it wasn't given for them?** Today they aren't. An engineer objects to a wording from 5000 over the original design, and it's moved to 500: pump 500 is only unchecked. They can even be confirmed. "20 Nm" is cleared for the original design, and a second wording starts at 500. An engineer objects to "20 Nm" over a change from 100, which is then withdrawn. Once the second wording is moved to 5000, pump 499 is wrong and pump 500 is confirmed, with the same words and the same parts.
- **Which objection should a moved pump show, if both wordings have one over the same step?** Today it's only the one to the words that it has lost. From the ticket's starting data, Eva objects to "35 Nm" over DC-1, and Wren moves that wording to 6000. Pump 5500 has "20 Nm" and is wrong, but with Eva's note and "The section has been revised since". Eli's objection to "20 Nm" is on neither its manual nor the check-in, and Wren isn't asked to rewrite those words.
- **Should moving a wording make someone one of its writers?** NOTES.md asks this too. An engineer-writer moved Wren's wording from 500 to 300 and cleared it, so pump 300 was confirmed with words that one person both gave it and vouched for.
- **Is the limit on the manual's size acceptable?** README.md's figures hold with no notes: To do's count ran out of memory at 270,000 checks, and the board at 300,000. With a note of 1,000 characters on each verdict, the board and the report failed at 90,000.
- **Do serials of 12 digits need a readable ruler in a narrow window?** At 800 pixels, the labels overlap on the board for pump 999999999999. They fit at 1,280, and "Show serials" fits at both.

## 2027-01-08, a second review, at 6d65e01

I looked where the review above didn't, mostly in Chromium against the built server. Its two bugs are still open, since the code hasn't changed, and I found two more. I tried:

- The check-in, the editor's drafts, the part pickers, the tables, the zoom, comparisons of revisions and printed PDFs, with odd text, serials and addresses.
- Invitations, two admins demoting each other at once, and an editor left open while its writer was demoted or disabled.
- A second server on the same data, and a journal cut short. Both were refused.
- 150 sections of nearly 20,000 characters, and one with 500 parts and 40,000 verdicts. That one's screen was the slowest, at 8 s.
- 600 random histories with changes and withdrawals as well as moves. Each confirmed pump had its clearances, To do had just the wordings in doubt, and answering every row confirmed every pump.

### Bugs

**1. An open check-in drops an objection if its change is withdrawn, saves the rest, and so confirms the section.** Wren's 4.2 describes the seal, says "20 Nm" and has no verdicts. DC-1 to DC-12 change the seal from 1000, 2000 and so on.

1. Eli opens the check-in, chooses "Needs a rewrite" for DC-1, and types "20 Nm cracks the new casing".
2. Eli presses "Mark the rest still right", and scrolls down to "Save 13 verdicts".
3. Eva withdraws DC-1.
4. Eli presses the button.

Eli should be stopped and told, and should still have the note. NOTES.md says that a check-in is saved whole or not at all, and the server does refuse one that has a verdict on DC-1. Had Eli saved just before step 3, the objection would have outlasted the withdrawal, and pumps from 1000 would be wrong.

At step 3, DC-1's row and its note vanish with no message. All that changes in view is the button, to "Save 12 verdicts". Step 4 saves the 12 clearances, and says "You've checked in on section 4.2." The band is "Confirmed for every pump", and pump 1500's manual has "Confirmed for this pump" above "20 Nm". The note isn't in the history, and Back doesn't bring it back. The same happens with just one change.

**2. An invisible character lets two parts have the same number, and a change to one leaves the other's sections confirmed.** 4.2 describes "Seal (MS-200)", and is confirmed for every pump.

1. Wren adds a part named "Seal", and pastes "MS-200" with a zero-width space (U+200B) after it, as text that's copied from a web page can have. A left-to-right mark (U+200E) before it is accepted too.
2. Eli logs a change from 500. The picker has "Seal (MS-200)" twice, with nothing to tell them apart, and Eli chooses the new one.

Step 1 should be refused with "Another part has that number", as it is with a trailing space or in lower case. NOTES.md says that no two parts share a number, and that engineers should go by the number.

The part is added. The change is headed "Seal (MS-200), from serial 500", and its screen says that no section describes this part. Pump 1500's manual still says "Confirmed for this pump". A second section 4.2 can be added in the same way.

### For the owner to decide

- **Should a check-in keep its verdicts while the engineer reads a change?** Each change's row links to its screen. Following that link and coming back clears every choice, and nothing asks first. The notes are only quoted together in a notice, without their rows.
- **Do long entries need better page breaks on paper?** A report with 60 sections had "Wrong: don't follow these on this pump" with nothing under it on its first sheet, and those sections on the next. In a manual, seven objections of 960 characters ran over a sheet, and a change's number and serial were printed across the first line of its note. A manual of 60 ordinary sections kept every paragraph, with no overprinting.
- **Should "Show serials" say when it ignores a range?** With the ruler at 4900 to 5100, typing 9000 as the first serial does nothing until a higher last one is typed too.
