# Reviews

## 2027-01-08, at 20737e5

I called the built server as a visitor, a reader and each other role, raced 16 moves, killed and restarted it, and sent the largest section and reason. I played 3,800 random histories of wordings, moves and verdicts on the original design, against rules that I wrote afresh. On the page I tried odd serials in the move form, lost replies, a reload, and other people's edits while the form or the editor was open, and looked at pictures. There are two bugs, both in which objections a move reopens.

### Bugs

**1. A second objection stops the first from being reopened, and the pump can then be confirmed.** Wren's 4.2 describes the seal and says "20 Nm". DC-1 changes the seal from 5000.

1. Eli clears the original design, and objects over DC-1.
2. Wren starts a wording from 6000 that says "35 Nm". Eva clears it for both steps.
3. Eva checks in on the first wording, agrees with Eli, and objects over DC-1 too.
4. Eli withdraws DC-1.
5. Wren moves the second wording from 6000 to 7000.

Pumps 6000 to 6999 should be wrong. They have "20 Nm" again, Eli objected to those words for those pumps, and that was only answered on another wording. NOTES.md says that such an objection is reopened, and that it outlasts a withdrawal. Without step 3 they are wrong, so an engineer's agreeing is what loses the warning.

The band is "Confirmed up to 4999 · Wrong from 5000 to 5999 · Confirmed from 6000". Pump 6500's manual has "Confirmed for this pump" above "20 Nm", and no objection. Without step 4, those pumps are unchecked, again with no objection. The same happens with two objections to the original design.

**2. An objection is lost if its wording is moved right off its pumps, and then back.** A section has wordings A from 1, B from 1000 and C from 2000.

1. Eli objects to B over the original design: "B leaks".
2. Wren moves B to 500, and then C to 1000.
3. Eva clears C for the original design, with a note.
4. Wren moves C back to 2000.

Pumps 1000 to 1999 should be wrong, by the same rule. They have B's words again, and nobody has given a verdict on B since Eli's.

Pump 1500's manual shows B as unchecked, with no objection. Eva can then clear B with no note, and it's confirmed, though whoever clears an objection has to say why.

### For the owner to decide

- **Should pumps that are moved to words with an objection be warned, if it wasn't given for them?** Today they aren't. An engineer objects to a wording from 5000 over the original design, and it's moved to 500: pump 500 is only unchecked. They can even be confirmed. "20 Nm" is cleared for the original design, and a second wording starts at 500. An engineer objects to "20 Nm" over a change from 100, which is then withdrawn. Once the second wording is moved to 5000, pump 499 is wrong and pump 500 is confirmed, with the same words and the same parts.
- **Which objection should a moved pump show, if both wordings have one over the same step?** Today it's only the one to the words that it has lost. From the ticket's starting data, Eva objects to "35 Nm" over DC-1, and Wren moves that wording to 6000. Pump 5500 has "20 Nm" and is wrong, but with Eva's note and "The section has been revised since". Eli's objection to "20 Nm" is on neither its manual nor the check-in, and Wren isn't asked to rewrite those words.
- **Should moving a wording make someone one of its writers?** NOTES.md asks this too. An engineer-writer moved Wren's wording from 500 to 300 and cleared it, so pump 300 was confirmed with words that one person both gave it and vouched for.
- **Is the limit on the manual's size acceptable?** README.md's figures hold with no notes: To do's count ran out of memory at 270,000 checks, and the board at 300,000. With a note of 1,000 characters on each verdict, the board and the report failed at 90,000.
- **Do serials of 12 digits need a readable ruler in a narrow window?** At 800 pixels, the labels overlap on the board for pump 999999999999. They fit at 1,280, and "Show serials" fits at both.
