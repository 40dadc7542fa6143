# True for Which Machines

A health board for a pump maker's manual. Writers list its sections and the parts that each describes. Engineers log design changes, and check in on each section as still right or needing a rewrite. The board draws a band for each section across the serial numbers, and for any one pump says which sections are confirmed, wrong or unchecked, and why. A section can have different wordings for different ranges of pumps, and a writer can move where one begins. Each pump has a manual of its own to print. NOTES.md has the rules.

## Starting it

    ADMIN_EMAIL=you@example.com ADMIN_PASSWORD=a-long-password stet run --watch

That needs Node 22.15 or later. Sign in at http://127.0.0.1:8081, choose People from your menu, and invite a writer and an engineer. An admin can write, but can't give verdicts. With no mail settings, each invitation's link is printed in the terminal. Any admin can demote or disable another.

Before you commit, run `stet prove --thorough` and `stet test --thorough --scripts`, and `stet accept` if a saved type has changed.

## What's proved, and what's only tested

A *step* is the original design or one change. An *objection* is a verdict that asks for a rewrite. It *stands* for a pump if it's that pump's last verdict on the step, or a move has handed it to that pump since.

**What the board, a report and a manual say**

| Proved | Only tested |
|-|-|
| The board has each section that isn't retired, once. Every pump gets exactly one of its wordings, with that wording's latest revision and title | The order, parts, names, notes and earlier numbers |
| A section is wrong for a pump just when an objection stands over a step that the pump has, whichever revision it was made on | |
| Otherwise it's confirmed just when the pump's words have been cleared, for that pump, for the original design and each change to their parts up to it. A clearance ends if those words are later objected to over the same step. A withdrawn change needs none, unless one of the section's writers withdrew it | |
| A section's own screen and a pump's report are given the same answers. The report also has just those retired sections that are wrong for the pump | That the report shows their objections and dates, and says if the section was revised since or the change withdrawn |
| A report's reasons are just the pump's uncleared steps. There are none just when the section is confirmed, and one is an objection just when it's wrong | That objections come first. Summing up a wording whose pumps differ as one row. All the counts, To do and the log of changes |
| A pump's manual has each section that isn't retired, once, with the pump's own title, range, revision, text and status, and just the steps that it's wrong over. It has the same retired sections as the report | Their order, the objections' notes, the layout and the date |
| The runs that a band is cut into give each pump its own status, and leave none out | That neighboring runs are joined, where they're drawn and how they're worded, and that pins, marks and labels can be seen |

**What revising, moving and checking in do.** These are proved of today's three calls and the check-in's form, and only of the section that's being saved.

| Proved | Only tested |
|-|-|
| Revising a wording or starting one never adds a warning to a pump, or takes one off. The pumps that don't get the new words keep their words and verdicts. A writer's note that's accepted is on the latest revision | That any edit to a title, parts or text makes a revision, and reaches the rest of the range. That a new wording has to differ, and can't start at the first pump. What the history compares a revision with |
| A move makes the two wordings meet at a new serial, each with at least one pump and the revision that it had. It takes no revision number. Pumps that aren't between the two serials keep their words, verdicts and status | |
| After a move, an objection stands over a step for a pump in between just if one did before, for that pump or for any pump of the wording that it joins. So if one stood for all of a wording's pumps, one still does | Which note a pump shows, if it has several over one step. That a wording stays wrong through a whole history, until it's answered. Moves that an earlier release saved aren't worked out again, so a warning that one of those lost may still be missing |
| A revision or a move is refused unless the wordings still have the ranges that it names | That it's refused if a range was moved and then put back. That the forms name the ranges that they opened, and keep what was typed |
| A check-in is refused unless it names the section's latest revision, of any wording, and how many moves the section has had | Counting the moves, and that the page names what it showed as the verdicts were chosen. That a check-in is stopped if a colleague's came first |
| A check-in needs a note for each objection that it answers, on any of the wording's pumps. It leaves other wordings' pumps alone | That each standing objection has a row, and how the rows are grouped. That all of its verdicts are saved, once, despite races, lost replies and crashes |
| The form's list of verdicts to send has every one that was chosen, unless it has been given up | That one is given up only when its row has left and a save has been stopped for it. That the form names it, says why, and shows its note. That choices and notes outlast a visit to another screen, and never pass to other words or pumps |

**What no save can break.** These are proved of every call that saves, including any that's added later, and are also checked on every save.

| Proved | Only tested |
|-|-|
| A section that's wrong for a pump stays so, even through a move, until an engineer who didn't write it gives a verdict that ends an objection | |
| Nobody gives a verdict on a section that they wrote a revision of. Nobody withdraws a change to a part that one of their sections has ever listed, even a retired one. Moving a wording doesn't count as writing it | |
| A verdict is on a wording's latest revision, and for just that wording's pumps. It's about a step that some of them have, and that counts for that revision or has an objection standing. It's saved after all the earlier ones | |
| A retired section takes no revisions, moves or verdicts | |
| Only engineers and engineer-writers log changes, withdraw them and give verdicts. Only writers, engineer-writers and admins change sections. Each does so under their own account. A reader can't change a part | That visitors see nothing, and that only admins give roles or see email addresses |
| Each retiring, restoring, renumbering and move is recorded, with its writer's own account, the time, and both numbers or serials. The record is never altered or removed | That a record has the reason that was typed, that nothing else makes one, and that the history shows it |
| Revisions and verdicts are never altered or removed, and a change can only be withdrawn. A part keeps its number, apart from its case, once a revision or a change names it | |
| No part is given a number that counts as another part's, and no section another section's. Twins that an earlier release saved keep theirs | Which numbers count as the same, and that a saved twin can still be edited |
| A section's first wording begins at serial 1. Its latest revision exists, and so does each part that a revision or a change names. Revisions and changes skip no numbers | |

The proofs take Stet's store and sign-in on trust, and don't cover the screens. It's only tested that queries answer at all, that good calls are accepted and save what was sent, and that the screens show the right answer for the pump that was entered. Of the rows that an earlier release saved, a start checks only the last rule above.

A few rules are checked on every save, and not proved: that only an admin sets someone else's name, and that an objection has a note. Each move checks that its section's verdicts are numbered within their count, which its proof relies on.

src/model.tests plays random histories of four people and three sections, with new wordings, moves, retirements, new numbers and changes of role. It compares what the server accepts and refuses, the board, the report, a pump's manual, the to-do piles, the log's counts, the objections at a check-in and each section's history with a plain model. It also plays many moves and verdicts on one section. src/open_check_ins.tests plays random withdrawals, verdicts, revisions and visits to other screens under an open check-in. The scripts test/earlier_*.py open data that earlier releases saved.

The server tells people apart by their accounts, so it can't stop someone who has two from clearing their own section, and an admin could invite themselves, under any name. It tells parts apart by their numbers, so it can't stop an engineer from logging a change to the wrong one of two that have the same name.

Two numbers count as the same if they differ only in case, in invisible characters, in their kind of dash, or in the kind or length of a run of spaces. That doesn't catch every pair that looks alike. Look-alike letters from other alphabets, such as a Cyrillic М for a Latin M, make a different number. So do full-width letters and digits, O for 0, and a space that's added or left out. Twins that were saved earlier stay, and nothing points them out.

## Finding your way
- A wording has no row of its own: it's the revisions that begin at the same serial. A revision keeps the one that it was written for, and its section's `moved_to` has the present one after a move.
- Each verdict records the pumps that it was given for, which is how a new wording inherits an objection, and a moved pump keeps one. A move records a *handover*, of the objections that its pumps get from their new wording. So a wording is worked out in batches of pumps that have had the same verdicts. It has one batch until a move.
- src/vouching.stet and share/bands.stet work out how a section stands. src/promise.stet says what they have to come to, in terms of the saved rows, and src/standing.stet claims that of the board.
- A check-in's unsaved choices are in site/src/choices.stet. The page keeps them in memory, so a reload clears them, and only quotes the notes.
- src/records.stet has what's saved, src/numbers.stet which numbers count as the same, src/state.stet, src/rules.stet and src/invariants.stet the rules for changing it, and src/access.stet who may do what. The other files in src/ export what the screens in site/src/ call.
- Each query works the board out afresh, from the verdicts on every revision. With 150 sections and 1,000 changes, that took about 20 ms. That manual has some 4,000 checks, each of one wording against one change. With 250,000 the board took 1.3 s, and with 300,000 it ran out of memory, as a pump's report did. Long notes lower that figure: with 1,000 characters on each verdict, both failed at 90,000 checks. Retired sections are worked out too, so retiring some doesn't bring the board back.
- Each wording looks through all of its section's verdicts. Giving one section of that manual 200 cleared wordings, as test/large_manual.py does, took the board to 140 ms, and 1,000 took it to 2 s.
- A move can add a batch for good, if there were verdicts on the old range or it hands over an objection. A batch costs as much as a wording, and its checks count toward the limit above. 100 moves that each handed over 1,000 objections took that section's screen to 1.4 s. If they swung ever wider between two wordings that each had 1,000, it took 4 s, and the last move took 2 s.

The page uses Stet's data table, diff view, comboboxes, dialogs, menus, tabs, toasts and tooltips. The bands are drawn by hand, since there's no part for charts. They leave out extra/zoomable, which would magnify the labels along with the bands, and the range slider, which can't pick an exact serial number. There are too few commands to need widgets/shortcuts.

## Putting it online
Stet's pages are experimental, and `stet doc KNOWN.pages` lists their known bugs.

For a hosting service, run `stet release --verify --target x86_64-linux-gnu` and then `stet deploy docker`, which adds a Dockerfile and out/backup. Ship everything in out/, and give it these settings. `stet doc DEPLOY BACKUPS` has the rest. Take a backup before you upgrade, since an earlier release refuses data that this one has saved.
- HOST=0.0.0.0 serves other machines, and PORT is 8080 by default. HOSTS lists the names that people call it by, separated by commas, such as notes.example.com or a router's nas.lan or nas.fritz.box. The server refuses any other, apart from an address or a local name such as localhost.
- STET_BEHIND_PROXY=https says that a proxy in front of it handles TLS. With no proxy, as on a local network, set it to `none`. Passwords and cookies then travel unencrypted.
- DATA is the folder that it saves in, which has to be on a disk that lasts. After the first start, set DATA_THERE=1, so that it won't start empty if that disk is missing. Back it up with `out/backup --from FOLDER --to NEW_FOLDER`, and never with cp.
- ADMIN_EMAIL and ADMIN_PASSWORD add an admin. Use an address that's yours, since its mail can reset the password. If no admin can sign in, a new address adds another.
- SMTP is the mail relay's HOST:PORT, and SMTP_LOGIN is user:password@HOST if it needs a login. MAIL_FROM is the sender's address, and SITE_URL is where a mail's links lead.
