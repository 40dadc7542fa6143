# True for Which Machines

A pump's design keeps changing, so a page of its manual can be right for one pump and wrong for the next. This web app keeps track of that for a pump maker. Writers list the manual's sections and the parts that each describes. Engineers log each design change, and say whether the sections about that part are still right. Anyone who is signed in can then enter a pump's serial number, see which sections to trust, and print that pump's own manual.

## The terms that it uses

- A **section** is a numbered piece of the manual. Its title, its text and its list of parts are its **words**, and each edit to those makes a new **revision**.
- A **change** is a change to the design of one part. It's in every pump from a given serial number on, and gets a code such as DC-1. One that was logged by mistake can be **withdrawn**.
- A **step** is the original design, or one change. The original design counts so that a writer can't get a section trusted just by taking a part off its list.
- An engineer **checks in** on a section by giving a **verdict** on some of its steps. "Still right" **clears** the step. "Needs a rewrite" is an **objection**, which **stands** until a later verdict answers it. Nobody can give a verdict on a section that they wrote.
- A section is **wrong** for a pump if an objection stands over a step that the pump has. Otherwise it's **confirmed** if its words have been cleared for the original design and each change to their parts that the pump has, and **unchecked** if they haven't.
- The **board** is the first screen. It draws a **band** for each section, which is colored by those three statuses across the serial numbers. A pump's **report** gives each section's status for that pump, with the reasons. **To do** lists the sections that are waiting for you.
- A section can have different words for different ranges of pumps. Each range's run of revisions is a **wording**, which runs until the next begins, and is checked by itself. A writer can **move** the serial at which one begins. The pumps in between then pass to the wording on the other side, and are **handed** its objections.
- A writer can give a section a new number, or **retire** it, which takes it out of the manual until it's **restored**. A section's **history** records those, with its revisions, verdicts and moves.

## Trying it

You need Stet, and Node 22.15 or later. Start the app from this folder, and it will keep its data in data/.

    ADMIN_EMAIL=you@example.com ADMIN_PASSWORD=a-long-password stet run

In this example, a seal is redesigned from pump 5000 on, and that makes one section wrong for the newer pumps. You play three people in turn.

1. **Invite a writer and an engineer.** Once it says that it's ready, open http://127.0.0.1:8080, and sign in with the address and password above. You're now the admin, who manages people and can write, but can't give verdicts. Choose People from your menu, at the top right, and press "Invite someone". Invite Wren, at wren@example.com, as a Writer. Then invite Eli, at eli@example.com, as an Engineer.
2. **Sign in as Wren.** With no mail settings, each invitation is printed in the terminal. Open the link in Wren's, choose a long password, and press "Set password". Press "Sign in with it", and sign in as wren@example.com.
3. **Add a part.** Go to Parts, and press "Add a part". Enter the number MS-200 and the name Seal, and press Save.
4. **Add a section.** Go to the Board, and press "Add a section". Enter the number 4.2, the title "Replacing the seal" and the text "Tighten to 20 Nm." Under "Parts that it describes", type "seal" and choose "Seal (MS-200)". Press "Add the section". Its screen says "Unchecked for every pump".
5. **Sign in as Eli.** Open the link in Eli's invitation, and go on as you did for Wren, with eli@example.com.
6. **Log a change.** Go to Changes, and press "Log a change". Choose the seal as the part, enter 5000 as the first serial number, and say "Cartridge type" for what changed. Press "Log the change". This is DC-1, and its screen lists section 4.2.
7. **Check in.** Press "Check in" beside 4.2. For the original design, choose "Still right". For DC-1, choose "Needs a rewrite", and type the note "It has no spring now." Press "Save 2 verdicts". The section now says "Confirmed up to 4999 · Wrong from 5000".
8. **Look up two pumps.** Go to the Board, enter 4999 as the pump's serial number, and press "Look up" and then "See why". On that report, look up 5000 too.

Pump 4999 has the old seal, so its report lists 4.2 under "Confirmed: engineers have vouched for these". Pump 5000's report lists it under "Wrong: don't follow these on this pump", with DC-1 and Eli's note. Each report links to that pump's own manual.

The section is now on Wren's To do screen. Wren could mend it by pressing Revise, and starting a new wording from 5000. The older pumps would keep their confirmed words, and the newer ones would stay wrong until an engineer cleared DC-1 on the new words.

NOTES.md has the rest of the rules, such as who may do what.

## What's proved, and what's only tested

Stet's compiler checks what's *proved* for every possible input. What's *only tested* has been tried on examples, and often on random histories too.

The proofs take Stet's store and sign-in on trust, and don't cover the screens. So it's only tested that queries answer at all, that good calls are accepted and save what was sent, and that the screens show the right answer for the pump that was entered.

### What the board, a report and a manual say

**The statuses are proved to be as they're defined above.** An objection stands for a pump if it's that pump's last verdict on the step, on any revision, or a move has handed it to that pump since. A clearance has to be of the pump's own words and for that pump, and it ends if those words are later objected to over the same step, for any pumps. A withdrawn change needs no clearance, unless one of the section's writers withdrew it.

**The board** is proved to have each section that isn't retired, once. Every pump gets exactly one of its wordings, with that wording's latest revision and title. The runs that a band is cut into give each pump its own status, and leave none out. The order, parts, names, notes and a section's earlier numbers are only tested. So are the joining, drawing and describing of the runs, and that the marks and labels on a band can be seen.

**A report and a section's own screen** are proved to be given the same answers as the board. A report also has just those retired sections that are wrong for the pump. Its reasons are just the pump's uncleared steps, so there are none just when the section is confirmed, and one is an objection just when it's wrong. It's only tested that objections come first, with their dates, and say if the section was revised since or the change withdrawn.

**A pump's manual** is proved to have each section that isn't retired, once, with the pump's own title, range, revision, text and status, and just the steps that it's wrong over. It has the same retired sections as the report. Its order, notes, layout and date are only tested.

All of the counts, To do and the log of changes are only tested. So is summing up a wording whose pumps differ as one row.

### What revising, moving and checking in do

These are proved of today's three calls and the check-in's form, and only of the section that's being saved.

**Revising a wording or starting one** is proved never to make a pump wrong, or stop it being wrong. The pumps that don't get the new words keep their words and verdicts, and a writer's note that's accepted is on the latest revision. It's only tested that any edit to the words makes a revision and reaches the rest of the range, and that a new wording has to differ and can't start at the first pump. So is what the history compares a revision with.

**A move** is proved to make the two wordings meet at a new serial, each with at least one pump and the revision that it had. It takes no revision number. Pumps that aren't between the two serials keep their words, verdicts and status. For a pump in between, an objection stands over a step just if one did before, for that pump or for any pump of the wording that it joins. So if one stood for all of a wording's pumps, one still does. It's only tested which note a pump shows if it has several over one step, and that a wording stays wrong through a whole history until it's answered.

**Both** are proved to be refused unless the wordings still have the ranges that the call names. It's only tested that they're refused if a range was moved and then put back, and that the forms name the ranges that they opened and keep what was typed.

**A check-in** is proved to be refused unless it names the section's latest revision, of any wording, and how many moves the section has had. It needs a note for each objection that it answers, on any of the wording's pumps, and it leaves other wordings' pumps alone. Counting the moves is only tested. So is that it's stopped if a colleague's came first, and that all of its verdicts are saved, once, despite races, lost replies and crashes.

**The check-in's form** has one thing proved: its list of verdicts to send has every one that was chosen, unless the form has given that one up. It's only tested that it gives one up only when its row has left and a save has been stopped for it, and then names it, says why and shows its note. It's also only tested that each standing objection has a row, how the rows are grouped, and that the form names the revision and moves that it showed as the verdicts were chosen. So is that choices and notes outlast a visit to another screen, and never pass to other words or pumps.

### What no save can break

These are proved of every call that saves, including any that's added later, and are also checked on every save.

- A section that's wrong for a pump stays so, even through a move, until an engineer who didn't write it gives a verdict that ends an objection.
- Nobody gives a verdict on a section that they wrote a revision of. Nobody withdraws a change to a part that one of their sections has ever listed, even a retired one. Moving a wording doesn't count as writing it.
- A verdict is on a wording's latest revision, and for just that wording's pumps. It's about a step that some of them have, and that counts for that revision or has an objection standing. It's saved after all the earlier ones.
- A retired section takes no revisions, moves or verdicts.
- Only engineers log changes, withdraw them and give verdicts, and only writers and admins change sections. An engineer-writer is both. Each acts under their own account. A reader, who only looks pumps up, can't change a part. It's only tested that visitors see nothing, and that only admins give roles or see email addresses.
- Each retiring, restoring, renumbering and move is recorded, with its writer's own account, the time, and both numbers or serials. The record is never altered or removed. It's only tested that a record has the reason that was typed, that nothing else makes one, and that the history shows it.
- Revisions and verdicts are never altered or removed, and a change can only be withdrawn. A part keeps its number, apart from its case, once a revision or a change names it.
- No part is given a number that counts as another part's, and no section another section's. Two that an earlier release saved with such twin numbers keep them. It's only tested which numbers count as the same, and that a saved twin can still be edited.
- A section's first wording begins at serial 1. Its latest revision exists, and so does each part that a revision or a change names. Revisions and changes skip no numbers.

Of the rows that an earlier release saved, a start checks only the last of those rules.

Two rules are checked on every save, and not proved: that only an admin sets someone else's name, and that an objection has a note. Each move checks that its section's verdicts are numbered within their count, which its proof relies on.

### How it's tested

src/model.tests plays random histories of four people and three sections, with new wordings, moves, retirements, new numbers and changes of role. It compares what the server accepts and refuses, and what the screens show, with a plain model. It also plays many moves and verdicts on one section. src/check_in_page.tests plays random withdrawals, verdicts, revisions and visits to other screens under an open check-in. Each script test/earlier_NAME.py opens test/data/NAME.zip, which an earlier release saved. src/example.tests follows the example above.

## Its limits

**Admins are trusted.** The server tells people apart by their accounts, so it can't stop someone who has two from clearing their own section. An admin could invite themselves as an engineer, under any name, and only the People screen would show it. Any admin can demote or disable another.

**Parts are told apart by their numbers,** so it can't stop an engineer from logging a change to the wrong one of two that have the same name. Two parts' or sections' numbers count as the same if they differ only in case, in invisible characters, in their kind of dash, or in the kind or length of a run of spaces. That doesn't catch every pair that looks alike. Look-alike letters from other alphabets, such as a Cyrillic М for a Latin M, make a different number. So do full-width letters and digits, O for 0, and a space that's added or left out. Twins that were saved earlier stay, and nothing points them out.

**Moves that an earlier release saved** aren't worked out again, so an objection that one of those lost may still be missing.

**A check-in's choices are kept in the page's memory,** so a reload clears them, and only quotes the notes.

**The manual's size has no set limit,** but each query works the board out afresh, from the verdicts on every revision. The cost goes by the number of *checks*, each of which is one wording against one change.

- With 150 sections and 1,000 changes, which make some 4,000 checks, the board took about 20 ms. With 250,000 checks it took 1.3 s, and with 300,000 it ran out of memory, as a pump's report did.
- Long notes lower that figure. With 1,000 characters on each verdict, both failed at 90,000 checks. Retired sections are worked out too, so retiring some doesn't bring the board back.
- Each wording looks through all of its section's verdicts. Giving one section of that manual 200 cleared wordings, as test/large_manual.py does, took the board to 140 ms, and 1,000 took it to 2 s.
- A wording is worked out in *batches* of pumps that have had the same verdicts, and has just one until a move. A move can add a batch for good, if there were verdicts on the old range or it hands over an objection. A batch costs as much as a wording, and its checks count toward the figures above. 100 moves that each handed over 1,000 objections took that section's screen to 1.4 s. If they swung ever wider between two wordings that each had 1,000, it took 4 s, and the last move took 2 s.

## Putting it online

Stet's pages are experimental, and `stet doc KNOWN.pages` lists their known bugs.

For a hosting service, run `stet release --verify --target x86_64-linux-gnu` and then `stet deploy docker`, which adds a Dockerfile and out/backup. Ship everything in out/, and give it these settings. `stet doc DEPLOY BACKUPS` has the rest. Take a backup before you upgrade, since an earlier release may refuse data that this one has saved.
- HOST=0.0.0.0 serves other machines, and PORT is 8080 by default. HOSTS lists the names that people call it by, separated by commas, such as notes.example.com or a router's nas.lan or nas.fritz.box. The server refuses any other, apart from an address or a local name such as localhost.
- STET_BEHIND_PROXY=https says that a proxy in front of it handles TLS. With no proxy, as on a local network, set it to `none`. Passwords and cookies then travel unencrypted.
- DATA is the folder that it saves in, which has to be on a disk that lasts. After the first start, set DATA_THERE=1, so that it won't start empty if that disk is missing. Back it up with `out/backup --from FOLDER --to NEW_FOLDER`, and never with cp.
- ADMIN_EMAIL and ADMIN_PASSWORD add an admin. Use an address that's yours, since its mail can reset the password. If no admin can sign in, a new address adds another.
- SMTP is the mail relay's HOST:PORT, and SMTP_LOGIN is user:password@HOST if it needs a login. MAIL_FROM is the sender's address, and SITE_URL is where a mail's links lead.

## Finding your way in the code

The server is in src/, the page is in site/src/, and both use share/. `stet run --watch` rebuilds the app as you edit, and serves it at http://127.0.0.1:8081, so change the port in an invitation's link to that.

Before you commit, run `stet prove --thorough` and `stet test --thorough --scripts`, and `stet accept` if a saved type has changed.

| To see | Read |
|-|-|
| What's saved, and the rules for changing it | src/records.stet, and then src/state.stet, src/rules.stet and src/invariants.stet |
| Who may do what | src/access.stet and share/roles.stet |
| Which numbers count as the same, and which may be given | src/numbers.stet and src/numbering.stet |
| Which wording and batch a pump is in | src/wordings.stet |
| Which verdicts stand for a pump, and so why it's wrong | src/standing_verdicts.stet, and src/handovers.stet for the objections that a move gives it |
| How those add up to a band | src/wording_rows.stet, src/vouching.stet and share/bands.stet |
| What the board promises | src/promise.stet says it of the saved rows, and src/standing.stet claims it of the queries. src/proof_steps.stet only serves the proofs |
| How a form knows that it's out of date | share/opened.stet |
| What becomes of a check-in's unsaved choices and notes | site/src/open_check_in.stet |

The other files in src/ export what the screens call, or deal with accounts and mail.

The page uses Stet's data table, diff view, comboboxes, dialogs, menus, tabs, toasts and tooltips. The bands are drawn by hand, since there's no part for charts. They leave out extra/zoomable, which would magnify the labels along with the bands, and the range slider, which can't pick an exact serial number. There are too few commands to need widgets/shortcuts.
