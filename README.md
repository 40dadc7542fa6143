# True for Which Machines

A health board for a pump maker's manual. Writers list its sections and the parts that each describes. Engineers log design changes, and check in on each section as still right or needing a rewrite. The board draws a band for each section across the serial numbers, and for any one pump says which sections are confirmed, wrong or unchecked, and why. NOTES.md has the rules, and the questions that the brief left open.

## Starting it

    ADMIN_EMAIL=you@example.com ADMIN_PASSWORD=a-long-password stet run --watch

That needs Node 22.15 or later. Sign in at http://127.0.0.1:8081, choose People from your menu, and invite a writer and an engineer. An admin can write, but can't give verdicts. With no mail settings, each invitation's link is printed in the terminal. Any admin can demote or disable another.

Before you commit, run `stet prove --thorough` and `stet test --thorough --scripts`, and `stet accept` if a saved type has changed.

## What's proved, and what's only tested

| Proved | Only tested |
|-|-|
| Given a section's parts, the changes and the verdicts, it's confirmed for a pump just when the original design and every change to those parts, up to that pump, has been cleared. It's wrong just when an objection stands to one of them. Withdrawn changes don't count | That the server passes in the latest revision's parts and verdicts, and all the changes. A test compares it with a plain model over random histories |
| The runs that a band is cut into give each pump its right status, and leave none out | Where those runs are drawn, and every count and list on a screen |
| Nobody gives a verdict on a section that they wrote a revision of | That nobody withdraws a change that bears on their own section. The rule is proved, but finding their sections is only tested |
| A check-in is refused unless the revision that it names is the latest | That the page names the revision that it showed |
| Only engineers log changes and give verdicts, and only the roles that may write change sections. Each does so in their own name | Which roles may write, that visitors see nothing, and that only admins see email addresses |
| Revisions and verdicts are never altered or removed, and a change can only be withdrawn | That good calls are accepted, and that a check-in is saved once despite races, lost replies and crashes |

The server tells people apart by their accounts, so it can't stop someone who has two from clearing their own section, and an admin could invite themselves.

## Finding your way
- src/vouching.stet and share/bands.stet work out how a section stands.
- src/records.stet has what's saved, src/state.stet and src/rules.stet the rules for changing it, and src/access.stet who may do what. The other files in src/ export what the screens in site/src/ call.
- Each query works the board out afresh. With 150 sections and 1,000 changes (test/large_manual.py), that took about 50 ms.

The page uses Stet's data table, diff view, comboboxes, dialogs, menus, tabs, toasts and tooltips. The bands are drawn by hand, since there's no part for charts. They leave out extra/zoomable, which would magnify the labels along with the bands, and the range slider, which can't pick an exact serial number. There are too few commands to need widgets/shortcuts.

## Putting it online
Stet's pages are experimental, and `stet doc KNOWN.pages` lists their known bugs.

For a hosting service, run `stet release --verify --target x86_64-linux-gnu` and then `stet deploy docker`, which adds a Dockerfile and out/backup. Ship everything in out/, and give it these settings. `stet doc DEPLOY BACKUPS` has the rest.
- HOST=0.0.0.0 serves other machines, and PORT is 8080 by default. HOSTS lists the names that people call it by, separated by commas, such as notes.example.com or a router's nas.lan or nas.fritz.box. The server refuses any other, apart from an address or a local name such as localhost.
- STET_BEHIND_PROXY=https says that a proxy in front of it handles TLS. With no proxy, as on a local network, set it to `none`. Passwords and cookies then travel unencrypted.
- DATA is the folder that it saves in, which has to be on a disk that lasts. After the first start, set DATA_THERE=1, so that it won't start empty if that disk is missing. Back it up with `out/backup --from FOLDER --to NEW_FOLDER`, and never with cp.
- ADMIN_EMAIL and ADMIN_PASSWORD add an admin. Use an address that's yours, since its mail can reset the password. If no admin can sign in, a new address adds another.
- SMTP is the mail relay's HOST:PORT, and SMTP_LOGIN is user:password@HOST if it needs a login. MAIL_FROM is the sender's address, and SITE_URL is where a mail's links lead.
