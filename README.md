# How Far We Had to Bend

A web app for a company's legal team. The head writes a playbook of contract clauses, each with a ladder of positions from the favorite to the last resort. Lawyers report what they offered in each deal, and what was accepted. The app draws a funnel for every clause, and flags the steps that only add a round.

## Starting it

    ADMIN_EMAIL=you@example.com ADMIN_PASSWORD=… stet run --watch

Open http://127.0.0.1:8081 and sign in with those details, as the head. Write a clause under Playbook, and invite lawyers under Team. `stet run` prints the invitations that it would mail. The server also starts with no settings, but nobody can sign in until it has a head. Any head can demote or disable another.

`stet prove --thorough` and `stet test --thorough --scripts` check it. The tests and `--watch` need Node 22.15 or later.

## What's proved and what's tested

NOTES.md has the rules. These are proved of every call that saves anything, and are also checked as it saves (src/state.stet):
- Only the head changes the playbook, or the threshold for a flag.
- No wording is ever changed or removed, and a report names only wordings that its clause has had.
- Only its own lawyer writes or corrects a report, and only they or the head delete it.
- No deal is given an end date that hasn't yet begun. Working out which days have begun, in any time zone, is only tested.

These are proved too (src/tallies.stet, src/promises.stet and src/access.stet):
- Of the deals that it's given, a tally counts just those that offered the wording. Its rate is less than a point from the truth, and it's flagged just when it was offered often and never accepted. Giving it the right deals and the right wording is only tested.
- A change of words is saved as a position's next version, and reports that name only the earlier ones give that an empty tally.
- A deal's name and note can only be read through one function, which opens them for its lawyer and the head and for nobody else. The four queries that send names give a lawyer the same answer whatever a colleague's deal is called. That no other call gives one away is only tested.

That a report has no clause or offer twice, and accepts only something that it offered, is checked whenever one is saved.

The rest is only tested. That includes signing in, periods, the figures above the funnels, the refusals' messages, and everything that the page shows, such as an old report's wording. The tests also cover stale screens, people acting at once, lost replies and crashes. test/large_team.sh compares the built server's funnels with a plain count of 2,000 deals.

## Reading the code

src/ is the server: start at state.stet, which has the data and its rules, and access.stet, which says who may see what. site/src/ is the page, and starts at app.stet. src/busy_team.tests sets up a realistic team for screenshots.

The page uses Stet's look, data_table, sortable, diff_view, icons, dialog, toasts, tabs, menus, tooltips and combobox. The funnels are drawn by hand, since Stet has no part for charts. A report's clauses are added with a Combobox and not a MultiSelect, whose Backspace would remove a clause along with the offers entered for it.

## Putting it online
Stet's pages are experimental, and `stet doc KNOWN.pages` lists their known bugs.

For a hosting service, run `stet release --verify --target x86_64-linux-gnu` and then `stet deploy docker`, which adds a Dockerfile and out/backup. Ship everything in out/, and give it these settings. `stet doc DEPLOY BACKUPS` has the rest.
- HOST=0.0.0.0 serves other machines, and PORT is 8080 by default. HOSTS lists the names that people call it by, separated by commas, such as notes.example.com or a router's nas.lan or nas.fritz.box. The server refuses any other, apart from an address or a local name such as localhost.
- STET_BEHIND_PROXY=https says that a proxy in front of it handles TLS. With no proxy, as on a local network, set it to `none`. Passwords and cookies then travel unencrypted.
- DATA is the folder that it saves in, which has to be on a disk that lasts. After the first start, set DATA_THERE=1, so that it won't start empty if that disk is missing. Back it up with `out/backup --from FOLDER --to NEW_FOLDER`, and never with cp.
- ADMIN_EMAIL and ADMIN_PASSWORD add the head. Use an address that's yours, since its mail can reset the password. If no head can sign in, a new address adds another.
- SMTP is the mail relay's HOST:PORT, and SMTP_LOGIN is user:password@HOST if it needs a login. MAIL_FROM is the sender's address, and SITE_URL is where a mail's links lead.
