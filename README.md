# How Far We Had to Bend

A web app for a company's legal team. The head writes a playbook of contract clauses, each with a ladder of positions from the favorite to the last resort. Lawyers report whether each deal was signed or lost, what they offered, and how each clause ended. The app draws a funnel for every clause, flags the steps that only add a round, and lists the clauses where the team bends past its ladder or loses deals. It also marks deals that may have been reported twice.

## Starting it

    ADMIN_EMAIL=you@example.com ADMIN_PASSWORD=… stet run --watch

Open http://127.0.0.1:8081 and sign in with those details, as the head. Write a clause under Playbook, and invite lawyers under Team. `stet run` prints the invitations that it would mail. The server also starts with no settings, but nobody can sign in until it has a head. Any head can demote or disable another.

`stet prove --thorough` and `stet test --thorough --scripts` check it. The tests and `--watch` need Node 22.15 or later, and some tests need Chromium.

## What's proved and what's tested

NOTES.md has the rules. The proofs are about the server's queries and mutations, from their arguments to their answers. They don't cover the page, signing in, or the trip between the two, and they take Stet's store at its word. They say nothing of a call that panics, or of how long one takes.

**Proved of every call that saves anything,** and also checked as it saves (src/state.stet):
- Only the head changes the playbook, the threshold for a flag, or the record of who sent an invitation.
- Nobody is given a name that someone else on the team has.
- No wording is ever changed or removed, and no clause is removed.
- Only its own lawyer writes or corrects a report, and only they or the head delete it.
- Every new deal is signed or lost, and none that is goes back to not recorded.
- No deal is given an end date later than tomorrow in UTC. The hour from which tomorrow is allowed is only tested, and so is the forms' own limit, which is today on the lawyer's device.
- Every saved deal has a name, which belongs to its lawyer, and names only wordings that its clauses have had. A new release checks the rows that it finds for this too.

**Proved of reports** (src/reports.stet, src/deals.stet and share/namesakes.stet):
- A new or corrected report is saved just as it was sent: its name, note, date, signed or lost, clauses, offers, their order, each ending and the terms off the ladder. It's saved with no terms for any other ending. Adding, correcting or deleting one changes no other.
- A report is accepted just if it makes sense, and its lawyer has no other with the same name and end date. So it has no clause or offer twice, accepts only what it offered, and has only endings that fit its deal, which a deal's type also checks at run time. Its terms aren't blank or over 10,000 characters. The same goes for a correction from a form that's up to date. That an out-of-date one is refused is only tested.
- Every clause of a signed deal was agreed, on the ladder or off it.
- A report's form is sent just that person's own deals, even if they're the head. The search among them finds the latest other deal with the same name, just if there is one. That the form passes it the right things, and draws its warning, is only tested.

**Proved of funnels** (src/funnels.stet, src/tallies.stet, src/acceptances.stet, src/promises.stet and share/endings.stet):
- Anyone on the team can get any clause with all of its wordings, and its funnel. The overview has one funnel for each clause that isn't archived.
- A funnel has its clause's name and each of its positions, with the ladder in its saved order. That a move saves the right order is only tested, and so are the steps' numbers.
- Each wording, current or earlier, has its own tally, which counts just the period's saved deals whose reports say that they offered it. The last offer in a clause that was left open counts only as unanswered. Its rate is less than a point from the truth. A period begins with the right calendar month.
- A wording is flagged just when it was offered and answered often in the period, and no saved deal of any date has accepted it. If it was that often, and was accepted only outside the period, it comes with the latest month in which an accepting deal ended, and otherwise with no month.
- A funnel has the number of the period's deals in which its clause ended each way, and those add up to its deals. The overview has the number that were signed, lost and not recorded, among those with a clause that isn't archived.
- Given the funnels' counts, "Where we bend or lose" picks just the clauses that broke a deal or ended off the ladder, in the order that NOTES.md gives. That the page passes it those counts, and draws its answer, is only tested.
- A rewording from a form that's up to date is saved without the space around its words, unless that leaves them blank. If they're new, the overview and the clause's screen are then sent them with an empty tally, and if not, nothing changes.

**Proved of old wordings** (src/deals.stet, src/trails.stet and src/promises.stet):
- An opened report has each offer, in order, in the very wording that was reported, and no rewording changes that. A clause's list of deals has those wordings' titles. Both have the clause's ending, and whether the deal was signed or lost.

**Proved of possible duplicates** (src/duplicates.stet, src/deals.stet, src/trails.stet and src/promises.stet):
- In the Deals list and in a clause's list of deals, a deal is sent as marked just if the viewer may open both it and another with the same name that ended at most 30 days before or after it. So a lawyer's deals are compared only with their own.
- An opened report lists just those matches, each with its lawyer and end date, latest first and then by the lawyer's name. Which name comes first in the alphabet is only tested.
- Matching goes both ways: a listed match is another deal, opens for the same person, and lists the first.
- A mark never changes a report, a tally or a flag. Marks aren't saved, and the claims above on reports and funnels make no exception for a marked deal.

**Proved of deals' names, notes and terms** (src/promises.stet, src/deals.stet, src/terms.stet, src/trails.stet and src/main.stet):
- A deal is listed by name, and opens, for its lawyer and the head and for nobody else. It comes with the name of the lawyer who reported it.
- A clause's tab of terms is sent just the period's deals that the viewer may open and that ended off its ladder, each with its own terms. Their order is only tested.
- Six queries and three mutations can open a name, a note or terms, and the compiler checks that no other call does. Each of the nine gives a lawyer the same answer or the same refusal, whatever a colleague's deal is called and whatever its note and terms say. That includes the marks on possible duplicates. The mutations don't copy them to another table. The server does keep its answer to a correction, to repeat to that lawyer, and its files aren't encrypted.
- The compiler also checks that no other call can wrap up a guess, to compare it with a saved name, note and terms. That they reach no log or mail is only tested.

**The rest is only tested.** That includes invitations and signing in, that only the head manages the team, which spellings count as the same name, that no two clauses have one name, the figures above the funnels (apart from the counts of deals), that terms which the head adds to a ladder go last with an empty tally, the refusals' messages, and all that the page draws or sends. The tests also cover stale screens, lost replies and crashes. src/earlier_release.tests opens the data and the unfinished reports that the release before signed and lost deals wrote. src/long_text.tests measures the signed-in screens and dialogs in Chromium at a phone's width, with the longest text allowed. src/races.tests has people act at once, beginning from every order of their calls, though it only samples what happens within each. test/large_team.sh has six people report, correct and delete over 2,000 deals on the built server while the head rewords, some with the longest terms allowed and 240 with one name, and compares what they're sent with a plain model.

## Reading the code

src/ is the server: start at state.stet, which has the data and its rules, and access.stet, which says who may see what. Each claim is at the top of the function that it's about, and those that span several calls are in promises.stet. site/src/ is the page, and starts at app.stet. share/ has what both use. src/busy_team.tests sets up a realistic team for screenshots.

The page uses Stet's look, data_table, sortable, diff_view, icons, dialog, toasts, tabs, menus, tooltips and combobox. The funnels are drawn by hand, since Stet has no part for charts. A report's clauses are added with a Combobox and not a MultiSelect, whose Backspace would remove a clause along with the offers entered for it.

## Putting it online
Stet's pages are experimental, and `stet doc KNOWN.pages` lists their known bugs.

For a hosting service, run `stet release --verify --target x86_64-linux-gnu` and then `stet deploy docker`, which adds a Dockerfile and out/backup. Ship everything in out/, and give it these settings. `stet doc DEPLOY BACKUPS` has the rest.
- HOST=0.0.0.0 serves other machines, and PORT is 8080 by default. HOSTS lists the names that people call it by, separated by commas, such as notes.example.com or a router's nas.lan or nas.fritz.box. The server refuses any other, apart from an address or a local name such as localhost.
- STET_BEHIND_PROXY=https says that a proxy in front of it handles TLS. With no proxy, as on a local network, set it to `none`. Passwords and cookies then travel unencrypted.
- DATA is the folder that it saves in, which has to be on a disk that lasts. After the first start, set DATA_THERE=1, so that it won't start empty if that disk is missing. Back it up with `out/backup --from FOLDER --to NEW_FOLDER`, and never with cp.
- ADMIN_EMAIL and ADMIN_PASSWORD add the head. Use an address that's yours, since its mail can reset the password. If no head can sign in, a new address adds another.
- SMTP is the mail relay's HOST:PORT, and SMTP_LOGIN is user:password@HOST if it needs a login. MAIL_FROM is the sender's address, and SITE_URL is where a mail's links lead.
