# How Far We Had to Bend

A web app for a company's legal team. The head writes a playbook of contract clauses, each with a ladder of positions from the favorite to the last resort. Lawyers report whether each deal was signed or lost, what they offered, and how each clause ended. The app draws a funnel for every clause, flags the steps that only add a round, and lists the clauses where the team bends past its ladder or loses deals. It also marks deals that may have been reported twice.

## Starting it

    ADMIN_EMAIL=you@example.com ADMIN_PASSWORD=… stet run --watch

Open http://127.0.0.1:8081 and sign in with those details, as the head. Write a clause under Playbook, and invite lawyers under Team. `stet run` prints the invitations that it would mail. The server also starts with no settings, but nobody can sign in until it has a head. Any head can demote or disable another.

`stet prove --thorough` and `stet test --thorough --scripts` check it. The tests and `--watch` need Node 22.15 or later, and some tests need Chromium.

Unfinished work is kept in the browser, unencrypted, until its author chooses "Sign out". The app shows it to nobody else, but on a shared device someone could read it with the browser's own tools.

## Limits

The terms that a report saves may total 100,000 characters, in any alphabet, with up to 10,000 in a clause. A report or a correction with more is refused, and the form keeps what was typed. A larger report from before this limit still opens and counts, and can be deleted or corrected to fit.

Names of deals, clauses and people are compared without regard to case, the amount or kind of space, or invisible characters. ‘ and ’ count as ', “ and ” count as ", and the hyphens and dashes U+2010 to U+2015 count as -. No other spellings are the same, so "ONeil", "OʼNeil" with the letter U+02BC, and "Acme − MSA" with a minus sign each make a different name. A table's search box follows Stet's own looser rules, except that it finds U+2015 only as itself.

## What's proved and what's tested

NOTES.md has the rules, and REVIEWS.md has the bugs that reviews have found. Below, "the head" means any head. These limits apply to every proof:
- The proofs are about what the server saves and answers. What the page draws, sends or keeps on a device is only tested, and so are signing in and the trip to the server, which turns away a request of over 2 MB, or 5 MB for a report.
- Which spellings count as "the same name" is only tested, for people, clauses and deals. Two names can look alike and still count as different.
- The proofs trust Stet's store, and say nothing of a call that crashes or of how long one takes.

**Proved of every call that saves anything,** and also checked as it saves (src/state.stet):
- Only the head changes the playbook, the threshold for a flag, or the record of who sent an invitation.
- Nobody is given the same name as someone else on the team.
- No wording is ever changed or removed, and no clause is removed.
- Only its own lawyer writes or corrects a report, and only they or the head delete it.
- Every new deal is signed or lost, and can never become "Not recorded".
- No deal is given an end date later than tomorrow in UTC. The stricter limit that a lawyer meets, which is today on their own device, is only tested. So is the hour from which the server allows tomorrow.
- Every saved deal has a name, which belongs to its lawyer, and offers only wordings that its clauses have had. A new release checks the deals that it finds for this too.

**Proved of reports** (src/reports.stet, src/deals.stet, src/promises.stet and share/namesakes.stet):
- A new or corrected report is saved just as it was sent: its name, note, date, signed or lost, clauses, offers in order, and endings. Terms are saved only for a clause that ended off the ladder.
- Adding, correcting or deleting a report changes no other.
- The server takes a report if it meets these conditions, and refuses it otherwise:
  - Its date is allowed, and its lawyer has no other deal with the same name and date.
  - It has at least one clause, has none twice, and adds none that's archived.
  - Each clause has at least one offer from its own wordings, and none twice. Only one of those can be the accepted one.
  - Each ending fits the deal, so every clause of a signed deal was agreed, on the ladder or off it.
  - Terms off the ladder aren't blank or over 10,000 characters, and total at most 100,000.
- The same goes for a correction. That one from an out-of-date form is refused is only tested, and so is that terms within the limit always fit in a correction's request.
- The form's warning of a repeated name is sent just that person's own deals, even if they're the head. Its search finds the latest other deal with the same name, whenever there is one.

**Proved of funnels** (src/funnels.stet, src/tallies.stet, src/acceptances.stet, src/promises.stet and share/endings.stet):
- Anyone on the team can get any clause, with all of its wordings and its funnel. The overview has one funnel for each clause that isn't archived.
- A funnel has its clause's name and all of its positions, with the ladder in its saved order.
- Each wording, current or earlier, has its own tally: how many of the period's deals offered it, and how many of those accepted it. The last offer in a clause that was left open counts only as unanswered.
- A rate is within one percentage point of the truth, and a period begins with the right calendar month.
- A wording is flagged if it was offered and answered often in the period, and no saved deal of any date has accepted it. No other wording is flagged. Listing the flagged steps on the overview is only tested.
- In every period, the overview is told just which of its steps "All time" flags, and those include each that any period flags. That the advice passes over those, and names the first other step in use, is only tested.
- A step is "Last accepted in" a month just if it was offered and answered often in the period, and was accepted only outside it. The month is the latest in which an accepting deal ended.
- A funnel counts the period's deals by how its clause ended, and those counts add up to its deals. The overview counts the signed, lost and not recorded deals, leaving out any that have only archived clauses.
- From those counts, "Where we bend or lose" picks just the clauses that broke a deal or ended off the ladder, in the order that NOTES.md gives.
- Rewording a position starts an empty tally, on the overview and on the clause's screen. Space around the words doesn't count, and saving the same words again changes nothing.

**Proved of old wordings** (src/deals.stet, src/trails.stet and src/promises.stet):
- An opened report has each offer, in order, in the very wording that was reported, and no rewording changes that. "Deal by deal" has those wordings' titles. Both have the clause's ending, and whether the deal was signed or lost.

**Proved of possible duplicates** (src/duplicates.stet, src/deals.stet, src/trails.stet and src/promises.stet):
- Two deals match if they have the same name and ended at most 30 days apart. The Deals list and "Deal by deal" mark a deal just if the viewer may open both it and a match. So a lawyer's deals are compared only with their own, and only the head is told when two people report one deal.
- An opened report lists just the matches that the viewer may open, each with its lawyer and end date. The latest comes first, and ties go by the lawyer's name. Which name comes first in the alphabet is only tested.
- Matching goes both ways, and no deal matches itself.
- A mark never changes a report, a tally or a flag: all that's proved of those holds for marked deals too.

**Proved of deals' names, notes and terms** (src/promises.stet, src/deals.stet, src/terms.stet, src/trails.stet and src/main.stet):
- Only its lawyer and the head can open a deal, or see it listed by name. It comes with the name of the lawyer who reported it.
- A clause's Terms tab has just the period's deals that ended off its ladder and that the viewer may open, each with its own terms.
- Nine calls read names, notes or terms. Each gives a lawyer the same answer or the same refusal, marks included, whatever a colleague's deal is called and whatever its note and terms say. None of the nine copies them to another table.
- The compiler checks that any other call could read them, or test a guess at them, only by calling one of the nine. No other call does that today. Nothing proves that a new one would keep what it read to itself, so it would need a proof of its own.
- The head can still publish a deal's terms, by adding them to a ladder. The server's files aren't encrypted, and it keeps its answer to a correction, to repeat to that lawyer. That names, notes and terms reach no log or mail is only tested.

**The rest is only tested.** That includes:
- Invitations, and that only the head manages the team.
- That the head's other edits are saved as they were made, such as a new position, a move or the threshold, and that no two clauses have one name.
- The steps' numbers, "Closed on our ladder", "Rounds on average", and the dates and counts in the Deals list.
- The order of the Terms tab, and that no deal is repeated there, in the Deals list or among a deal's matches.
- The refusals' messages.

The tests also cover stale screens, lost replies and crashes. Four deserve a mention:
- src/earlier_release.tests opens the data and the unfinished reports from before deals were signed or lost.
- src/long_text.tests measures the signed-in screens and dialogs in Chromium at a phone's width, with the longest text allowed.
- src/races.tests has people act at once. It begins from every order of their calls, but only samples what happens within each.
- test/large_team.sh has six people report, correct and delete over 2,000 deals on the built server while the head rewords, and compares what they're sent with a plain model. Some deals have the longest terms allowed, and 240 have one name.

## Reading the code

src/ is the server: start at state.stet, which has the data and its rules, and access.stet, which says who may see what. Each claim is at the top of the function that it's about, and those that span several calls are in promises.stet. site/src/ is the page, and starts at app.stet. share/ has what both use. src/busy_team.tests sets up a realistic team for screenshots.

The page uses Stet's look, data_table, sortable, diff_view, icons, dialog, toasts, tabs, menus, tooltips and combobox. The funnels are drawn by hand, since Stet has no part for charts. A report's clauses are added with a Combobox and not a MultiSelect, whose Backspace would remove a clause along with the offers entered for it.

## Putting it online
Stet's pages are experimental, and `stet doc KNOWN.pages` lists their known bugs.

For a hosting service, run `stet release --verify --target x86_64-linux-gnu` and then `stet deploy docker`, which adds a Dockerfile and out/backup. Ship everything in out/, and give it these settings. `stet doc DEPLOY BACKUPS` has the rest.
- HOST=0.0.0.0 serves other machines, and PORT is 8080 by default. HOSTS lists the names that people call it by, separated by commas, such as notes.example.com or a router's nas.lan or nas.fritz.box. The server refuses any other, apart from an address or a local name such as localhost.
- STET_BEHIND_PROXY=https says that a proxy in front of it handles TLS. With no proxy, as on a local network, set it to `none`. Passwords and cookies then travel unencrypted.
- DATA is the folder that it saves in, which has to be on a disk that lasts. After the first start, set DATA_THERE=1, so that it won't start empty if that disk is missing. Back it up with `out/backup --from FOLDER --to NEW_FOLDER`, and never with cp.
- ADMIN_EMAIL and ADMIN_PASSWORD add the head. Use an address that's yours, since its mail can reset the password. If no head can sign in, a new address adds another.
- SMTP is the mail relay's HOST:PORT, and SMTP_LOGIN is user:password@HOST if it needs a login. MAIL_FROM is the sender's address, and SITE_URL is where a mail's links lead.
