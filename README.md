# How Far We Had to Bend

This is a web app that shows a company's legal team which fallback positions close deals, and which only add a round.

The head of the team writes a playbook of contract clauses. Each has a ladder of positions, from the favorite to the last resort. After a deal, its lawyer reports what they offered and how each clause ended. The app draws a funnel for every clause, and flags the steps that are often offered and never accepted. Everyone sees the funnels, but only a deal's lawyer and the head see its name, its note and any terms that were agreed off the ladder.

## From an empty start to a flagged step

You need Stet, and Node 22.15 or later. Run this in the project's folder:

    ADMIN_EMAIL=head@example.com ADMIN_PASSWORD=a-long-password stet run --watch

1. Open http://127.0.0.1:8081, and sign in with that address and password. You're the head.
2. Under **Playbook**, choose **Add a clause**. Name it "Liability cap", and choose **Add clause**.
3. Choose **Add a position**. Give it the title "One year" and the wording "Liability is capped at one year's fees.", and choose **Add position**. Add "Two years" in the same way.
4. It takes five deals to flag a step, so lower that for now. Under **Funnels**, choose **Change the threshold**, enter 1, and choose **Save**.
5. Choose **Report a deal**. Name it "Acme", choose **Signed**, and add "Liability cap" as a clause that you negotiated.
6. Pick "One year" and then "Two years" as your offers. Under **On the ladder**, pick "Two years" as the one that was accepted, and choose **Save report**.
7. Go back to **Funnels**. "One year" was accepted in 0 of 1 deals and "Two years" in 1 of 1, so the screen says:

> **Liability cap: One year**
>
> It took a round in 1 deal, and closed none. The team might go straight to “Two years”.

To bring in your lawyers, invite them under **Team**. `stet run` prints each invitation instead of mailing it. The app saves everything in the folder data/.

## What's proved and what's only tested

`stet prove --thorough` proves claims about what the server saves and answers. These are the main ones:

- Only a head changes the playbook. Only a deal's lawyer writes its report, and only they or a head delete it.
- A report is taken just if it follows the rules on dates, offers, endings, repeats and the size of terms. It's saved as it was sent, apart from terms under another ending, and changes no other report.
- No wording is ever changed or removed. An old report opens with the words that it offered, and a rewording starts an empty tally.
- A wording's rate counts just the period's deals in which it was offered and answered, and is within one percentage point of the truth.
- A wording is flagged just if it was offered and answered often in the period, and no deal of any date has accepted it.
- A deal is marked as a possible duplicate just if the viewer may open both it and a match.
- Nine calls read deals' names, notes and terms, and no other call can read them except through those. Each of the nine gives a lawyer the same answer or refusal, whatever those say in a colleague's deal.

The proofs trust Stet's store, and say nothing of a call that crashes or of how long one takes.

Everything that the page does is only tested, which includes choosing the step that the advice names and keeping unfinished work. So are signing in, invitations, which spellings are the same name, and the figures "Closed on our ladder" and "Rounds on average". It's also only tested that nothing private reaches a log or a mail, and that any report within the limits is small enough to correct. `stet test --thorough --scripts` runs the tests, some of which need Chromium. They cover crashes, lost replies, people who act at once, an earlier release's data, and a team with over 2,000 deals.

## Limits

Size and privacy:

- A report's terms may have 10,000 characters in a clause, and 100,000 in all. The server turns away a request of over 2 MB, or 5 MB for a report.
- The server's files aren't encrypted. Nor is unfinished work, which stays in the browser until its author chooses "Sign out", so on a shared device the browser's own tools could show it.
- A head who is made a lawyer still sees, on their own device, any draft that they began from a colleague's terms.
- When two lawyers report the same deal, only a head is told, and it counts twice until one report is deleted.

Names and searches:

- A lawyer can take a name that looks just like a colleague's, by using a Cyrillic letter or a character that reverses text, or a name that's only a soft hyphen.
- Some spellings of one name count as two, such as the Turkish "IŞIK" and "Işık", or a hyphen and a minus sign, so such a deal can count twice with no warning.
- The search for a clause doesn't put an exact name first, so typing "Term" and Enter may add "Termination".
- A table's search doesn't find all that the table shows, such as "Dec" in the Terms tab or "Active" in Team. It also finds the dash U+2015 only as itself.

The team:

- Removing a head doesn't point out whom they let in, so a second account that they joined with keeps its access.
- The head isn't told when an invitation can't be delivered, and only the server's log says so.
- A stranger can end an invitation's link by entering its address under "Forgot your password?", though the invited person is then mailed a new one.

The page:

- If a lawyer edits a clause's terms on one device and saves another ending on a second, the first takes that ending too, and saving there drops the terms.
- Over plain HTTP, except on localhost, a second tab of "Report a deal" takes over the report in the first, and discarding it there empties both.
- At about 780 pixels wide, the head's avatar overlaps "Team" in the top bar.

## Reading the code

NOTES.md has the app's rules, and AGENTS.md says how to keep them. The server is in src/. Start at state.stet, which has the data, and access.stet, which says who may see what. Each claim is at the top of the function that it's about, and those that span several calls are in promises.stet. The page is in site/src/ and starts at app.stet, and share/ has what both use.

The page is built from Stet's own parts, with two exceptions. The funnels are drawn by hand, since Stet has no part for charts. A report's clauses are added with a Combobox and not a MultiSelect, whose Backspace would remove a clause along with its offers.

## Putting it online

Stet's pages are experimental, and `stet doc KNOWN.pages` lists their known bugs.

For a hosting service, run `stet release --verify --target x86_64-linux-gnu` and then `stet deploy docker`, which adds a Dockerfile and out/backup. Ship everything in out/, and give it these settings. `stet doc DEPLOY BACKUPS` has the rest.
- HOST=0.0.0.0 serves other machines, and PORT is 8080 by default. HOSTS lists the names that people call it by, separated by commas, such as notes.example.com or a router's nas.lan or nas.fritz.box. The server refuses any other, apart from an address or a local name such as localhost.
- STET_BEHIND_PROXY=https says that a proxy in front of it handles TLS. With no proxy, as on a local network, set it to `none`. Passwords and cookies then travel unencrypted.
- DATA is the folder that it saves in, which has to be on a disk that lasts. After the first start, set DATA_THERE=1, so that it won't start empty if that disk is missing. Back it up with `out/backup --from FOLDER --to NEW_FOLDER`, and never with cp.
- ADMIN_EMAIL and ADMIN_PASSWORD add the head. Use an address that's yours, since its mail can reset the password. If no head can sign in, a new address adds another.
- SMTP is the mail relay's HOST:PORT, and SMTP_LOGIN is user:password@HOST if it needs a login. MAIL_FROM is the sender's address, and SITE_URL is where a mail's links lead.
