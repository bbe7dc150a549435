# Reviews

## 2027-01-08, at 0bdd743

I found two bugs, and both lose unsaved typing. I found no wrong tally, flag or mark, and no call that gives a lawyer a colleague's deal's name, note or terms.

### What I tried
- **On the built server:** a stranger and a colleague on someone else's deal, one report sent three times at once, restarts after a kill, a changed ADMIN_EMAIL, the edges of dates and versions, names in odd spellings and alphabets, and reports of up to 120 clauses with the longest terms.
- **In scenes:** one correction from two devices, a deal that's deleted while it's being corrected, Back while Delete is asking, a lost reply and an outage, a head who is demoted with a screen open, searches and filters, and drafts through a night, a month and a new password. In 247 runs of 24 random steps through the two report forms, a reload, Back and a save each kept what the form showed.
- **In Chromium:** random presses, and 5,000 deals, with which the overview, both lists of deals, a deal and the report's form each opened in under half a second. "Wording history" took 12 seconds with 18 unrelated wordings of 10,000 characters, six of them with over 2,000 lines each. I don't count that as real input.

### Bugs, worst first

**1. An unfinished report is erased when a session ends, though the lawyer never signed out.**
- Input: Ann signs in on March 1 at 09:00. On March 30 at 17:00 she begins a report: "Acme", Lost, Cap with Low and Middle offered, "Off the ladder", and some terms. She closes the tab. At 10:00 the next day she opens the app, is asked to sign in, does so, and goes to "Report a deal".
- Right answer: her report is there to continue, as it is if she does the same a day earlier. NOTES.md says that it "stays on the person's device until it's saved, discarded or canceled, or they sign out". She did none of those, and had no warning that her session would end.
- What it did: the form is blank, and the draft is gone from the device. All that she's told is "Your last change may not have been saved before you left. Please check."
- It also happens if she leaves the tab open and reloads it that morning, and on any day if she changes her password on another device. It doesn't if she signs in again in the open tab without reloading. A session lasts 30 days however much it's used, so this can happen to everyone once a month. I saw it in Chromium too. In a scene, `scenarios.move_clock(24h * 29 + 8h)` before the report and `17h` after it give those times.

**2. Trying "None was accepted" erases the terms that were typed.**
- Input: Ann corrects Fir, the "Not recorded" deal in src/earlier_release.tests. She picks Signed and "Off the ladder", and types terms. She picks "Not recorded" and "None was accepted", and then Signed and "Off the ladder" again.
- Right answer: her terms are still there, as they are after any other ending. NOTES.md says that "the form keeps them while another ending is chosen, until it's saved".
- What it did: the box is empty, with no notice. Only deals from before signed and lost have this choice.

### For the owner to decide
I saw each of these. Most are gaps that NOTES.md or an earlier closing note already names.
- **Should a lawyer be able to take a name that looks just like a colleague's?** Bo can rename himself "аnn", with a Cyrillic а, as NOTES.md allows. He can also use "nna" after the invisible U+202E, which needs no other alphabet. With that, the head's Deals list shows his deals as by "ann", just like Ann's. A name that's only a soft hyphen is taken too.
- **Should more spellings be one name?** "O'Neil" and "O’Neil" don't match, nor do a hyphen and a non-breaking one, nor the Turkish "IŞIK" and "Işık". So a deal that's typed once and pasted once can count twice, with no warning, refusal or mark, even for one lawyer on one date.
- **Is it enough that only the head sees a match between two lawyers?** Ann and Bo each report Acme. Ann sees no mark, and Low is 2 of 2 until the head notices. This is the open question in NOTES.md. I agree that marking it for her would break SPEC.md.
- **Should removing a head point out whom they let in?** A deputy head invites a second address of their own as a head, and joins with it. After the deputy is disabled, that account still reads every deal's name.
- **Should a demoted head's drafts be erased?** A head edits Ann's terms in "Add to the ladder", presses Escape, and is made a lawyer. That clause's screen still quotes the edited terms to them, on that device, which rule 3 has no exception for.
- **Should "Keep mine" keep the ending as well as the terms?** Ann edits a clause's terms on her laptop, and saves "Broke the deal" for it on her phone. The laptop switches to that ending, hides her terms, and asks about "Reasons terms". After "Keep mine" and Save, the deal has no terms at all.
- **Does a very large report have to be correctable?** One with 100 clauses of 10,000-character terms, or 40 in Chinese, is saved, but a correction of just its note gets "the request is too large".

## 2027-01-08, at f100d0c

I found no new bug. The code hasn't changed since the review above, so its two bugs and its questions stand, and I looked elsewhere.

### What I tried
All of it was on the built server, with the page in Chromium, unless it says "in scenes".
- **Accounts and mail:** invitations that are repeated, disabled or expired (that one in scenes), a reset link for someone who is then disabled, and restarts after the first head is demoted or disabled. A mail relay refused or stalled on some addresses among good ones, and was down across a restart. The good ones all got their mail.
- **Privacy:** Bo taking over Ann's browser while she has tabs open, a session that ends under an open dialog, Bo and a stranger replaying Ann's correction with its key, and calls from another site's page. Bo's open overview is sent nothing when Ann renames a deal.
- **Forms:** double clicks, dragging and keys among the offers, terms that are only Unicode spaces, typing during a slow save, and a restart of the browser. In scenes, I edited a form after its reply was lost, reworded from two places, and began a report beside yesterday's draft. Nothing was saved twice, or lost without a notice.
- **Screens:** filters on names with punctuation, "Wording history" with moved and joined paragraphs and with Chinese, four other locales, and five screens at widths from 320 to 900 pixels.
- **Data:** each of the store's files cut short, changed or removed, a linked folder, and two servers on one folder. The server either had every deal or refused to start, except that a log that's cut short after a kill is taken for a crash, and the server's log says so. I also upgraded from 8e083bc with its pages open. They were told to reload, and overwrote nothing.
- **Size:** 10,000 deals from 30 lawyers, over 60 clauses. The overview opened in 0.7 seconds, and a Terms tab with 25 MB of terms in 1.2. Thirty open overviews kept up with new reports.
- **Not tried:** backups. `stet release` passes, but `stet deploy docker` and `--verify` need tools that this copy of Stet doesn't have.

### For the owner to decide
I saw each of these, and no rule forbids them. The first matters most.
- **Should the advice ever point to a step that's flagged in a longer period?** Law has A, B and C. Twenty deals of ten months ago offered all three, and five of this month offered A and C. Every one accepted C. "All time" flags A and B, and says to go straight to C. "Last 3 months" flags only A, and says "The team might go straight to “B”", though B has been refused 20 times and never accepted.
- **Is it safe enough to run with no proxy, as README.md offers?** At an address such as http://nas.lan, a second tab of "Report a deal" takes over the report that's being typed in the first, and says only "You typed this earlier". If Ann presses that notice's Discard to start on another deal, her first tab is blank too, and the report is gone. On localhost, the second tab starts blank and says that the report is in another tab.
- **Should the head be told when an invitation can't be delivered?** If the relay refuses the address, or can't take one such as Jörg@example.com, the invitation still succeeds, and Team says "Invited". Only the server's log says that it gave up.
- **Should a stranger be able to end an invitation's link?** An hour after Cy is invited, anyone can enter Cy's address under "Forgot your password?". The first link then stops working, though its mail promises a week. Cy is mailed another, which works.
- **Should a clause's exact name come first in the search for one?** If "Termination for convenience" was written before "Term", typing "Term" and Enter adds the former to the report.
- **Should every search find what its table shows?** "Dec" finds December's deals in the Deals list, but none in the Terms tab, which shows the same dates. In Team, "Active" finds nobody.
