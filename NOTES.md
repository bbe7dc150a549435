# Notes

## Open questions
None.

## Rules that must always hold
Who may see and do what:
1. Someone who isn't signed in sees nothing of the playbook or the deals. Nobody gets in without an invitation from someone who is still a head.
2. Everyone on the team sees every clause, every wording and every funnel.
3. A deal's name, note and terms off the ladder are seen only by the lawyer who reported it and by the head. Nothing that a lawyer is shown or sent depends on a colleague's deal's name, note or terms, apart from a position that the head has saved. So a lawyer is never told that their deal matches a colleague's.
4. Only the head changes the playbook, chooses when a step is flagged, and manages the team.
5. Nobody reports a deal in someone else's name, or is given a name that someone else on the team has. The head can report deals as any lawyer does.
6. Only the lawyer who reported a deal can correct it. They or the head can delete it.

Reports:

7. A report is saved just as its lawyer sent it, except that terms are saved only with "Off the ladder". It names only wordings that its clause has had, each of them once, and names each clause once.
8. What was accepted is one of the things that were offered, or nothing.
9. Nobody reports a deal that hasn't ended yet.
10. Every new report says whether its deal was signed or lost, and how each clause ended: on the ladder, off the ladder, broke the deal, or left open. A deal that has said so never becomes "Not recorded".
11. Every clause of a signed deal was agreed, on the ladder or off it.

Rates:

12. A position's rate counts only the deals where it was actually offered. The last offer in a clause that was left open went unanswered, and doesn't count toward its wording's rate, flag or "Last accepted" note.
13. Rewording a position starts a fresh tally.
14. Old reports keep the old wording. No wording is ever changed or removed, and no clause is removed.
15. A wording is flagged just when it was offered and answered often in the period shown, and no saved deal of any date has accepted it. So one that any saved deal has accepted is never flagged, in any period. A deal that accepted an earlier wording doesn't clear the current one.
16. A clause's endings add up to its deals, in every period.

Possible duplicates:

17. Matching goes both ways, and no deal matches itself.
18. A mark never changes a report, a tally or a flag.

Advice:

19. The advice never points to a step that any period flags.

Unfinished work:

20. An unfinished report, correction, clause or wording isn't lost to a change of ending, or to a sign-in that expires or is ended from elsewhere. Only its author is shown it, and choosing "Sign out" erases all of theirs from the device.

Size:

21. Terms within the limit never make a report too large to correct.

## Other rules that a user would notice
- "Often" is 5 deals, until the head chooses another number.
- There may be several heads, and each sees every deal's name.
- A deal that's reported twice counts twice, until someone deletes one.
- Two saved deals match if they have the same name and ended at most 30 days apart, whatever their clauses and whether they were signed or lost. A deal is marked "Possible duplicate" for someone who may open both it and a match. So a lawyer sees no mark on a colleague's deal, and none because of one.
- The mark is in the Deals list, which can be filtered by it, on the deal's screen, and in a clause's "Deal by deal", even if the match is outside the period or doesn't have the clause. It follows each report, correction and deletion, and can't be dismissed.
- A deal's screen lists its own matches, and not theirs. The latest end date comes first, and ties go by the lawyer's name from A to Z, without regard to case or accents.
- A position's title is part of its wording, so changing either is a rewording. Space around them doesn't count. Going back to earlier words is a rewording too.
- An earlier wording can still be reported, since a deal may have been under way when it changed. It counts toward that wording's own tally. A deal may also name a wording that was written after it ended, and counts in that wording's tally. The form warns first if that's a rewording.
- Positions can be offered in any order, and any offer may be the accepted one, since the other side can come back to an earlier one.
- Neither signed or lost nor a clause's ending has a default. A lost deal allows all four endings, and any number of its clauses may have broken it. An acceptance in a lost deal counts like any other.
- Switching a form to Signed keeps what was entered, and asks again for each ending that no longer fits. Switching back to Lost brings those endings back.
- Terms off the ladder can't be blank or over 10,000 characters. The form keeps them while any other ending is chosen, until it's saved or their clause is removed.
- The terms that a report saves may total 100,000 characters. Terms that were typed under another ending don't count. A larger report that's already saved still opens and counts, and can be deleted, but a correction has to bring it within the limit.
- A report from before deals were signed or lost is "Not recorded". Its accepted clauses are on the ladder, and its others have a fifth ending, "Not recorded". A correction may leave it so, with the old choices, and otherwise has to give every clause one of the four endings.
- A step shows how many of its offers went unanswered, and its bar leaves them out. If all of them did, it has no rate, and isn't called "Not offered". They still count in "Rounds on average".
- Each funnel shows how many of its deals ended each way, and the overview splits "Deals reported" into signed, lost and not recorded. A count of "not recorded" is left out while it's 0.
- "Where we bend or lose" lists the clauses that broke a deal or ended off the ladder in the period: most deals broken first, then most off the ladder, then the funnels' order.
- "Closed on our ladder", and "Clauses accepted" in the Deals list, count only the clauses that ended on the ladder, whether the deal was signed or lost.
- A clause's tab of terms has those of the period that the viewer may read, latest end date first. The head can add any of them to the ladder, after editing them and being warned that everyone will see them. The new position goes last, with an empty tally, and has no tie to the deal, which stays off the ladder.
- A position that the head marks as skipped keeps its place and its tally, and leaves the list of steps to look at. One that's retired leaves the ladder, and its tally stays in the clause's history. Either can still be reported, and can be brought back.
- In every period, the advice on a flagged step names the first later step that's in use and that "All time" doesn't flag. If there's none, it says that there's no better step.
- If a step's current wording was offered and answered often in the period, and accepted only before it, the overview and the clause's funnel say "Last accepted in" the latest month in which an accepting deal ended. The step has no warning color and isn't among the steps that only add a round, and the advice on a flagged step may point to it.
- An archived clause leaves the overview and its figures, and can't be added to a report. Reports that already have it keep it.
- No two clauses have the same name. A lawyer can't report two deals with the same name and the same end date. These names, and people's, are compared without regard to case, the amount or kind of space, or invisible characters, and README.md lists the quotes and dashes that count as one. Accents count, and so does a look-alike letter from another alphabet.
- Names are shown as typed. Two saved names that count as one both stay, and the usual refusal applies when either is next edited. Such deals are marked like any others.
- While the name in a report or a correction matches another of that person's own deals, the form warns beside the name, with the end date of the latest such deal and a link to it. The report can still be saved, since a renewal may have the same name. A deal never warns of itself, and nobody, the head included, is warned of a colleague's deal.
- Both forms refuse a date later than today on the lawyer's own device, as it is when they save, and keep what was typed. A correction that leaves the saved date alone isn't refused for it. The server takes any day from 2000 on that has begun somewhere in the world.
- Rates are rounded to a whole percent, but only "never" shows as 0%, and only "always" as 100%. A wording that nobody has offered has no rate.
- A period goes by the calendar months in which deals ended, in UTC, and includes the current one. Counts and rates go by the period that's shown.
- In a clause's list of deals, a colleague's deal shows only its month, whether it was signed or lost, its offers and the clause's ending.
- An unfinished report, correction, clause or wording stays on the person's device until it's saved, discarded or canceled, they choose "Sign out", or it has gone unopened for six months. It outlasts a new release, a password reset and someone else's sign-in there. A report that was begun on an earlier day waits for "Continue here". Escape closes a dialog and keeps it.
- Whatever people type wraps, up to its longest allowed length, so no screen or dialog scrolls sideways on a phone 390 pixels wide. A wording is cut short in the list of offers to pick from, and so is a long name in the top bar.
- Someone who is disabled can't sign in, and their reports still count. Their name stays taken.
- Demoting or disabling a head withdraws the invitations that they sent and nobody has accepted, and any whose sender isn't recorded. Whoever has already joined stays.
