# Notes

## Open questions
None.

## Rules that must always hold
Who may see and do what:
1. Someone who isn't signed in sees nothing of the playbook or the deals. Nobody gets in without an invitation from someone who is still a head.
2. Everyone on the team sees every clause, every wording and every funnel.
3. A deal's name, note and terms off the ladder are seen only by the lawyer who reported it and by the head. Nothing that a lawyer is shown or sent depends on those of a colleague's deal, apart from a position that the head has saved.
4. Only the head changes the playbook, chooses when a step is flagged, and manages the team. There may be several heads, and "the head" means any of them.
5. Nobody reports a deal in someone else's name, or is given a name that someone else on the team has. The head can report deals as any lawyer does.
6. Only the lawyer who reported a deal can correct it. They or the head can delete it.

Reports:

7. A report is saved just as its lawyer sent it, except that terms are saved only with "Off the ladder". It names only wordings that its clause has had, each of them once, and names each clause once.
8. What was accepted is one of the things that were offered, or nothing. Offers can come in any order, and any of them may be the accepted one.
9. Nobody reports a deal that hasn't ended yet. The forms go by today on the lawyer's device as they save, unless a correction leaves the date alone. The server takes any day from 2000 on that has begun somewhere in the world.
10. Every new report says whether its deal was signed or lost, and how each clause ended: on the ladder, off the ladder, broke the deal, or left open. Neither has a default. A deal that has said so never becomes "Not recorded".
11. Every clause of a signed deal was agreed, on the ladder or off it. A lost deal's clauses may each have any of the four endings.

Rates:

12. A position's rate counts only the deals where it was actually offered, whether they were signed or lost. The last offer in a clause that was left open went unanswered, and doesn't count toward its wording's rate, flag or "Last accepted" note.
13. Rewording a position starts a fresh tally. That's any change to its title or its text, even back to earlier words, but not to the space around them.
14. Old reports keep the old wording. No wording is ever changed or removed, and no clause is removed.
15. A wording is flagged just when it was offered and answered often in the period shown, and no saved deal of any date has accepted it. A deal that accepted an earlier wording doesn't clear the current one.
16. A clause's endings add up to its deals, in every period.

The rest:

17. **Duplicates.** Two different deals match each other if they have the same name and ended at most 30 days apart. A deal is marked "Possible duplicate" just for someone who may open both it and a match, whatever period or clause is shown. A mark can't be dismissed, and never changes a report, a tally or a flag.
18. **Advice.** In every period, the advice on a flagged step names the first later step that's in use and that no period flags. If there's none, it says that there's no better step.
19. **Unfinished work.** An unfinished report, correction, clause or wording stays on the device until it's saved, discarded or canceled, or has gone unopened for six months, or its author chooses "Sign out", which erases all of theirs. So it outlasts a refusal, Escape, a new release and a sign-in that ends in any other way, and a clause's terms outlast a change of ending, until the clause is removed. Only its author is shown it, and a report from an earlier day waits for "Continue here".
20. **The size of terms.** A report or a correction is refused if the terms that it would save are blank, or over the limits that README.md gives. Terms within those limits never make a report too large to correct. A larger report that's already saved opens and counts, and can be deleted or corrected to fit.

## Other rules that a user would notice
The playbook:
- A position that the head marks as skipped keeps its place and its tally, and leaves the list of steps to look at. One that's retired leaves the ladder, and its tally stays in the clause's history. Either can be reported, and can be brought back.
- An archived clause leaves the overview and its figures, and can't be added to a report. Reports that already have it keep it.
- A clause's tab of terms has those of the period that the viewer may read, latest end date first. The head can add any of them to the ladder, after editing them and being warned that everyone will see them. The new position goes last, with an empty tally, and has no tie to the deal.

Reporting:
- Any of a position's wordings can be reported, and counts toward its own tally. The form warns of a rewording that was written after the deal ended.
- Switching a form to Signed asks again for each ending that no longer fits, and switching back to Lost brings those endings back.
- A report from before deals were signed or lost is "Not recorded". Its accepted clauses are on the ladder, and its others have a fifth ending, "Not recorded". A correction may leave it so, with the old choices, and otherwise has to give every clause one of the four endings.

Names:
- Names of deals, clauses and people are shown as typed, and compared without regard to case, the amount or kind of space, or invisible characters. ‘ and ’ count as ', “ and ” count as ", and the hyphens and dashes U+2010 to U+2015 count as -. Accents count.
- No two clauses have the same name, and no lawyer has two deals with the same name and end date. Two that were saved before their names counted as one are refused when either is next edited.
- While a form has the name of another of that person's own deals, it warns beside the name, with the end date of the latest such deal and a link to it. The report can be saved, since it may be a renewal.

What the screens show:
- A period goes by the calendar months in which deals ended, in UTC, and includes the current one. Counts and rates go by the period that's shown.
- Rates are rounded to a whole percent, but only "never" shows as 0%, and only "always" as 100%. A step shows how many of its offers went unanswered, and its bar leaves them out. A wording with no answered offer has no rate, and is "Not offered" if it has no unanswered one either.
- If a step's current wording was offered and answered often in the period, and accepted only before it, its funnel says "Last accepted in" the latest month in which an accepting deal ended.
- Each funnel shows how many of its deals ended each way, and the overview splits "Deals reported" into signed, lost and not recorded. A count of "not recorded" is left out while it's 0.
- "Closed on our ladder", and "Clauses accepted" in the Deals list, count only the clauses that ended on the ladder. "Rounds on average" counts every offer, answered or not.
- "Where we bend or lose" lists the clauses that broke a deal or ended off the ladder in the period: most deals broken first, then most off the ladder, then the funnels' order.
- In a clause's "Deal by deal", a colleague's deal shows only its month, whether it was signed or lost, its offers and the clause's ending.
- The mark on a possible duplicate is in the Deals list, which can be filtered by it, in "Deal by deal" and on the deal's screen. That screen lists the deal's own matches, latest end date first, and then by the lawyer's name from A to Z, without regard to case or accents.
- Whatever people type wraps, so no screen or dialog scrolls sideways on a phone 390 pixels wide. A wording is cut short in the list of offers to pick from, and so is a long name in the top bar.

The team:
- Someone who is disabled can't sign in, but their reports count and their name stays taken.
- Any head can demote or disable another. That withdraws the invitations that they sent and nobody has accepted, and any whose sender isn't recorded.
