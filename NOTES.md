# Notes

## Rules that must always hold

1. A piece counts as a first-time pass only if all four stations passed it and it was never repaired.
2. A piece with several defects is one failed piece.
3. Each repair cost is charged once, in full, to the station that caused the defect.
4. A station is blamed for missing a defect only if the defect was already there, and its present type was on the checklist by which the station passed the piece.
5. A buyer sees the final inspections of their own orders, and nothing else.
6. No piece skips a station, and a recorded check is never lost or undone.
7. Once a token has been revoked or replaced, nothing more is saved with it.
8. Every scrapped piece has at least one recorded defect, and is one failed piece.
9. A report or a list of pieces never ignores part of its query.
10. Without `min_checked`, every piece that the filters pick is in exactly one row of a comparison, so the rows' counts and costs add up to those of the yield and escapes reports.
11. `running_percent` is never below `percent`, equals it when no piece is pending, and is 100 only if no piece failed.
12. An order's progress counts no piece twice, however many checks or defects it has had.
13. An order's `ready` is the number of its final inspections that passed.
14. A check that names its attempt or its checklist is saved with exactly those, or not at all.
15. Each change to a defect, or to a piece's model, lot or order, is recorded once with who made it, and that record is never altered or lost.

## Other rules

- A piece fails at its first defect, and passes only once finishing has passed it. A clean piece that's still on the line is left out of the yield's `percent`, and counted as pending.
- The station that caused a defect is also blamed for missing it, if its checklist covered the defect and its own check passed the piece.
- A final inspection is any check at finishing, failed ones included. A buyer sees the names of the defects that it found, and nothing of earlier checks, costs, causes, lots or inspectors.
- A piece is repaired where its defect was caught, and that station checks it again. It never goes back up the line.
- A piece is awaiting repair when its latest check sent it for repair. The station that made that check may scrap it with an empty `defects`, which adds no defect, cost or blame. Any other scrapping with no defect gets 400 `no_defect`, even at the wrong station or off the line.
- A check's last two refusals are `wrong_attempt` and then `checklist_changed`, so any other comes first.
- Setting a checklist gives it a new `id`, even if its types are the same. A check that names the last one then gets `checklist_changed`.
- Every defect that a check lists is a new one, with its own cost and blame, even if it's listed again after a repair or in a scrapping.
- A scrapped piece is a failed piece. Its loss is entered as its defects' repair cost. For a defect that's already recorded, a supervisor corrects that cost.
- The inspector names each defect's origin, which can't be after the station that caught it. A station may report a defect that isn't on its checklist.
- A station has one checklist for all models, which starts empty. Blame goes by the one that it had when it passed the piece, so a later change alters no report.
- A check can't be withdrawn, even if it was made by mistake. A supervisor can correct a defect's type, origin and cost, and the piece stays failed.
- Once a defect's type is corrected, the history, the reports and the final inspections read as if the inspector had picked that type. A retry of the check still gets its first reply.
- A station's own yield counts the pieces that it checked, and a failure there is one that it caught, wherever that began.
- `running_percent` multiplies a share for each station: of the pieces that it has checked and that no earlier station failed, those that it passed at the first attempt. A station with no such pieces is left out.
- Percentages are rounded down to two places, once. `percent` is null if no piece has passed or failed, and `running_percent` if none has been checked.
- A cause is a type of defect together with its origin. Split by model or lot, causes still make one ranking, so filter to rank within one.
- `from` and `to` pick pieces by the day that they were registered, in Vietnam's time, and include both ends. A report then covers all of those pieces' checks.
- A comparison has a row for each combination that has any of the pieces that the filters pick, checked or not. A piece goes by its present model and lot, and its week is the Monday on or before the day that it was registered, in Vietnam's time.
- A comparison's `yield` and `cost_per_piece` orders go by the figure as it's shown, put null last, and break ties as `name` does. That goes by week, then model, then lot, and compares models and lots byte for byte.
- All the figures on a comparison's page are from one moment. While nothing is being saved, its pages give each row once.
- A query's parameter with no name, as in `?=L7`, gets 400 from a report or a list of pieces, with no `field`. A stray `&` isn't a parameter.
- Each copy of the server runs four reports at a time, comparisons included. Another waits up to 20 s for its turn, and then gets 503.
- With a million pieces in 2,000 lots, any page of a comparison comes within the 30 s that a request has.
- A check for repair gets 409 if it would take its piece past 2,000 defects. The piece can still be passed or scrapped.
- Costs are whole đồng, from 0 to a billion for each defect.
- Serials, models, lots and defect types' codes have 1 to 64 of A-Z, 0-9, `-`, `_` and `.`, and begin with a letter or a digit. Names and references have 1 to 200 characters. A request's body has at most 64 KiB.
- A new name or reference gets 400 if it has nothing but spaces, tabs and line breaks. Those are Unicode's white space, so a no-break space is one and a zero-width character isn't. Any other name is kept byte for byte, and a blank one that's already saved still shows.
- An order's id is a random number of up to 15 digits, so that it doesn't count other buyers' orders. Orders are listed oldest first, by `added_at`. Those from before that field have the time of the upgrade, and keep the small ids that a counter gave them.
- References are compared byte for byte, so `PO-1`, `po-1` and `PO-1 ` are three orders.
- If a piece is moved to another order, its final inspections go with it, and it counts in that order's progress.
- A piece's list of corrections begins at the upgrade that added it, and earlier changes are unknown. An older build that's still running then gets 500 for such a change, since it wouldn't record it.
- An order's progress goes by each piece's latest check: `ready` if finishing passed it, `in_repair` if it was sent for repair, and `scrapped` if it was scrapped. Any other piece is in none.
- A buyer may not learn of repairs or scrappings before finishing, so their progress goes by finishing's checks alone.
- An order's three numbers are from one moment, and don't wait for a report's turn.
- An account's writes take turns, and revoking or replacing its token waits for the one that's being saved. A buyer's read that had already begun may still be answered.
- An idempotency key is remembered for a day.
- ADMIN_TOKEN signs in as account 1, and can only be revoked by changing that setting. That account has no other token, and a request to revoke or replace its token gets 409.
