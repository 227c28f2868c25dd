# Notes

## Rules that must always hold

1. A piece counts as a first-time pass only if all four stations passed it and it was never repaired.
2. A piece with any number of defects is one failed piece, and every scrapped piece has at least one.
3. Each repair cost is charged once, in full, to the station that caused the defect.
4. A station is blamed for missing a defect only if the defect was already there, and its present type was on the checklist by which the station passed the piece.
5. A buyer sees the final inspections of their own orders, and nothing else.
6. No piece skips a station, and a recorded check is never lost or undone.
7. Once a token has been revoked or replaced, nothing more is saved with it.
8. A report or a list of pieces never ignores part of its query.
9. Without `min_checked`, every piece that the filters pick is in exactly one row of a comparison, so the rows' counts and costs add up to those of the yield and escapes reports.
10. `running_percent` is never below `percent`, equals it when no piece is pending, and is 100 only if no piece failed.
11. An order's progress counts no piece twice, and its `ready` is the number of its final inspections that passed.
12. A check that names its attempt or its checklist is saved with exactly those, or not at all.
13. Each change to a defect, or to a piece's model, lot or order, is recorded once with who made it, and that record is never altered or lost.

## Other rules

### Checks and corrections

- A piece is repaired where its defect was caught, and that station checks it again. A check for repair can't take a piece past 2,000 defects, but the piece can still be passed or scrapped.
- A scrapped piece's loss is entered as its defects' repair cost. A scrapping with no new defect adds no cost or blame, so a supervisor corrects the cost of a defect that's already recorded.
- A station has one checklist for all models, which starts empty, and it may report a defect that isn't on that. Setting a checklist gives it a new `id`, even if its types are the same, and alters no report.
- A check that leaves out `attempt` or `checklist_id`, or sends null, gets the next attempt or the present checklist.
- A check gets the first of these refusals that applies: 400 `no_defect`, `origin_too_late` or `unknown_defect_type`, and then 409 `off_the_line`, `wrong_station`, `too_many_defects`, `wrong_attempt` or `checklist_changed`. A defect's correction also gets `origin_too_late` ahead of `unknown_defect_type`.
- After a correction, the history, the reports, the final inspections and the orders' progress read as if the new values had been entered at first. A retry of a check still gets its first reply.
- Corrections are listed oldest first, with their old and new values, `supervisor_id` and `corrected_at`. A `PATCH` that changes nothing adds none. A piece's list begins at the upgrade that added it, and an older build that's still running gets 500 for a change that it wouldn't record.

### Reports

- A piece fails at its first defect, and a clean piece that's still on the line is `pending`. A station's own yield counts the pieces that it checked, and a failure there is one that it caught, wherever that began. `percent` is null if no piece has passed or failed.
- `running_percent` multiplies a share for each station: of the pieces that it has checked and that no earlier station failed, those that it passed at the first attempt. A station with no such pieces is left out.
- Split by model or lot, causes still make one ranking. Those of the same cost go by origin, type, model and lot, each from Z to A.
- A piece's day is the one on which it was registered, in Vietnam's time, and its week is the Monday on or before that. `from` and `to` go by that day and include both ends, and a report covers all of those pieces' checks.
- A comparison has a row for each combination that has any of the picked pieces, checked or not. Its `cost_per_piece` is rounded down, and is null if none was checked.
- A comparison's `yield` and `cost_per_piece` orders go by the figure as it's shown, put null last, and break ties as `name` does. That goes by week, then model, then lot, byte for byte.
- Each copy of the server runs four reports at a time. Another waits up to 20 s for its turn, and then gets 503. With a million pieces in 2,000 lots, any page of a comparison comes within a request's 30 s.

### Orders

- A final inspection is any check at finishing, failed ones included. A buyer sees the names of the defects that it found, and no costs, causes, lots or inspectors.
- An order's progress goes by the latest check of each piece that's on it now: `ready` if finishing passed it, `in_repair` if it was sent for repair, and `scrapped` if it was scrapped. Any other piece is in none. A buyer's numbers go by finishing's checks alone, and the factory's by every station's. They don't wait for a report's turn.
- An order's id is a random number of up to 15 digits, and a buyer isn't shown `buyer_id`. Orders are listed oldest first, by `added_at`. Those from before that field have the time of the upgrade, and small ids.

### Requests and tokens

- The four reports and `GET /pieces` answer 400, with the parameter's name in `field`, if a filter has no value or the route doesn't take that exact name. A parameter with no name gets 400 with no `field`, and a stray `&` isn't a parameter. 401 and 403 come first. Other routes ignore a parameter that they don't take.
- The comparison answers the same way to a missing `by`, to an empty or invalid `by`, `sort` or `min_checked`, and to a `sort` or a `min_checked` that's sent twice. `min_checked` goes from 0 to a billion.
- While nothing is being saved, a list's pages give each row once. An empty `after` asks for the first page. One from another `sort` gets 400, but one from another `by` goes on from that place in the order, and may skip rows.
- Costs are whole đồng, from 0 to a billion for each defect. A request's body has at most 64 KiB.
- Serials, models, lots and defect types' codes have 1 to 64 of A-Z, 0-9, `-`, `_` and `.`, and begin with a letter or a digit.
- A new name or reference has 1 to 200 characters, and can't be all Unicode white space, which includes a no-break space but not a zero-width character. It's kept byte for byte, so `PO-1`, `po-1` and `PO-1 ` are three orders.
- An account's writes take turns, and revoking or replacing its token waits for the one that's being saved. A buyer's read that had already begun may still be answered.
- ADMIN_TOKEN signs in as account 1, and can only be revoked by changing that setting. That account has no other token, and a request to revoke or replace its token gets 409.
