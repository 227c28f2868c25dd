# Reviews

## 2027-01-07, at bf1b53b

No bug was found.

### What was tried

All of this ran against the built server, on Postgres 15.

- **Two copies at once.** Twelve callers checked, scrapped, moved and corrected 500 pieces and changed checklists, while one copy was killed seven times. Every check that was acknowledged was saved once, and no other was. The four reports and the final inspections then agreed with a model written for this review, under four filters, with every split and sort, and in short pages. So did the orders' progress.
- **Repeats and strangers.** Keys were repeated and reused, the database's connections were cut during 400 retried checks, tokens were revoked during writes, and two admins revoked each other. A buyer and a caller with no token asked for the factory's records and another's order.
- **Odd input.** NUL, emoji and array syntax in names, the code `NULL`, repeated and misspelled fields, costs such as `85.000`, the years 0 and 9999, weeks across New Year, and malformed queries.
- **The limits.** One piece had 2,900 defects of a billion đồng, and another 2,000 repairs. With a million pieces in 2,000 lots, each report alone took 1 to 6 s. Twelve comparisons at once each got an answer or the documented 503 within 26 s.

### For the owner to decide

None of these breaks a rule in SPEC.md or NOTES.md, but each could hurt someone. The worst is first.

1. **A buyer's progress leaves out what happened before finishing.** Drying scrapped one piece of an order, and machining sent the other for repair. The factory got 0 ready, 1 in repair and 1 scrapped, and the buyer got three zeros, as for an order with no trouble. The ticket counts every station, and SPEC.md shows a buyer only final inspections. This is the open question in NOTES.md.
2. **A check that's made by mistake is permanent.** A piece that's scrapped under the wrong serial gets 409 `off_the_line` ever after. So does a defect that's found once finishing has passed the piece, which then stays a first-time pass and `ready`, and nobody is charged.
3. **One defect can be charged twice.** Drying sent a piece for repair with an 85,000 đồng crack, and listed that crack again when it scrapped the piece. The causes report gave 2 defects and 170,000 đồng. The same happens if a check for repair is sent again from another account, even with the same key. A supervisor can correct the cost to 0, but the second defect stays.
4. **Paging a ranking can miss its top row, with no warning.** Three lots' causes cost 30, 20 and 10. After the first page of `/reports/causes?by=lot&limit=1`, the third lot got a defect of 900. The remaining pages gave only the second lot. NOTES.md hints at this for the comparison, and says nothing of the causes.
5. **An `after` from another `by` can give an empty report.** With `sort=name`, a `next` from `by=lot` was sent to `by=week`, which had 4 rows. It got 200 and no items. README.md warns of this.
6. **One buyer can slow the inspectors.** While 64 callers kept asking for the progress of an order of 50,000 pieces, an inspector's writes went from 0.01 s to as much as 1.8 s. With 200 callers they took up to 3.2 s. None failed.
7. **Each page of final inspections is slower than the last.** All 104 pages of an order of 50,000 pieces took 13 s. For one of 495,000, the first 100 pages took 7 s and the fifth 100 took 52 s. It matters only if orders get that large.

## 2027-01-07, at eb4d1a5

No bug was found. The code is the same as in the review above, so this one looked elsewhere.

### What was tried

All of this ran against the built server, on Postgres 15.

- **Upgrades and backups.** The builds of 74153ca and e3ccd8b each filled a database, which two new copies then upgraded at once, with the old one still running. The yield, escapes, causes, histories and final inspections stayed the same, a retry from before was still a retry, and old and new could work side by side. A dump and a restore kept those too. A new ADMIN_TOKEN shut out the old one.
- **Another database's settings.** With Vietnamese collation on serials, models and lots, another time zone and another date style, pages of one row gave each row once. A piece's day was still Vietnam's, and the comparison's names still went byte for byte.
- **Slow and abandoned calls.** Callers hung up on 48 heavy reports, others ran out of time behind a locked table, and retries queued behind a locked piece. No turn was lost, and nothing was saved twice. One of two copies was frozen twice during 3,520 checks. The other's writes to the same pieces waited for it, and each check was saved once.
- **Work that Postgres has no statistics for.** After a million pieces came 60,000 in a new lot, model, order and week. Each report on those took under 1 s, and the same request didn't get slower in 24 repeats.
- **Odd input.** Null, empty and wrongly typed fields in checks and corrections, about 50 odd queries and paths, 650 altered values of `after`, 5,000 wrong tokens, and 1,050 defects against checklists of 8,000 types. README.md's example runs as it's written.

### For the owner to decide

None of these breaks a rule in SPEC.md or NOTES.md, and they're in addition to the seven above. The worst is first.

1. **If two inspectors check one piece at once, the pass always wins.** For each of 100 pieces at finishing, one sent a crack and the other a pass. For 46 the pass came first, so the crack got 409 and the piece is a first-time pass. For 54 the crack came first, and the pass was taken as the check after its repair, with no warning to either. The buyer got 100 `ready`, and none had been repaired. A check can't say which attempt it's meant for.
2. **A piece's lot, model and order can be changed with no record.** Finishing scrapped a piece of lot BAD, at 900,000 đồng. A supervisor sent `{"order_id": null, "lot": "OTHER"}`. The buyer's `scrapped` went from 1 to 0, the failed inspection left their list, and the cost went to lot OTHER. Nothing shows what the piece had before, or who changed it, though a defect's corrections are kept.
3. **A station can be blamed by a checklist that its inspector never saw.** An inspector read drying's empty checklist, a supervisor added CRACK, and the inspector then saved a pass. When machining found a crack, it was `missed_by` drying. That's NOTES.md's rule, but it would be unfair to checks that are entered at the end of a shift. And though a check has a `checklist_id`, no route shows an earlier checklist, to settle a dispute.
4. **A defect's type can't be corrected.** `PATCH /defects/:id` with `defect_type` gets 400. So if an inspector picks CRACK for a warp, the cause, the blame and the name that a buyer sees stay wrong. Nor can a defect type be renamed, or a piece with a mistyped serial be removed.
5. **Restoring a backup brings back revoked tokens.** A buyer's token was revoked after a dump, and got 401. After the restore it got 200. README.md says nothing of backups, and no route lists the revocations to repeat.
6. **A retry after a day is charged again.** With its key aged by 23 hours, a check for repair at 85,000 đồng was a repeat. At 25 hours it was a second attempt, and the causes gave 170,000. NOTES.md gives the day, but a tablet that's off over a weekend could outlast it.
7. **A checklist's `set_at` can be out of order.** Two supervisors set drying's checklist 600 times. Twice the later one had the earlier time, by up to 15 ms. Blame doesn't go by that time.
8. **An enormous page of final inspections gets 500.** With 200 inspections of 1,000 defects each, all with a name of 200 emoji, the reply said to ask for less at a time. With 100 it was answered. No real order should come near that.
