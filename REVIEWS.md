# Reviews

## 2027-01-07, at bf1b53b

No bug was found.

### What was tried

All of this ran against the built server, on Postgres 15.

- **Two copies at once.** Twelve callers checked, scrapped, moved and corrected 500 pieces and changed checklists, while one copy was killed seven times. Every check that was acknowledged was saved once, and no other was. The four reports and the final inspections then agreed with a model written for this review, under four filters, with every split and sort, and in short pages. So did the orders' progress.
- **Repeats and strangers.** Keys were repeated and reused, the database's connections were cut during 400 retried checks, tokens were revoked during writes, and two admins revoked each other. A buyer and a caller with no token asked for the factory's records and another's order.
- **Odd input.** NUL, emoji and array syntax in names, the code `NULL`, repeated and misspelled fields, costs such as `85.000`, the years 0 and 9999, weeks across New Year, and malformed queries.
- **The limits.** One piece had 2,900 defects of a billion đồng, and another 2,000 repairs. With a million pieces in 2,000 lots, each report alone took 1 to 6 s. Twelve comparisons at once each got an answer or the documented 503 within 26 s.

### For the owner to decide

None of these breaks a rule in SPEC.md or NOTES.md, but each could hurt someone. The worst is first.

1. **A buyer's progress leaves out what happened before finishing.** Drying scrapped one piece of an order, and machining sent the other for repair. The factory got 0 ready, 1 in repair and 1 scrapped, and the buyer got three zeros, as for an order with no trouble. The ticket counts every station, and SPEC.md shows a buyer only final inspections. This is the open question in NOTES.md.
2. **A check that's made by mistake is permanent.** A piece that's scrapped under the wrong serial gets 409 `off_the_line` ever after. So does a defect that's found once finishing has passed the piece, which then stays a first-time pass and `ready`, and nobody is charged.
3. **One defect can be charged twice.** Drying sent a piece for repair with an 85,000 đồng crack, and listed that crack again when it scrapped the piece. The causes report gave 2 defects and 170,000 đồng. The same happens if a check for repair is sent again from another account, even with the same key. A supervisor can correct the cost to 0, but the second defect stays.
4. **Paging a ranking can miss its top row, with no warning.** Three lots' causes cost 30, 20 and 10. After the first page of `/reports/causes?by=lot&limit=1`, the third lot got a defect of 900. The remaining pages gave only the second lot. NOTES.md hints at this for the comparison, and says nothing of the causes.
5. **An `after` from another `by` can give an empty report.** With `sort=name`, a `next` from `by=lot` was sent to `by=week`, which had 4 rows. It got 200 and no items. README.md warns of this.
6. **One buyer can slow the inspectors.** While 64 callers kept asking for the progress of an order of 50,000 pieces, an inspector's writes went from 0.01 s to as much as 1.8 s. With 200 callers they took up to 3.2 s. None failed.
7. **Each page of final inspections is slower than the last.** All 104 pages of an order of 50,000 pieces took 13 s. For one of 495,000, the first 100 pages took 7 s and the fifth 100 took 52 s. It matters only if orders get that large.
