# Reviews

## 2027-01-08, at 670c34c
One bug, in the limits on memory. No wrong order, lost piece or leak between shops was found.

### What was tried
All of it was through HTTP, on the built server.
- 5,600 random small shops, against a separate model: 82,000 proposals, 51,000 batches and 18,000
  deliveries, with answers, shortages, cancellations, given years and kills. Fits, doubts, year
  conflicts, stock and back orders all matched, and so did the least cost wherever the model could try
  every order.
- 77 weeks of 5 to 200 jobs, with up to 100 suppliers, overlapping kits and chains of replacements.
  None failed its checks, and none took over 1.2 s to plan.
- Racing acceptances, deliveries and years, 120 times, with a kill in every fifth. Each happened once.
- A rebuilder, another shop's owner and a member with no shop; repeated `Idempotency-Key`s; deleted
  accounts, and their names taken again.
- Odd spreadsheets, prices, skus and benches; paging one row at a time; README.md's week in a shop.

### Bugs
1. **One account can fill the server while it's well inside its quota, and other shops can't save.**
   - Input: start with `STET_MEMORY=1G`, and open two shops. In the first, which has no catalogs, upload
     40 lists of 150 parts, with 40-character part numbers and an 80-character bench. Then repeat
     `POST /proposal` and `POST /batches`. Each batch plans the same 6,000 back orders again.
   - Right answer: that shop gets 409 `quota`, and the other goes on. README.md says that a shop's
     5,000,000 part numbers take 800 MB, NOTES.md says that it takes several accounts to fill the server,
     and test/limits.py expects a 1 GB server to outlast one shop.
   - Seen: after 330 batches and 33 s, at 40% of its quota, it got 507 `memory`. So did the other shop's
     one-line `PUT /lists/0`. That cleared in a few seconds, but after a restart a one-line list got 507
     again. With no memory limit, and 60,000 back orders in each batch, the quota came at 2.0 GB. With
     8-character numbers and the bench "Left", it came at 1.3 GB.

### For the owner to decide
README.md or NOTES.md allows each of these, and each was seen. In the first three, acme sells SOL-L at
40 and replaces SOL by it from 1997, and job 101 has no year and lists one SOL.
1. **A refused year leaves the wrong part to be ordered again.** Approve SOL-L, accept, and deliver with
   it missing. Giving the real year, 1996, gets 409 `year_conflict`, though the unit was sent nothing.
   The approval stands, so unless the owner rejects it, the next batch orders SOL-L again.
2. **An approval that was never used also blocks the real year.** Have a SOL on the shelf, and list a
   second part that nobody sells. Approve SOL-L and accept, so the job gets the shelf's SOL. Giving 1996
   gets 409 `year_conflict`. The ticket has no such refusal, and would give 204 here and in 1.
3. **A mistyped year can't be put right, and it drops a rejection.** Reject SOL-L, accept, and give 1999
   in place of 1996. Giving 1996 gets 409 `has_year`, and the next batch orders SOL-L without asking.
4. **In a very large week, a supplier's name can triple the order.** 200 jobs, half 1995 and half 1999,
   each list P0 to P149. Each part has a replacement from 1997, and all cost 10 loose. Suppliers s0 to
   s9 each have 15 kits at 900, of 100 parts in old and new numbers. One more supplier has a kit of all
   150 at 450. If it's called acme, the order is 90,000.00. If it's called zenith, it's 279,700.00,
   after 0.2 s of planning. Both have `is_cheapest` false, as most large weeks do, so that's no warning.
   The name made no difference in 23 such weeks of 30 jobs.
5. **A delivery can't be corrected.** Record one in full, and then find that an item didn't come. Saying
   so gets 409 `delivered`, so the piece never goes on back order.
6. **A recount can promise a piece twice.** Accept a batch that takes the only SOL, and count it again
   before it has gone to its bench. The next batch gives it to another job.
7. **A spreadsheet may turn a sku into a date.** An order's CSV leaves MAR1, MAR-1 and 1-MAR unmarked.
