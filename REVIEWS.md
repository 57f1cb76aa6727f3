# Reviews

## 2027-01-08, at 670c34c
One bug, in the limits on memory. No wrong order, lost piece or leak between shops was found.

### What was tried
All of it was through HTTP, on the built server.
- 5,600 random small shops, against a separate model: 82,000 proposals, 51,000 batches and 18,000
  deliveries, with answers, shortages, cancellations, given years and kills. Fits, doubts, year
  conflicts, stock and back orders all matched, and so did the least cost wherever the model could try
  every order.
- 77 weeks of 5 to 200 jobs, with up to 100 suppliers, overlapping kits and chains of replacements.
  None failed its checks, and none took over 1.2 s to plan.
- Racing acceptances, deliveries and years, 120 times, with a kill in every fifth. Each happened once.
- A rebuilder, another shop's owner and a member with no shop; repeated `Idempotency-Key`s; deleted
  accounts, and their names taken again.
- Odd spreadsheets, prices, skus and benches; paging one row at a time; README.md's week in a shop.

### Bugs
1. **One account can fill the server while it's well inside its quota, and other shops can't save.**
   - Input: start with `STET_MEMORY=1G`, and open two shops. In the first, which has no catalogs, upload
     40 lists of 150 parts, with 40-character part numbers and an 80-character bench. Then repeat
     `POST /proposal` and `POST /batches`. Each batch plans the same 6,000 back orders again.
   - Right answer: that shop gets 409 `quota`, and the other goes on. README.md says that a shop's
     5,000,000 part numbers take 800 MB, NOTES.md says that it takes several accounts to fill the server,
     and test/limits.py expects a 1 GB server to outlast one shop.
   - Seen: after 330 batches and 33 s, at 40% of its quota, it got 507 `memory`. So did the other shop's
     one-line `PUT /lists/0`. That cleared in a few seconds, but after a restart a one-line list got 507
     again. With no memory limit, and 60,000 back orders in each batch, the quota came at 2.0 GB. With
     8-character numbers and the bench "Left", it came at 1.3 GB.

### For the owner to decide
README.md or NOTES.md allows each of these, and each was seen. In the first three, acme sells SOL-L at
40 and replaces SOL by it from 1997, and job 101 has no year and lists one SOL.
1. **A refused year leaves the wrong part to be ordered again.** Approve SOL-L, accept, and deliver with
   it missing. Giving the real year, 1996, gets 409 `year_conflict`, though the unit was sent nothing.
   The approval stands, so unless the owner rejects it, the next batch orders SOL-L again.
2. **An approval that was never used also blocks the real year.** Have a SOL on the shelf, and list a
   second part that nobody sells. Approve SOL-L and accept, so the job gets the shelf's SOL. Giving 1996
   gets 409 `year_conflict`. The ticket has no such refusal, and would give 204 here and in 1.
3. **A mistyped year can't be put right, and it drops a rejection.** Reject SOL-L, accept, and give 1999
   in place of 1996. Giving 1996 gets 409 `has_year`, and the next batch orders SOL-L without asking.
4. **In a very large week, a supplier's name can triple the order.** 200 jobs, half 1995 and half 1999,
   each list P0 to P149. Each part has a replacement from 1997, and all cost 10 loose. Suppliers s0 to
   s9 each have 15 kits at 900, of 100 parts in old and new numbers. One more supplier has a kit of all
   150 at 450. If it's called acme, the order is 90,000.00. If it's called zenith, it's 279,700.00,
   after 0.2 s of planning. Both have `is_cheapest` false, as most large weeks do, so that's no warning.
   The name made no difference in 23 such weeks of 30 jobs.
5. **A delivery can't be corrected.** Record one in full, and then find that an item didn't come. Saying
   so gets 409 `delivered`, so the piece never goes on back order.
6. **A recount can promise a piece twice.** Accept a batch that takes the only SOL, and count it again
   before it has gone to its bench. The next batch gives it to another job.
7. **A spreadsheet may turn a sku into a date.** An order's CSV leaves MAR1, MAR-1 and 1-MAR unmarked.

## 2027-01-08, again, at 967c641
Two more bugs: a kit that's sold is called unavailable, and the largest weeks take minutes to plan.
The bug above is still open, and was seen again.

### What was tried
This looked where the review above didn't, through HTTP on the built server.
- Kits that are listed, are replacements, or are inside other kits.
- 120 weeks of 8 to 60 jobs, with packs and overlapping kits, against a separate search. In 60 more,
  each supplier had its own numbers, and was taken away in turn. No `is_cheapest` plan was beaten.
- Weeks of 30,000 to 66,000 lines, with replacements in chains, hubs and random webs.
- Each data file cut short, with a bit flipped, or removed. The server refused to start, or had all of
  its data. A second server on the same folder was refused. A linked folder worked, and nothing was
  lost when the files couldn't grow.
- Data saved by the first finished build, ec1e91c. It opened as README.md says.
- Deleting four shops that had filled their quota or the server. In the three that were measured, the
  memory came back. The longest that it held up other writes was about 3 s.
- Routes with the default time limit, at their largest: deleting a full catalog; replacing, withdrawing
  and cancelling for a job with 100,000 answers; listing batches of up to 44,000 jobs. All worked.

The printed sheet still hasn't been seen drawn, since there was no browser.

### Bugs
1. **A kit that's asked for by its own number is listed as unavailable, though it's sold.**
   - Input: acme sells SOL-KIT at 50, with the contents SOL-2 and PLUG, and replaces SOL by SOL-KIT.
     Job 101 lists one SOL-KIT, and job 102 one SOL. Propose and accept.
   - Right answer: two SOL-KITs from acme, for 100.00. README.md says that a piece is unavailable only if
     nobody sells it, and acme sells the very number that it names as the replacement. No document says
     that a kit can't be asked for by its number, though README.md only calls a sku a part number when
     the item has no contents.
   - Seen: a total of 0.00, with both lines unavailable and then on back order. Once zenith sells
     SOL-KIT at 80, with no contents, the next proposal buys those for 160.00, with `is_cheapest` true.
2. **A week that's within every limit takes minutes to plan, and may never get a proposal.** It's far
   larger than an ordinary shop's week.
   - Input: jobs of 150 lines list P0 to P48999, each with a random quantity from 500 to 999. Accept the
     first 30,000 lines with no catalogs, so that they're back orders, and upload the rest. One supplier
     then replaces each P by three random numbers of N0 to N48999, and sells each P loose at a random
     price from 1 to 9,999. It also sells N0 to N99 in packs of ten, at 100. Stock 780 of each N, and propose.
   - Right answer: a plan in seconds, or `too_large`. README.md says that the search has a budget, and
     that the worst week tried took about 18 s.
   - Seen: 94 s on an idle machine, and 105 s with 750 of each N. With 1,000 of each, it's 1.6 s. While
     two other servers were planning on the same four cores, it got 503 `unavailable` after 120 s, and no
     proposal. With no back orders, 30,000 such lines, four replacements each and 760 of each N took 43 to 58 s.

### For the owner to decide
The documents allow each of these, or don't mention it, and each was seen.
1. **An ordinary week's order can be 9% dearer than it need be.** Of the 120 weeks, 42 were over 1% dearer
   than the other search's order, and five were over 5%. One of 30 jobs and three suppliers came to
   21,200.96. Just taking some kits out of the catalogs made it 19,563.40. `is_cheapest` was false in 107
   of the 120, so that's no warning.
2. **A sure replacement's note reaches nobody.** Acme replaces SOL by SOL-L, with the note "Needs harness
   H2". SOL-L is ordered, and the note isn't in the proposal, the batch, the order or either sheet.
3. **A kit inside a kit isn't opened.** MASTER, at 25, holds a BAND and a SEAL-KIT. SEAL-KIT, at 20, holds
   S1 and S2, and a BAND is 24. A list of S1, S2 and BAND costs 44.00, with `is_cheapest` true.
4. **Spares that are on their way are bought again.** SEAL comes only in tens, at 90. Accept a job that
   needs one, and then another before the delivery. Each orders a pack.
5. **A short part is ordered again from the supplier that didn't send it.** With BAND at 30 and 31 from
   two suppliers, the next batch goes back to the first, unless the owner changes its catalog.
6. **A new job can take the piece that a back order was waiting for.** Job 999 is owed a DRUM that nobody
   sells. Put one on the shelf, and list one for job 1000. Job 1000 gets it, and 999 goes on waiting.
7. **A model that's spelled another way loses its replacements without a word.** A 4L60-E's SOL is
   unavailable if its replacement is for 4L60E. Once that's accepted, the model can't be corrected.
8. **Ditto marks in a hand-typed file can drop a part.** If two rows in turn each have a lone `"` in a last
   column such as `description`, the upload gets 200, and the second row's part isn't on the list. That's
   valid CSV for one cell of two lines.
