# Teardown Lists Into Orders

This is an HTTP service for a shop that rebuilds transmissions. Its rebuilders list the worn parts in
each unit, often by numbers that suppliers have since replaced, and the service turns a week's lists
into purchase orders. It follows the replacements for each unit's model and year, uses the shelf
first, and compares kits with loose parts across all the jobs together.

The result is a *proposal*. The owner reviews any uncertain fits in it and accepts it as a *batch*,
which has an order for each supplier and a sheet for dividing the kits among the benches. A part that
nobody sells, or that doesn't come, goes on *back order* and into the next proposal.

Start with [a week in a shop](#a-week-in-a-shop), and then see
[what's proved, checked and tested](#whats-proved-checked-and-tested). The [reference](#reference) at
the end has the routes, the limits and the notes on older data, for when you need them.

## A week in a shop

Build the server and start it.

    stet build
    tmp/main

It listens on 127.0.0.1:8080 and keeps its data in data/. `HOST`, `PORT` and `DATA` change those. Run
the examples below in order, in another shell.

**Open a shop.** Whoever opens it is its owner.

```sh
field() { python3 -c "import json, sys; print(json.load(sys.stdin)['$1'])"; }
TOKEN=$(curl -s 127.0.0.1:8080/join --json '{"name": "ann", "password": "a long password"}' | field token)
api() { curl -s -H "Authorization: Bearer $TOKEN" "127.0.0.1:8080$@"; }
api /shop --json '{"name": "Main Street Transmissions"}'
```

**Upload a catalog, the shelf's count and the week's lists.** An item with no contents is one loose
piece, whose part number is its sku. Job 103's year isn't known, so it's left blank.

```sh
api /suppliers/acme -X PUT --json '{
  "items": [
    {"sku": "BAND", "price": 30}, {"sku": "SEAL", "price": 4.50},
    {"sku": "SOL-2", "price": 60}, {"sku": "SOL-3", "price": 40},
    {"sku": "KIT", "price": 33, "contents": [{"part": "BAND"}, {"part": "SEAL", "quantity": 3}]}
  ],
  "replacements": [
    {"old_part": "SOL-1", "new_part": "SOL-2", "model": "4L60E", "first_year": 1997, "last_year": 2005},
    {"old_part": "SOL-2", "new_part": "SOL-3", "is_uncertain": true, "note": "Check the plug"}
  ]
}'
api /stock -X PATCH --json '{"stock": [{"part": "SEAL", "count": 1}]}'
api /lists -H 'Content-Type: text/csv' --data-binary 'job,bench,model,year,part,quantity
101,Left,4L60E,1999,SOL-1,1
101,Left,4L60E,1999,BAND,1
102,Right,4L60E,1995,SOL-1,1
102,Right,4L60E,1995,SEAL,3
103,Right,4L60E,,SOL-1,1'
```

**Propose, and review the fits.** The proposal's `uncertain_fits` are numbered from 0, and each shows
the `doubts` about it. Approve SOL-3 for job 101, reject SOL-2 for job 103, and propose again.

```sh
ID=$(api /proposal -X POST | field id)
api /proposal
api /proposal/answers --json '{"proposal": "'$ID'", "approve": [0], "reject": [1]}'
ID=$(api /proposal -X POST | field id)
```

**Accept it,** and fetch the order and the sheet to print.

```sh
api /batches --json '{"proposal": "'$ID'"}'
api /batches/$ID/orders/acme
api /batches/$ID/sheet.html > sheet.html
```

That orders one SOL-3 and one kit, for 73.00 against 79.00 loose. The kit's band goes to the left
bench, two of its seals to the right, and its last seal to the shelf. No solenoid that's sold is known
to fit jobs 102 and 103, so theirs go on back order.

**Record the delivery.** Here the kit didn't come, and won't, so its band and two seals go on back
order too. If everything came, you'd leave out `missing`, and the spare seal would join the stock.

```sh
api /batches/$ID/deliveries --json '{"supplier": "acme", "missing": [{"sku": "KIT", "count": 1}]}'
api /backorders
```

**Deal with what's still owed.** Every proposal plans the back orders along with the open lists, until
they're covered or the owner cancels them. Cancel job 102's solenoid, and give job 103 its year. The
next proposal has the kit again and a SOL-2, for 93.00, and asks whether SOL-3 fits job 103.

```sh
api /backorders/cancellations --json '{"job": "102", "listed": "SOL-1"}'
api /backorders/years --json '{"job": "103", "year": 1999}'
api /proposal -X POST
```

## What's proved, checked and tested

NOTES.md has the rules. `stet prove --thorough` runs the proofs, and `stet test --thorough --scripts`
runs the tests. The planning is in src/planning, which uses no storage or HTTP. The routes are in src,
and src/state.stet has the stored data.

### Proved

These rules are about the stored data, and assume that Stet's store works as it says.
- A proposal is planned from the shop's stock and catalogs. It has a line for each part on an open list
  or on back order, with the right quantity, job and bench, and no other lines. Adding up a part that's
  listed twice loses no piece.
- The numbers that fit a line are the listed one, and all that the replacements lead to for the job's
  stored model, year and answers. A rejected replacement never fits, and an uncertain one fits only with
  an approval that covers each doubt that it now has.
- The step that matches pieces to lines never loses or invents one.
- The price of buying a piece *singly* is the lowest loose price of any number that fits. If none is sold
  loose, it's the price of the cheapest kit that has one.
- A proposal can't be accepted if it's stale, has an unanswered fit, or shows a *year conflict*, which
  is a job whose replacements fit no one year. Accepting saves its plan, and takes just that plan's
  shelf pieces off the stock.
- Each supplier in a plan has one order, with one row for each item. The row has all of that item's
  copies and their cost, and the orders add up to the plan's total.
- The sheet has each purchase once, and every unavailable part. It gives each bench just what the plan
  promises it, and calls the rest spare. If the plan passed the checks below, no kit is divided into
  more than it holds.
- Each order can be recorded as delivered, and only once, unless a quota refuses it. Anything missing
  has to be an item in that order, from one copy to all of them. A batch from before back orders can have
  nothing missing.
- A delivery shelves just that order's spares that came, and never more of a part than came.
- A job can be given a year just when it has a back order and no year, and that year isn't recorded as
  ruled out. That drops its answers. It leaves its bench and model, what each job is owed, the batches,
  the stock and every other job as they were.
- Only a shop's staff can read its shelf counts, or what's in its catalogs, lists, batches and back
  orders. That trusts sign-in. It doesn't cover which part numbers it stocks, its job numbers, its
  suppliers' names or how many of anything it has, and it doesn't keep prices from a rebuilder.
- Only a shop's staff can change its lists. Only its owner can invite people, or change its stock,
  catalogs, proposals, batches, deliveries or back orders. Nobody can change a batch while its shop lasts.

### Checked as it runs

**Every proposal is checked,** and fails with 500 if it's wrong. It's proved that a plan which passes
keeps these rules, but only tested that the planner's plans pass.
- Each listed piece comes from the shelf or an order, under a number that fits, or else nobody sells it
  and it's listed as unavailable. No piece is promised twice within the plan.
- A job with no year is in `year_conflicts`, or else its replacements all fit in some one year that
  isn't recorded as ruled out by its batches.
- Each purchase is an item in its supplier's catalog, at that price. Its copies are either opened, for
  the catalog's contents, or each given whole to a line.
- Nothing is ordered or unavailable while a piece that fits it is left on the shelf, and no other use
  of the shelf would cover the same lines with fewer ordered pieces.
- However the shelf is shared out among the same lines, buying the rest singly costs at least as much
  as the order. Nor is the order over the `loose_total` that's shown.
- That bound is generous for a part that's only in kits, so each item is checked too. Its last copy costs
  no more than the pieces taken from it would singly, each priced for the dearest line that gets that
  part from it. No piece is bought loose while the order has a spare that fits.

**Every change is checked,** and saves nothing if it's wrong.
- A new batch is the shop's current, reviewed proposal, with no year conflict. It closes its jobs for
  good, and any other line in it is exactly one of the shop's back orders.
- Each order is delivered at most once, and what's missing is recorded then and never changes.
- A batch or a delivery moves the stock by just its shelf pieces or the spares that came, and the stock
  never goes below zero.
- A batch leaves its unavailable pieces on back order, counted once, and a delivery adds just the pieces
  that each bench lost. Any other change can only cancel a back order whole.
- A job keeps its model while it's owed anything, and its year once it has one. Until then, each batch
  records the years that it could still be, which only narrow and never run out. A year that it's given
  is one of them, and its answers go in the same change.
- Any change to the lists, back orders, years, answers, stock or catalogs makes the proposal stale for good.
- A rebuilder joins only by using up an invitation.

Two of the proofs rest on such checks too. Matching checks that each move has the pieces for it, and a
delivery checks that a short item had no whole copy to spare.

### Only tested

- Requests and spreadsheets are read correctly, lists and proposals are saved, and replies, orders and
  sheets show what's stored, with the right error codes.
- `is_cheapest` and `loose_total` are right, and as few pieces as possible are unavailable. A model tries
  everything in small shops. The kits that the search tries don't depend on suppliers' names or the
  order of a catalog.
- The owner is asked about the right fits, with the right doubts. Each answer is theirs, is stored with
  its line and those doubts, and is dropped or refused once its unit changes or its part is unlisted.
- `year_conflicts` has just the jobs that it should, a job's batches rule out just the right years, and a
  given year is looked up among those correctly. So it's only tested that a job's replacements fit one
  year across all of its batches. A model follows a shop through random changes.
- A job's bench, unit and answers carry over to its back orders, and are kept until its last order is
  delivered. A model follows each piece through short deliveries and cancellations.
- A valid week is accepted, and the stock stays right from week to week, through races, crashes and retries.
- The largest weeks work, one that's too slow is refused in time, and a shop stays within its limits.
  Memory is measured for eleven shapes of batch, at a twentieth of the quota.
- A large shop can be deleted. slow/closing.py tries a million jobs, and isn't run with the other tests.
- Older data opens as the reference says.
- Only its author or the owner changes a list, an invitation works only with its code and in time, and a
  delivery can't name a missing sku twice.
- No reply gives away another shop's batch, or gives a rebuilder a price. The sheet does show which items
  the prices led to.

## Reference

### Routes

Staff are the owner and the rebuilders.

| Route | Who | What it does |
|-|-|-|
| `POST /join`, `/login` | anyone | Takes `name` and `password`, and returns a `token` |
| `POST /logout`, `DELETE /me` | member | Ends the session, or deletes the account |
| `POST /shop` | member | Opens a shop, with the caller as its owner |
| `POST /invitations` | owner | Returns a `code` for one rebuilder |
| `POST /rebuilders` | member | Joins the shop whose `code` is sent |
| `GET /shop` | staff | Shows the shop and its rebuilders |
| `DELETE /rebuilders/:id` | owner, or that rebuilder | Removes a rebuilder |
| `PUT`, `GET`, `DELETE /suppliers/:name`; `GET /suppliers` | owner | A supplier's whole catalog |
| `PATCH /stock` | owner | Sets the counts of the parts that it names |
| `GET /stock` | staff | The free pieces on the shelf |
| `POST /lists` | staff | Adds or replaces the lists in a CSV file, all or none |
| `PUT`, `GET`, `DELETE /lists/:job`; `GET /lists` | staff | One open list: `bench`, `model`, `year`, and `lines` of `part` and `quantity` |
| `POST`, `GET /proposal` | owner | Plans all the open lists and back orders, or shows the latest plan |
| `POST /proposal/answers` | owner | Approves or rejects uncertain fits, by their numbers |
| `POST /batches`; `GET /batches/:id` | owner | Accepts a proposal, or shows an accepted one |
| `GET /batches` | staff | Each batch's id and jobs, newest first |
| `GET /batches/:id/orders/:supplier` | owner | An order, as CSV for a spreadsheet |
| `GET /batches/:id/sheet`, `sheet.html` | staff | The bench sheet, as JSON or to print |
| `POST /batches/:id/deliveries` | owner | Records a `supplier`'s order, with any `missing`, and shelves the spares that came |
| `GET /batches/:id/deliveries` | staff | The `suppliers` who have delivered, and in `short` each lost portion's `supplier`, `sku`, `part`, `job`, `bench`, `listed` and `count` |
| `GET /backorders` | staff | Each one's `job`, `bench`, `model`, `year`, `listed` and `count`, by job and listed part |
| `POST /backorders/cancellations` | owner | Cancels one whole, by its `job` and `listed` |
| `POST /backorders/years` | owner | Gives the `year` of a `job` that's on back order and has none |

- Part numbers, models, jobs and suppliers ignore case, but not punctuation.
- `GET /stock`, `/batches` and `/backorders` come in pages, with `?limit=` and `?from=`, which takes the
  last page's `next`.
- An error has an `error` code and a `message`.
- A write that repeats an `Idempotency-Key` header isn't done again.

### What it doesn't do

- It doesn't always find the cheapest order, since the search for kits has a budget. A plan's
  `is_cheapest` is true if every other order was ruled out. An order whose search was cut short is still
  no dearer than buying loose, but one was once seen to be 9% dearer than it need be.
- It doesn't count shipping, minimum orders, core charges or limits on a supplier's own stock.
- It doesn't show a sure replacement's note in a proposal, an order or a sheet.
- It doesn't plan from spares that are still on their way, so it may buy the same part again.
- It doesn't avoid a supplier whose item didn't come, so a short item may be ordered from them again.
- It can't undo a batch, or correct a recorded delivery, or an accepted job's model or known year.

### Limits

| One shop may have | At most |
|-|-|
| Open lists | 200, of 150 different parts each |
| Suppliers | 100, with 200,000 parts and replacements between them |
| Different parts in stock | 100,000 |
| Back orders | 60,000 |
| Answers, in open lists and in jobs that are still owed something | 100,000, whose approvals keep 100,000 doubts |
| Batches | 5,000, which take 800 MB of memory with their jobs and deliveries |

A change that would take a shop over one of its totals changes nothing, and gets 409 `quota`, or for the
stock 409 `conflict`. The batches' memory is enough for over 20 years of 30 jobs of 30 parts a week. It's
counted as 5,000,000 entries, which the setting `BATCH_ENTRIES` changes.

| One proposal, with its back orders, may have | At most |
|-|-|
| Numbers that its parts lead to | 100 for one part, and 200,000 in all |
| Uncertain fits | 10,000, with 100,000 doubts |
| Replacements to follow | Enough for 100 suppliers to list a chain of five numbers for every line of 200 lists |
| Time to plan | 25 seconds, where an ordinary week takes about one |
| Size when it's saved | 64 MiB |

A week that's over one of those gets `too_large`, and nothing changes. One that's too slow gets that as
a 422, within about 30 seconds. The time goes by the clock, so a very busy server may refuse a week that
it would plan later.

### Older data

Back the data folder up before an upgrade, since an earlier build may not open it afterward.
- An approval that was saved without its doubts counts as unanswered, and that build's questions show no
  `doubts`.
- A batch from before back orders has none, and a proposal from then is stale. A delivery for such a batch
  with anything missing gets 409 `old_batch`, unless it gets `delivered` or a 400 first.
- A proposal from after that, but before kits were sold whole, can still be accepted. A kit that it calls
  unavailable goes on back order, and the next proposal orders it.
