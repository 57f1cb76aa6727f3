# Teardown Lists Into Orders

An HTTP service that turns a week's transmission teardown lists into purchase orders. It follows
replaced part numbers for each unit's model and year, uses the shelf first, and compares kits with
loose parts across all the jobs together. The owner reviews uncertain fits and accepts the batch,
which gives an order for each supplier and a sheet for dividing each kit among the benches. Parts
that are unavailable, or that don't come, go on back order and into the next proposal.

## Running it

    stet build
    tmp/main

It listens on 127.0.0.1:8080 and keeps its data in data/. `HOST`, `PORT` and `DATA` change those.
Back that folder up before an upgrade, since an earlier build may not open it afterward.

## A week in a shop

```sh
field() { python3 -c "import json, sys; print(json.load(sys.stdin)['$1'])"; }
TOKEN=$(curl -s 127.0.0.1:8080/join --json '{"name": "ann", "password": "a long password"}' | field token)
api() { curl -s -H "Authorization: Bearer $TOKEN" "127.0.0.1:8080$@"; }
api /shop --json '{"name": "Main Street Transmissions"}'

# An item with no contents is one loose piece, whose part number is its sku.
api /suppliers/acme -X PUT --json '{
  "items": [
    {"sku": "BAND", "price": 30}, {"sku": "SEAL", "price": 4.50},
    {"sku": "SOL-2", "price": 60}, {"sku": "SOL-3", "price": 40},
    {"sku": "KIT", "price": 33, "contents": [{"part": "BAND"}, {"part": "SEAL", "quantity": 3}]}
  ],
  "replacements": [
    {"old_part": "SOL-1", "new_part": "SOL-2", "model": "4L60E", "first_year": 1997, "last_year": 2005},
    {"old_part": "SOL-2", "new_part": "SOL-3", "is_uncertain": true, "note": "Check the plug"}
  ]
}'
api /stock -X PATCH --json '{"stock": [{"part": "SEAL", "count": 1}]}'
api /lists -H 'Content-Type: text/csv' --data-binary 'job,bench,model,year,part,quantity
101,Left,4L60E,1999,SOL-1,1
101,Left,4L60E,1999,BAND,1
102,Right,4L60E,1995,SOL-1,1
102,Right,4L60E,1995,SEAL,3'

# The first proposal asks whether SOL-3 fits job 101. Approve that, and propose again.
ID=$(api /proposal -X POST | field id)
api /proposal/answers --json '{"proposal": "'$ID'", "approve": [0], "reject": []}'
ID=$(api /proposal -X POST | field id)

api /batches --json '{"proposal": "'$ID'"}'
api /batches/$ID/orders/acme
api /batches/$ID/sheet.html > sheet.html
api /batches/$ID/deliveries --json '{"supplier": "acme"}'
```

That orders one SOL-3 and one kit, for 73.00 against 79.00 loose. The kit's band goes to the left
bench, two of its seals to the right, and its last seal to the shelf. Job 102's solenoid is listed
as unavailable, since the replacement isn't for a 1995 unit, and goes on back order.

An item's sku is also a number that its supplier sells, so a job can list KIT, or a number that KIT
replaces. That copy goes whole to the job, and counts as one loose piece. An order has an item's whole
and opened copies in one row, and the sheet has the whole ones among its loose parts. An item whose
contents include its own sku, such as SEAL for a pack of ten SEALs, is always opened. A kit that's on the
shelf, or inside another kit, never is.

Each of a proposal's `uncertain_fits` lists its `doubts`: every supplier's reason, years and note for
an uncertain replacement to that number. An approval covers just those, so if a catalog raises another,
the owner is asked again. `year_conflicts` lists the jobs with no year whose replacements fit no one
year, such as a pump that's for up to 1996 with a solenoid that's from 1997. The proposal can't be
accepted until the owner rejects one of those fits, or gives the year.

## What a job is still owed

```sh
api /batches/$ID/deliveries --json '{"supplier": "acme", "missing": [{"sku": "KIT", "count": 1}]}'
api /backorders
api /backorders/cancellations --json '{"job": "102", "listed": "SOL-1"}'
```

Had the delivery been recorded like that, the kit's band and two seals would be on back order too, and
its spare seal wouldn't be on the shelf. `missing` counts the copies that didn't come, and won't. An
item's opened copies are lost before its whole ones. For each part in them, its spares are lost first,
and then its portions, from the last on the sheet backward. The batch's deliveries list those portions
in `short`, with `supplier`, `sku`, `part`, `job`, `bench`, `listed` and `count`, and its printed sheet
has them first, under "Didn't come".

A job has one back order for each listed part. Every proposal plans them along with the open lists, by
today's catalogs and the job's answers, until they're covered or the owner cancels them. A job with no
year has to fit one year across all of its batches. If its back orders don't, it's in `year_conflicts`
until the owner rejects a fit, cancels, or gives its year:

```sh
api /backorders/years --json '{"job": "103", "year": 1999}'
```

That's for a job that has a back order and no year. Its back orders then show that year, even later
ones, and proposals follow their replacements for it. Its answers are dropped and the proposal becomes
stale, but accepted batches and the stock don't change. A job with no back order gets 404, and one with
a year gets `has_year`. A year that its accepted batches have ruled out, such as 1999 after a pump for
up to 1996, gets 409 `year_conflict`. If that really is its year, check what it was sent, cancel its
back orders, and list what it needs under a new job number.

Batches that were accepted before this was kept have no back orders, and a delivery for one with
anything missing gets `old_batch`. A proposal from then is stale.

## Routes

| Route | Who | What it does |
|-|-|-|
| `POST /join`, `/login` | anyone | Takes `name` and `password`, and returns a `token` |
| `POST /logout`, `DELETE /me` | member | Ends the session, or deletes the account |
| `POST /shop` | member | Opens a shop, with the caller as its owner |
| `POST /invitations` | owner | Returns a `code` for one rebuilder |
| `POST /rebuilders` | member | Joins the shop whose `code` is sent |
| `GET /shop` | staff | Shows the shop and its rebuilders |
| `DELETE /rebuilders/:id` | owner, or that rebuilder | Removes a rebuilder |
| `PUT`, `GET`, `DELETE /suppliers/:name`; `GET /suppliers` | owner | A supplier's whole catalog |
| `PATCH /stock` | owner | Sets the counts of the parts that it names |
| `GET /stock` | staff | The free pieces on the shelf |
| `POST /lists` | staff | Adds or replaces the lists in a CSV file, all or none |
| `PUT`, `GET`, `DELETE /lists/:job`; `GET /lists` | staff | One open list: `bench`, `model`, `year`, and `lines` of `part` and `quantity` |
| `POST`, `GET /proposal` | owner | Plans all the open lists and back orders, or shows the latest plan |
| `POST /proposal/answers` | owner | Approves or rejects uncertain fits, by their numbers |
| `POST /batches`; `GET /batches/:id` | owner | Accepts a proposal, or shows an accepted one |
| `GET /batches` | staff | Each batch's id and jobs, newest first |
| `GET /batches/:id/orders/:supplier` | owner | An order, as CSV for a spreadsheet |
| `GET /batches/:id/sheet`, `sheet.html` | staff | The bench sheet, as JSON or to print |
| `POST /batches/:id/deliveries` | owner | Records a `supplier`'s order, with any `missing`, and shelves the spares that came |
| `GET /batches/:id/deliveries` | staff | The `suppliers` who have delivered, and the portions that are `short` |
| `GET /backorders` | staff | Each one's `job`, `bench`, `model`, `year`, `listed` and `count`, by job and listed part |
| `POST /backorders/cancellations` | owner | Cancels one whole, by its `job` and `listed` |
| `POST /backorders/years` | owner | Gives the `year` of a `job` that's on back order and has none |

Staff are the owner and the rebuilders. A year may be left out if it isn't known. Part numbers,
models, jobs and suppliers ignore case, but not punctuation. `GET /stock`, `/batches` and
`/backorders` come in pages, with `?limit=` and `?from=`, which takes the last page's `next`. An error
has an `error` code and a `message`. A write that repeats an `Idempotency-Key` header isn't done again.
In an order's CSV, a sku that a spreadsheet would take for a formula or change as a number, such as 007
or 12-345, starts with an apostrophe.

No cell of an uploaded file may have a line break in it, even in a column that's ignored. Such a file
gets 400, with the line where the cell begins, and none of it is saved. A lone `"` begins one, so a
ditto mark has to be written `""""`, as a spreadsheet saves it.

The search for kits has a budget. A plan's `is_cheapest` is true if it ruled out every other order.
Otherwise the plan is the best that it found, which is still no dearer than buying loose. If it can't
try every kit, it leaves out those that could save least, going by their prices and contents alone.

An ordinary week takes about a second. Planning stops after 25 seconds, and the week then gets 422
`too_large`, which changes nothing. So a plan or that refusal comes in about 30 seconds at most.

A shop may have 200 open lists of 150 different parts, 100 suppliers with 200,000 parts and
replacements between them, 100,000 parts in stock and 5,000 batches. One listed part may lead to 100
numbers, and one batch to 200,000 numbers, 10,000 uncertain fits and 100,000 doubts. Following the
replacements has a budget too, with room for 100 suppliers to list a chain of five numbers for every
line of 200 lists. Back orders count toward those five limits, and a week that's over one gets
`too_large`. So does one that's near several at once and takes over 64 MiB to save.

A shop may have 60,000 back orders, which is room for 200 full lists to be wholly unavailable twice. A
batch or a delivery that would leave more gets `quota`, and changes nothing.

An accepted job keeps its unit and its answers until it has no back order and no undelivered portion.
Those jobs and the open lists keep at most 100,000 answers between them. An approval keeps the doubts
that were shown with it, and a shop's approvals keep at most 100,000 between them. Answers that would
go over either limit get `quota`.

A shop's batches take at most 800 MB of memory, with the jobs that they keep and all that their
deliveries could record as missing. That's over 20 years of 30 jobs of 30 parts a week. The quota is
5,000,000 entries, which the setting `BATCH_ENTRIES` changes. A batch counts for one entry for each 144
bytes of its memory, and twice that past its first MiB. It counts for at least one for each number that
fits a line, each that it gets, and each in an ordered item. A back order counts again in each batch that
plans it. A batch that would go over gets `quota`, but a shop that's over can still record its deliveries.

## What's proved, checked and tested

**Proved**

These rules are about the stored data, and assume that Stet's store works as it says. Reading a request,
saving an uploaded list or a new proposal, and writing a reply as JSON, CSV or a page are only tested.
- A proposal is planned from the shop's stock and catalogs. It has a line for each part on an open list
  or on back order, with the right quantity, job and bench, and no other lines. Adding up a part that's
  listed twice loses no piece.
- The numbers that fit a line are the listed one, and all that the catalogs' replacements lead to for
  that unit's model and year. A rejected number never fits. An uncertain one fits only with an approval
  that covers each doubt that it now has.
- The step that matches pieces to lines never loses or invents one. That each of its moves has the
  pieces for it is checked as it runs. The plan that's built from it is checked too, as below.
- The price of buying a piece *singly*, which orders are compared with below, is the lowest loose price
  of any number that fits. If none is sold loose, it's the price of the cheapest kit that has one.
- A proposal that's stale, or that shows an unanswered fit or a year conflict, can't be accepted.
  Accepting a proposal saves its plan, and takes just the plan's shelf pieces off the stock.
- Each of a batch's orders can be recorded as delivered, and only once, unless a quota refuses it.
  Anything missing has to be an item in that order, from one copy to all of them. A batch from before
  back orders can have nothing missing.
- A delivery adds just that order's spares that came to the stock, and never more of a part than came.
- A job can be given a year just when it has a back order and no year, and that year isn't recorded as
  ruled out by its batches. It then has that year and no answers. Its bench and model, what each job is
  owed, the batches, the stock, and every other job's year and answers stay as they were.
- Each supplier in a plan has one order, with one row for each of its items in the plan. The row has
  all of that item's copies, whole or opened, and what the plan pays for them. The orders add up to the
  plan's total.
- The bench sheet has each purchase once, and every unavailable part. It gives each bench just what the
  plan promises it from the shelf and from each purchase, and calls the rest spare. For a plan that
  passed the checks below, no kit is divided into more than it holds.
- Only a shop's staff can read its shelf counts, or what's in its catalogs, lists, batches and back
  orders. That trusts sign-in. The proof doesn't cover which part numbers it stocks, its job numbers,
  its suppliers' names, or how many of anything it has. Nor does it keep prices from a rebuilder.
- Only a shop's staff can change its lists. Only its owner can invite people, or change its stock,
  catalogs, proposals, batches, deliveries or back orders. Nobody can change a batch while its shop lasts.

The rule on which numbers fit takes a job's stored unit and answers on trust. These are only tested:
- Each answer is the owner's, and is stored with the right line and the doubts that were shown.
- An answer is dropped when its list's unit changes or its part is no longer listed, and is refused if it
  comes after that.
- A job's bench, unit and answers carry over from its list to its back orders.

**Checked on every proposal,** which fails with 500 if it's wrong. It's proved that a plan which
passes keeps these rules, but only tested that the planner's plans pass.
- Each listed piece comes from the shelf or an order, under a number that fits, or else nobody sells
  it, whether loose, in a kit or as a kit's own sku, and it's listed as unavailable.
- Unless a job with no year is listed in `year_conflicts`, there's some one year in which the catalogs'
  replacements for its model lead each of its lines to all of its numbers. For back orders, that year
  isn't recorded as ruled out by the job's batches.
- Each purchase is an item in its supplier's catalog, with the same price. Its copies are either opened,
  for the catalog's contents, or each given whole to a line, as one piece with the item's sku.
- No piece on the shelf or in a kit is promised twice within the plan.
- Nothing is ordered or unavailable while a piece that fits it is left on the shelf, and no other use
  of the shelf would cover the same lines with fewer ordered pieces.
- However the shelf is shared out among the same lines, buying the rest singly costs at least as much
  as the order. Nor is the order over the `loose_total` that's shown.
- That bound is generous for a part that's only in kits, so each item is checked too. Its last copy
  costs no more than the pieces taken from it would singly, each priced for the dearest line that gets
  that part from the item. And no piece is bought loose while the order has a spare that fits.

**Checked on every change,** which saves nothing if it's wrong.
- A new batch is the shop's current, reviewed proposal, with no year conflict. It closes its jobs,
  which never open again. Any other line in it is exactly one of the shop's back orders.
- Each order is delivered at most once. A change that accepts a batch or records a delivery moves the
  stock by just those shelf pieces or the spares that came, and the stock never goes below zero.
- What's missing is recorded only with its delivery, and doesn't change afterward.
- A batch leaves each of its lines' unavailable pieces on back order, counted once. A delivery adds just
  the pieces that each portion lost, in the sheet's order. Any other change can only cancel a back order
  whole. So each listed piece is promised and not missing, on back order, or cancelled.
- A job keeps its model while it's owed anything, and its year once it has one. Until then, each batch
  records the years that its proposal found it could still be. Those only narrow, and never run out. A
  year that it's given is one of them, and its answers go in the same change.
- Any change to the lists, back orders, years, answers, stock or catalogs makes the shop's proposal
  stale for good.
- A rebuilder joins only by using up an invitation. That it's theirs, and in time, is only tested.

**Only tested**
- That `is_cheapest` and `loose_total` are right, and that as few pieces as possible are unavailable,
  against a model that tries everything in small shops.
- That the kits which the search tries don't depend on suppliers' names or the order of a catalog.
- That a valid week is accepted, and the stock stays right from week to week, with races, crashes and
  retries.
- That a large shop can be deleted, a large sheet prints, and a shop stays within its limits.
  slow/closing.py deletes a shop with a million jobs, and isn't run with the other tests.
- That a week which is too slow to plan is refused in time.
- That a shop's batches stay within 800 MB. Eleven shapes of batch are measured, at a twentieth of the quota.
- Which fits the owner is asked about, the doubts that are shown, and that `year_conflicts` has just
  the jobs that it should, against a model that follows a shop through random changes.
- That a job's batches rule out just the years that don't suit them, and that a given year is looked up
  among those correctly. So it's only tested that its replacements fit one year across all of its
  batches, against that model and a search of every year.
- What `short`, "Didn't come" and `GET /backorders` show, and that a job is kept until its last order is
  delivered. A model follows each piece through random short deliveries and cancellations.
- That data from an earlier build opens, that approvals without their doubts are dropped, and that its
  proposal is stale if it's from before back orders. Its back orders can be given a year.
- That only its author or the owner changes a list, and that a delivery can't name a missing sku twice.
- Reading spreadsheets, a plan's `needs` as they're shown, and the errors' codes.
- That no reply gives away another shop's batch, and that none gives a rebuilder a price. The sheet does
  show which items the prices led to.

The planning is in src/planning, which uses no storage or HTTP. The routes are in src, and
src/state.stet has the stored data. NOTES.md has the rules.
