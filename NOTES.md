# Notes

## Rules that must always hold
1. Every part that I listed comes from the shelf, is ordered, or is listed as unavailable. It's
   unavailable only if nobody sells a number that fits it, whether loose, in a kit or as a kit's own sku.
2. No piece is promised twice, whether it's on the shelf or in a kit, in one batch or in two. So each
   copy of a kit is either given whole or divided.
3. I only get a replacement that fits my unit's model and year, and never an uncertain one unless the
   owner approved it for this unit, having been shown every doubt that it now has.
4. We don't buy what the shelf could have covered.
5. The order never costs more than buying the same needs loose, however the shelf is shared out. A
   piece that isn't sold loose counts as the cheapest kit that has it.
6. We don't pay for a copy of an item that isn't worth its price, or buy a piece loose that one of the
   order's kits has to spare.
7. What's ordered is in a supplier's catalog, at that price, and is exactly what the owner saw and
   accepted. A job comes into a later batch only for its back orders.
8. The sheet gives my bench just what the accepted plan promised it.
9. Accepting a batch takes just its shelf pieces off the stock, and a delivery adds just its spares
   that came, once. It never puts a piece that didn't come on the shelf.
10. Nobody outside my shop sees or changes its data, and only its owner sees prices.
11. What one shop can store is limited, and all of it goes when its owner deletes their account. Its
    batches meet its quota before they take more memory than README.md says.
12. Across all its batches, one unit's replacements fit it in some one year.
13. Each piece that I listed in an accepted batch is always just one of these: promised to my bench and
    not missing, on back order, or cancelled by the owner. Batches from before back orders are exempt.
14. Giving a job's year never changes how many pieces it's owed.
15. Giving a job's year leaves every other job's year and answers alone.

## Other rules

### People and lists
- Anyone may open a shop, and a person owns or works in one at a time. Quotas are by shop, so several
  accounts can still fill the server.
- An invitation works once, within a week. When a rebuilder leaves or is dismissed, the shop's open
  invitations are withdrawn.
- No list can be uploaded for an accepted job. Parts that turn up later go on a list with a new number,
  such as 1042-B.
- No cell of an uploaded file may have a line break in it, even in a column that's ignored. Such a file
  gets 400, with the line where the cell begins. A lone `"` begins one, so a ditto mark has to be written
  `""""`, as a spreadsheet saves it.

### Fits and answers
- A replaced number is still good. The listed number came out of the unit, so it's used if it's on the
  shelf or still sold, and so is each number along the way to the newest. One line may get a mix of them.
  If a supplier replaces a number to recall it, the shop has to take it off its shelf count.
- A fit is uncertain if the supplier says that it is, or if the replacement is only for some years and
  the unit's year isn't known. A replacement that any one supplier is sure of counts as certain.
- The owner isn't asked about a line's uncertain fits if none of the numbers that they lead to is on
  the shelf or sold.
- A question's `doubts` has the reason, years and note of every replacement to its new number that's
  uncertain for the unit, from any number that the line could reach if the owner approved all that they
  haven't rejected. Identical ones appear once. Its other fields describe the first replacement that was found.
- A rejection stands whatever the catalogs say. An approval never outranks a limit on the model or the
  year, and counts only while each of the fit's present doubts was in the proposal that the owner last
  answered it in. Otherwise the fit is unanswered. So new prices or fewer doubts keep an approval, and it
  counts again if a new doubt goes.
- An answer is about one listed part of one job. It's dropped, even if it's a rejection, when the job's
  model or year changes or is given, or the part comes off its open list. An accepted job keeps its
  answers, even about a cancelled part, for as long as it has a back order or an undelivered portion.
  Answering gets 409 `stale` if the unit has changed since the question, or the part is neither on an
  open list nor on back order.

### A job with no year
- It starts with every year, and each accepted batch narrows it to the years that suit that batch. A year
  suits if, with the same answers, it would lead each line to every number that it leads to now, even one
  that isn't ordered. The years never widen, even if a part doesn't come or is cancelled. If none that's
  left suits a proposal, as with a pump for up to 1996 and a solenoid from 1997, `year_conflicts` lists
  the job, in the plan's order. The week is still planned and answers are still taken, but accepting gets
  409 `year_conflict`, unless it gets `stale` or `unreviewed` first. The owner clears that by rejecting a
  fit, cancelling a back order or giving the year.
- Giving an accepted job its year gets 404 if it has no back order, then 409 `has_year` even for the same
  year, and then 409 `year_conflict` for a year that's ruled out, even the real one. The way round that is
  to check what it was sent, cancel its back orders, and list its needs under a new number. A year that's
  given holds for later back orders too.

### The shelf and the orders
- A shelf count includes only pieces that are free. Accepting a batch takes its pieces off the count at
  once, so a recount has to leave out any that haven't gone to a bench yet.
- A piece on the shelf that fits several needs goes first to one that nobody sells, and otherwise to
  wherever it makes the order cheapest.
- An item's sku is also a number that its supplier sells, even if it holds just one piece of another
  number. Such a copy goes whole to its job, counts as one loose piece, and is among the sheet's loose
  parts. An item whose contents include its own sku, such as SEAL for a pack of ten SEALs, is always
  opened. A kit that's on the shelf, or inside another kit, never is.
- Of two items with the same price and contents, the one from the first supplier by name is ordered.
- A search that can't try every kit leaves out those that could save least, going by their prices and
  contents alone.
- The order of a part's replacements, by supplier and then by catalog, can settle which of them a line
  gets. After a search that's cut short, that can change which copies turn out to be spare and are dropped.
- An order's CSV is for a person with a spreadsheet, so a sku that one would take for a formula or change
  as a number, such as 007 or 12-345, starts with an apostrophe. One such as MAR1 doesn't, though a
  spreadsheet takes it for a date. The batch's JSON has the exact skus.

### Deliveries and back orders
- A short item's opened copies are lost before its whole ones. For each part in them, its spares are lost
  first, and then its portions, from the last on the sheet backward. Another item's spares don't make up
  the loss, but go on the shelf, where the next proposal finds them.
- An order counts as delivered even if it's all missing. The printed sheet gains "Didn't come" at its
  top, and the rest of the paperwork still shows what was ordered.
- A job has one back order for each listed part, and further pieces add to it.
- A proposal plans each back order as a line of its job, by today's catalogs and with no priority. Its
  jobs are in the order of their numbers, whether they're open or have back orders.

### Quotas
- A batch counts for one entry for each 144 bytes of its memory, and twice that past its first MiB. That
  includes all that its deliveries could record as missing. It counts for at least one for each number
  that fits a line, each that it gets, and each in an ordered item. A back order counts again in each
  batch that plans it.
- Batches are kept for as long as the shop, so one that reaches their quota can't accept more. It can
  still record its deliveries.
- A delivery that would go over the quota on stock or on back orders is refused until the owner makes
  room. So one with over 100,000 different spare parts, or over 60,000 lines short, can never be recorded.
