# Notes

## Open questions
None.

## Rules that must always hold
1. Every part that I listed comes from the shelf, is ordered, or is listed as unavailable. It's
   unavailable only if nobody sells a number that fits it, whether loose, in a kit or as a kit's own sku.
2. No piece is promised twice, whether it's on the shelf or in a kit, in one batch or in two. So each
   copy of a kit is either given whole or divided.
3. I only get a replacement that fits my unit's model and year, and never an uncertain one unless the
   owner approved it for this unit, having been shown every doubt that it now has.
4. We don't buy what the shelf could have covered.
5. The order never costs more than buying the same needs loose, however the shelf is shared out. A
   piece that isn't sold loose counts as the cheapest kit that has it.
6. We don't pay for a copy of an item that isn't worth its price, or buy a piece loose that one of the
   order's kits has to spare.
7. What's ordered is in a supplier's catalog, at that price, and is exactly what the owner saw and
   accepted. A job comes into a later batch only for its back orders.
8. The sheet gives my bench just what the accepted plan promised it.
9. Accepting a batch takes just its shelf pieces off the stock, and a delivery adds just its spares
   that came, once. It never puts a piece that didn't come on the shelf.
10. Nobody outside my shop sees or changes its data, and only its owner sees prices.
11. What one shop can store is limited, and all of it goes when its owner deletes their account. Its
    batches meet its quota before they take more memory than README.md says.
12. Across all its batches, one unit's replacements fit it in some one year.
13. Each piece that I listed in an accepted batch is always just one of these: promised to my bench and
    not missing, on back order, or cancelled by the owner. Batches from before back orders are exempt.
14. Giving a job's year never changes how many pieces it's owed.
15. Giving a job's year leaves every other job's year and answers alone.

## Other rules
- Anyone may open a shop. Quotas are by shop, so several accounts can still fill the server.
- A person owns or works in one shop at a time.
- An invitation works once, within a week. When a rebuilder leaves or is dismissed, the shop's open
  invitations are withdrawn.
- Everyone in a shop sees its lists, but only a list's author or the owner can replace or withdraw it.
- A part that's on a list twice is added up.
- A replaced number is still good. The listed number came out of the unit, so it's used if it's on the
  shelf or still sold, and so is each number along the way to the newest. If a supplier replaces a
  number to recall it, the shop has to take it off its shelf count.
- A fit is uncertain if the supplier says that it is, or if the replacement is only for some years and
  the unit's year isn't known.
- A replacement that any one supplier is sure of counts as certain. The owner's rejection outranks
  that, but their approval never outranks a limit on the model or the year.
- A shelf count includes only pieces that are free. Accepting a batch takes its pieces off the count at
  once, so a recount has to leave out any that haven't gone to a bench yet.
- The shelf always covers as many pieces as it can. A piece that fits several needs goes first to
  one that nobody sells, and otherwise to wherever it makes the order cheapest.
- One line may get a mix of the numbers that fit it.
- An item that holds one piece of another number is sold under its own sku too, as a kit is.
- A proposal that was saved before kits were sold whole can still be accepted as it stands. A kit that
  it calls unavailable goes on back order, and the next proposal orders it.
- Of two items with the same price and contents, the one from the first supplier by name is ordered.
- The order of a part's replacements, by supplier and then by catalog, can settle which of them a line
  gets. After a search that's cut short, that can change which copies turn out to be spare and are dropped.
- An order costs its prices alone. Shipping, minimum orders, core charges and limits on a supplier's
  own stock aren't counted.
- Pieces that are unavailable in an accepted batch, or that a portion loses, go on back order. A job has
  one back order for each listed part, and further pieces add to it. Only the owner cancels one, whole.
- A proposal plans each back order as a line of its job, by today's catalogs and with no priority. Its
  jobs are in the order of their numbers, whether they're open or have back orders. Accepting takes the
  covered pieces off the back orders, and the rest stay, counted once.
- The owner isn't asked about a line's uncertain fits if none of the numbers that they lead to is on
  the shelf or sold.
- A question's `doubts` has every replacement to its new number that's uncertain for the unit, from any
  number that the line could reach if the owner approved all that they haven't rejected. Identical
  ones appear once. Its other fields describe the first replacement that was found.
- Any change to a shop's lists, back orders, stock or catalogs makes its proposal stale, even a new list.
  So does a new answer, or giving a job's year. A proposal from before back orders is stale.
- An answer is about one listed part of one job. It's kept when the list is uploaded again, unless
  the model or the year changes, or the part is no longer listed.
- An accepted job keeps its answers for as long as it has a back order or an undelivered portion, and
  they count toward the shop's limits until then. One can be changed only while its part is on back
  order, and otherwise gets 409 `stale`. Cancelling a part doesn't drop its answers. Giving the job's year
  drops them all, even rejections, and answering a fit from before that gets 409 `stale`.
- An approval counts only while each of the fit's present doubts was in the proposal that the owner
  last answered it in. Otherwise the fit is unanswered. So new prices, the same catalog again or fewer
  doubts keep it, and it counts again if the new doubt goes. A rejection stands whatever the catalogs say.
- An approval that was saved without its doubts, by an earlier build, counts as unanswered. That
  build's questions show no `doubts`.
- The limit on planning goes by the clock, so a week that a very busy server refuses as `too_large` may
  get its plan later.
- A proposal can't be accepted until each of its uncertain fits is answered.
- A job with no year has a year conflict unless some one year would, with the same answers, lead each
  of its lines to every number that it leads to now, even one that isn't ordered. Answers are still
  taken and the week is still planned, but `year_conflicts` lists those jobs, in the plan's order.
  Accepting then gets 409 `year_conflict`, unless it gets `stale` or `unreviewed` first. The owner
  clears a conflict by rejecting a fit, or by giving the year.
- Each accepted batch narrows a job with no year to the years that would then have done so, and its back
  orders have to suit one of those. The years never widen, even if a part doesn't come or is cancelled.
  The owner clears that conflict by rejecting a fit, cancelling, or giving one of the years that are left.
- The owner can give an accepted job its year once, and only while it has a back order. One that's only
  waiting for a delivery gets 404. After that comes 409 `has_year`, even for the same year, and then 409
  `year_conflict` for a year that its batches haven't left it. The year holds for later back orders too.
- A year that a job's batches ruled out is refused even if it's the real one, and even if the part that
  ruled it out wasn't ordered or didn't come. The owner has said that it's enough to cancel the back
  orders, and list the parts under a new number.
- A shop may have 60,000 back orders, which the owner has said is enough.
- A batch can't be undone, and no list can be uploaded for its jobs. Parts that turn up later go on
  a list with a new number, such as 1042-B.
- Batches are kept for as long as the shop, so one that reaches its quota can't accept more. A back
  order counts toward that quota again in each batch that plans it.
- An order's CSV is for a person with a spreadsheet, so 007 is written '007, which a supplier's program
  wouldn't know. A sku such as MAR1 isn't marked, though a spreadsheet takes it for a date. The batch's
  JSON has the exact skus.
- An order is delivered once, even if it's all missing. For each part in a short item, its spares are
  lost first, and then its portions, from the last on the sheet backward. Another item's spares don't
  make up the loss, but go on the shelf, where the next proposal finds them.
- A short delivery doesn't change the batch, its orders, its JSON sheet or the catalogs. The printed
  sheet gains "Didn't come" at its top, and the rest of it still shows what was ordered.
- A batch from before back orders has none, and a delivery for it with anything missing gets 409
  `old_batch`. That comes after `delivered`, and after a 400 for what's missing.
- A delivery that would go over the stock's quota is refused until the owner makes room, so an order
  with over 100,000 different spare parts can never be recorded.
- The same goes for the back orders' quota, so one delivery can't leave over 60,000 lines short.
