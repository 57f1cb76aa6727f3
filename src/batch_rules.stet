// The rules on stored data that look inside a shop's batches. They cover any route that's added
// later, and work out the stock's movements without the routes' own helpers.
import server/private_rows { Private }
import server/saved_state { Tx }
import ./access { Viewer }
import ./backorder_rules
import ./parts { Label }
import ./planning/plan { Plan, Purchase }
import ./planning/promises { Missing }
import ./state { Batch, State }

// For a change whose rows are all its own shop's.
pub fn guard(before: State, after: State, edit tx: Tx) {
  // Only the owner may change these tables, and one who has just closed their shop has none left.
  viewer = access.writing_owner(after, tx) catch _ { return }

  as_proposed = after.batches.all_changes(before.batches, ((_, id), _, row) => {
    is_as_proposed(viewer.open(row else return false), id, before, after, viewer)
  })

  tx.guard_rule("a batch is a current, reviewed proposal, and closes its jobs", as_proposed)

  delivered_once = after.deliveries.all_changes(before.deliveries, (key, was, now) => {
    (earlier, all) = (suppliers_in(was, viewer), suppliers_in(now, viewer))
    all.first_items(earlier.size) == earlier
      and parts.find_repeat(all, it => it) is none
      and after.batches.read(key, row => all.all(it => orders_from(viewer.open(row).plan, it)))
        == true
  })

  tx.guard_rule("each of a batch's orders is delivered at most once", delivered_once)

  missing_once = after.missing.all_changes(before.missing, (key, was, now) => {
    (earlier, all) = (missing_in(was, viewer), missing_in(now, viewer))
    had_come = suppliers_in(before.deliveries.get(key), viewer)
    has_come = suppliers_in(after.deliveries.get(key), viewer)
    had_come.all(supplier => all.get(supplier) == earlier.get(supplier))
      and all.all((supplier, _) => has_come.has(supplier))
      and after.batches.read(key, row => viewer.open(row).is_tracked) == true
  })

  tx.guard_rule("what's missing is recorded with its delivery, and stays", missing_once)
  if as_proposed and delivered_once and missing_once {
    adds_up = stock_adds_up(before, after, viewer)
    tx.guard_rule(
      "a batch takes just its shelf pieces, and a delivery adds just its spares",
      adds_up,
    )

    backorder_rules.guard(before, after, viewer, edit tx)
  }
}

fn is_as_proposed(batch: Batch, id: Str, before: State, after: State, viewer: Viewer) -> Bool {
  was_proposed = before.proposals.read(viewer.key(id), row => {
    proposal = viewer.open(row)
    proposal.plan == batch.plan
      and proposal.revision == before.revision(viewer.shop())
      and proposal.questions.all(question => question.answer is not none)
      and proposal.year_conflicts.is_empty()
      and proposal.years_left.all((job, left) => {
        after.waiting_jobs.read(viewer.key(Text(job)), it => viewer.open(it).years_left == left)
          else true
      })
  })

  was_proposed == true and batch.is_tracked and batch.plan.lines.all(line => {
    job = viewer.key(Text(line.need.job))
    is_owed = before.backorders.read(job, row => viewer.open(row).lines.any(it => {
      it.part == line.need.listed and it.quantity == line.need.quantity
    }))

    (before.open_jobs.has(job) or is_owed == true) and after.ordered_jobs.has(job)
  })
}

fn suppliers_in(row: Private<List<Label>>?, viewer: Viewer) -> List<Label> {
  copy viewer.open(row else return [])
}

fn missing_in(row: Private<Map<Label, Missing>>?, viewer: Viewer) -> Map<Label, Missing> {
  copy viewer.open(row else return Map())
}

fn orders_from(made: Plan, supplier: Label) -> Bool {
  made.purchases.any(it => it.offer.supplier == supplier)
}

type Movements = Map<Text, Int>  // The pieces that the stock gains, by part.

// A change with no batch or delivery in it is a recount, which may set any count.
fn stock_adds_up(before: State, after: State, viewer: Viewer) -> Bool {
  var due = Movements(), is_recount = true
  _ = after.batches.all_changes(before.batches, (_, _, row) => {
    if row is some(batch) { subtract_shelf_pieces(edit due, viewer.open(batch).plan) }
    is_recount = false
    true
  })

  _ = after.deliveries.all_changes(before.deliveries, (key, was, now) => {
    (earlier, all) = (suppliers_in(was, viewer), suppliers_in(now, viewer))
    missing = missing_in(after.missing.get(key), viewer)
    _ = after.batches.read(
      key,
      row => add_spares(edit due, viewer.open(row).plan, all[earlier.size..], missing),
    )
    is_recount = false
    true
  })

  if is_recount { return true }
  _ = after.stock.all_changes(before.stock, ((_, part), was, now) => {
    due.get_or_insert(part, 0) -= count_in(now, viewer) - count_in(was, viewer)
    true
  })

  due.all((_, left) => left == 0)
}

fn count_in(row: Private<Size>?, viewer: Viewer) -> Int { viewer.open(row else return 0) }

fn subtract_shelf_pieces(edit due: Movements, made: Plan) {
  for (source, part), count in promises.tally(made.lines) {
    if source is :shelf { due.get_or_insert(Text(part), 0) -= count }
  }
}

// An item's missing copies needn't be divided between its two purchases here. The opened one loses
// them first, and the whole one has no spares to lose (`waste.no_whole_copy_is_spare`).
fn add_spares(edit due: Movements, made: Plan, suppliers: [Label], missing: Map<Label, Missing>) {
  counts = promises.tally(made.lines)
  for at, Purchase { offer, count } in made.purchases {
    if not suppliers.has(offer.supplier) { continue }
    came = count - (missing.get(offer.supplier)?.get(offer.sku) else 0)
    for piece in offer.contents {
      taken = counts.get((:purchase(at), piece.part)) else 0
      due.get_or_insert(Text(piece.part), 0) += max(piece.quantity * came - taken, 0)
    }
  }
}
