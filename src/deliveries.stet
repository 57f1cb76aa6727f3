// A kit's spare pieces join the stock when it arrives, and not when it's ordered. Pieces that
// were promised to a bench and don't come go on back order.
import error
import json { Json }
import server/http { Request, Response, SignedIn }
import server/verbs { Verbs }
import ./access { Viewer }
import ./backorders
import ./batches
import ./parts { Code, Label }
import ./planning/plan { Plan, Purchase }
import ./planning/promises { Missing, spares, spares_in }
import ./shortfall { Loss }
import ./sheet
import ./state { Batch, database, State }
import ./stock

pub fn add_routes(edit router: http.Router<Text>) {
  // There's room to name each of 200,000 items as missing, and to show as many losses.
  router.with(http.Options { max_body: 24 << 20, cpu: 10s, memory: 768 << 20 }, group => {
    group.read("GET /batches/:id/deliveries", list)
    group.write("POST /batches/:id/deliveries", receive)
  })
}

fn delivered(state: State, viewer: Viewer, batch: Str) -> List<Label> {
  state.deliveries.read(viewer.key(batch), row => copy viewer.open(row)) else []
}

fn missing_from(state: State, viewer: Viewer, batch: Str) -> Map<Label, Missing> {
  state.missing.read(viewer.key(batch), row => copy viewer.open(row)) else Map()
}

// Returns what the batch's portions have lost, in all of its deliveries so far.
pub fn losses(state: State, viewer: Viewer, batch: Str) -> List<Loss> {
  missing = missing_from(state, viewer, batch)
  if missing.is_empty() { return [] }
  shortfall.losses_of(batches.find(state, viewer, batch).plan, missing)
}

data Deliveries is Json { suppliers: List<Label>, short: List<Loss> }

fn list(caller: SignedIn<Text>, request: Request, id: Str) -> Deliveries {
  database.read(request, state => {
    viewer = access.staff(state, caller)
    if not state.batches.has(viewer.key(id)) { fail error.not_found() }
    Deliveries { suppliers: delivered(state, viewer, id), short: losses(state, viewer, id) }
  })
}

fn add_spares(edit state: State, viewer: Viewer, made: Plan, supplier: Label, missing: Missing) {
  claim every part: Code {
    stock.free(state, viewer, part)
      == stock.free(old state, viewer, part) + spares(made, supplier, missing, part)
  }

  lost = shortfall.copies_lost(made, Map.of_pairs([(supplier, missing)]))
  for at, bought in sheet.packages_of(made) {
    invariant every part: Code {
      stock.free(state, viewer, part)
        == stock.free(old state, viewer, part)
          + range_list(0, at).sum(it => spares_in(made, it, supplier, missing, part))
    }

    if bought.supplier != supplier { continue }
    offer = made.purchases[at].offer

    // `spares_in` agrees with `lost` only because the plan passed `waste.no_whole_copy_is_spare`.
    if offer.is_whole() and bought.parts[0].spare > 0 and missing.has(offer.sku) {
      panic("a batch that can come short has no whole copy to spare")
    }

    came = List.filled_by(offer.contents.size, place => {
      piece = offer.contents[place]
      Spares {
        part: piece.part,
        count: max(bought.parts[place].spare - piece.quantity * lost[at], 0),
      }
    })

    spec of_item = missing.get(offer.sku) else 0
    prove lost[at] <= of_item and (offer.is_whole() or lost[at] == min(bought.count, of_item))
    prove every place, piece in offer.contents {
      came[place].count == max(
        piece.quantity * (bought.count - of_item)
          - promises.promised(made.lines, :purchase(at), piece.part),
        0,
      )
    }

    prove every part: Code {
      spare_of(came, part) == spares_in(made, at, supplier, missing, part)
    }

    shelve(edit state, viewer, came)
  }
}

data Spares { part: Code, count: Int }

spec fn spare_of(came: [Spares], part: Code) -> Int {
  came.sum(it => if it.part == part { it.count } else { 0 })
}

fn shelve(edit state: State, viewer: Viewer, came: [Spares]) {
  claim every part: Code {
    stock.free(state, viewer, part) == stock.free(old state, viewer, part) + spare_of(came, part)
  }

  for Spares { part, count } in came {
    if count != 0 { stock.adjust(edit state, viewer, part, count) }
  }
}

// Each item is in the supplier's order, with from one to all of its copies missing.
spec fn could_be_missing(missing: Missing, made: Plan, supplier: Label) -> Bool {
  every sku, copies in missing { 1 <= copies <= copies_of(made.purchases, supplier, sku) }
}

// Whole and opened ones together.
spec fn copies_of(purchases: [Purchase], supplier: Label, sku: Code) -> Int {
  purchases.sum(it => if it.offer.supplier == supplier and it.offer.sku == sku {
    it.count
  } else {
    0
  })
}

fn check_missing(missing: Missing, made: Plan, supplier: Label) {
  claim succeeds == could_be_missing(missing, made, supplier)

  var ordered = Map<Code, Int>()
  for done, it in made.purchases {
    invariant every sku: Code {
      (ordered.get(sku) else 0) == copies_of(made.purchases[..done], supplier, sku)
    }

    if it.offer.supplier == supplier { ordered.get_or_insert(it.offer.sku, 0) += it.count }
  }

  if missing.any((sku, copies) => not (1 <= copies <= (ordered.get(sku) else 0))) {
    fail error.bad_request(
      "each missing item has to be in that order, with a count from 1 to what was ordered"
    )
  }
}

fn record(edit state: State, viewer: Viewer, id: Str, supplier: Label, missing: Missing) {
  // Just the spares that came, of that supplier's order in the stored batch, join the stock.
  claim if succeeds {
    viewer.row_of((old state).batches, id) is some(batch) and every part: Code {
      stock.free(state, viewer, part)
        == stock.free(old state, viewer, part) + spares(batch.plan, supplier, missing, part)
    }
  }

  // The shelf never gains more of a part than was in the copies that came.
  claim if succeeds {
    viewer.row_of((old state).batches, id) is some(batch) and every part: Code {
      stock.free(state, viewer, part) - stock.free(old state, viewer, part)
        <= promises.arrived(batch.plan, supplier, missing, part)
    }
  }

  // Each of a batch's orders can be delivered, and only once.
  claim succeeds
    == (viewer.row_of((old state).batches, id) is some(batch)
      and batch.plan.purchases.any(it => it.offer.supplier == supplier)
      and not (viewer.row_of((old state).deliveries, id) else []).has(supplier)
      and could_be_missing(missing, batch.plan, supplier)
      and (batch.is_tracked or missing.is_empty()))
  claim if succeeds {
    (viewer.row_of(state.deliveries, id) else [])
      == (viewer.row_of((old state).deliveries, id) else []) + [supplier]
  }

  Batch { plan: made, is_tracked, .. } = batches.find(state, viewer, id)
  if not made.purchases.any(it => it.offer.supplier == supplier) {
    fail error.not_found("the batch has no order for that supplier")
  }

  var suppliers = delivered(state, viewer, id)
  if suppliers.has(supplier) {
    fail error.conflict("that order has been delivered already", code: "delivered")
  }

  check_missing(missing, made, supplier)
  if not is_tracked and not missing.is_empty() {
    fail error.conflict("that batch is from before back orders were kept", code: "old_batch")
  }

  suppliers.push(supplier)
  state.deliveries.put(viewer.key(id), viewer.seal(suppliers))
  add_spares(edit state, viewer, made, supplier, missing)
  proof promises.spares_arrived(made, supplier, missing)
  if is_tracked {
    record_losses(edit state, viewer, id, made, supplier, missing)
  }
}

fn record_losses(
  edit state: State,
  viewer: Viewer,
  id: Str,
  made: Plan,
  supplier: Label,
  missing: Missing,
) {
  if missing.is_empty() {
    return backorders.settle(edit state, viewer, made, supplier, [])
  }

  var by_supplier = missing_from(state, viewer, id)
  by_supplier[supplier] = missing
  state.missing.put(viewer.key(id), viewer.seal(by_supplier))
  lost = shortfall.losses_of(made, Map.of_pairs([(supplier, missing)]))
  backorders.settle(edit state, viewer, made, supplier, lost)
}

data Copies { sku: Code, count: Size }
data Delivery is Json { supplier: Label, missing: List<Copies> = [] }

fn receive(caller: SignedIn<Text>, request: Request, id: Str, sent: Delivery) -> Response {
  if parts.find_repeat(sent.missing, it => it.sku) is some(at) {
    fail error.bad_request("missing[{at}] repeats a sku")
  }

  missing = Map.of(sent.missing, it => (it.sku, it.count))
  database.write(request, caller, (state, tx) => {
    viewer = access.writing_owner(state, tx)
    record(edit state, viewer, id, sent.supplier, missing)
    backorders.check_quota(state, viewer)
    http.empty(204)
  })
}
