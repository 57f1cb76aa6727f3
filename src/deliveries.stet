// A kit's spare pieces join the stock when it arrives, and not when it's ordered.
import error
import json { Json }
import server/http { Request, Response, SignedIn }
import server/verbs { Verbs }
import ./access { Viewer }
import ./batches
import ./parts { Code, Label }
import ./planning/plan { Plan }
import ./planning/promises { spares, spares_in }
import ./sheet { Division }
import ./state { database, State }
import ./stock

pub fn add_routes(edit router: http.Router<Text>) {
  router.read("GET /batches/:id/deliveries", list)
  router.with(
    http.Options { cpu: 5s },
    group => group.write("POST /batches/:id/deliveries", receive),
  )
}

fn delivered(state: State, viewer: Viewer, batch: Str) -> List<Label> {
  state.deliveries.read(viewer.key(batch), row => copy viewer.open(row)) else []
}

data Deliveries is Json { suppliers: List<Label> }

fn list(caller: SignedIn<Text>, request: Request, id: Str) -> Deliveries {
  database.read(request, state => {
    viewer = access.staff(state, caller)
    if not state.batches.has(viewer.key(id)) { fail error.not_found() }
    Deliveries { suppliers: delivered(state, viewer, id) }
  })
}

fn add_spares(edit state: State, viewer: Viewer, made: Plan, supplier: Label) {
  claim every part: Code {
    stock.free(state, viewer, part)
      == stock.free(old state, viewer, part) + spares(made, supplier, part)
  }

  for at, bought in sheet.packages_of(made) {
    invariant every part: Code {
      stock.free(state, viewer, part)
        == stock.free(old state, viewer, part)
          + range_list(0, at).sum(it => spares_in(made, it, supplier, part))
    }

    if bought.supplier != supplier { continue }
    prove every part: Code {
      spare_of(bought.parts, part) == spares_in(made, at, supplier, part)
    }

    shelve(edit state, viewer, bought.parts)
  }
}

spec fn spare_of(divisions: [Division], part: Code) -> Int {
  divisions.sum(it => if it.part == part { it.spare } else { 0 })
}

fn shelve(edit state: State, viewer: Viewer, divisions: [Division]) {
  claim every part: Code {
    stock.free(state, viewer, part)
      == stock.free(old state, viewer, part) + spare_of(divisions, part)
  }

  for division in divisions {
    if division.spare != 0 {
      stock.adjust(edit state, viewer, division.part, division.spare)
    }
  }
}

fn record(edit state: State, viewer: Viewer, id: Str, supplier: Label) {
  // Just the spares of that supplier's order in the stored batch join the stock.
  claim if succeeds {
    viewer.row_of((old state).batches, id) is some(batch) and every part: Code {
      stock.free(state, viewer, part)
        == stock.free(old state, viewer, part) + spares(batch.plan, supplier, part)
    }
  }

  // Each of a batch's orders can be delivered, and only once.
  claim succeeds
    == (viewer.row_of((old state).batches, id) is some(batch)
      and batch.plan.purchases.any(it => it.offer.supplier == supplier)
      and not (viewer.row_of((old state).deliveries, id) else []).has(supplier))
  claim if succeeds {
    (viewer.row_of(state.deliveries, id) else [])
      == (viewer.row_of((old state).deliveries, id) else []) + [supplier]
  }

  made = batches.find(state, viewer, id).plan
  if not made.purchases.any(it => it.offer.supplier == supplier) {
    fail error.not_found("the batch has no order for that supplier")
  }

  var suppliers = delivered(state, viewer, id)
  if suppliers.has(supplier) {
    fail error.conflict("that order has been delivered already", code: "delivered")
  }

  suppliers.push(supplier)
  state.deliveries.put(viewer.key(id), viewer.seal(suppliers))
  add_spares(edit state, viewer, made, supplier)
}

data Delivery is Json { supplier: Label }

fn receive(caller: SignedIn<Text>, request: Request, id: Str, sent: Delivery) -> Response {
  database.write(request, caller, (state, tx) => {
    record(edit state, access.writing_owner(state, tx), id, sent.supplier)
    http.empty(204)
  })
}
