// A kit's spare pieces join the stock when it arrives, and not when it's ordered.
import error
import json { Json }
import server/http { Request, Response, SignedIn }
import server/verbs { Verbs }
import ./access { Viewer }
import ./batches
import ./parts { Label }
import ./sheet
import ./state { database, State }
import ./stock

pub fn add_routes(edit router: http.Router<Text>) {
  router.read("GET /batches/:id/deliveries", list)
  router.with(
    http.Options { cpu: 5s },
    group => group.write("POST /batches/:id/deliveries", receive),
  )
}

fn delivered(state: State, viewer: Viewer, batch: Str) -> List<Label> {
  state.deliveries.read(viewer.key(batch), row => copy viewer.open(row)) else []
}

data Deliveries is Json { suppliers: List<Label> }

fn list(caller: SignedIn<Text>, request: Request, id: Str) -> Deliveries {
  database.read(request, state => {
    viewer = access.staff(state, caller)
    if not state.batches.has(viewer.key(id)) { fail error.not_found() }
    Deliveries { suppliers: delivered(state, viewer, id) }
  })
}

data Delivery is Json { supplier: Label }

fn receive(caller: SignedIn<Text>, request: Request, id: Str, sent: Delivery) -> Response {
  database.write(request, caller, (state, _) => {
    viewer = access.owner(state, caller)
    divided = sheet.sheet_of(batches.find(state, viewer, id).plan)
    packages = (divided.kits + divided.loose).filter(it => it.supplier == sent.supplier)
    if packages.is_empty() {
      fail error.not_found("the batch has no order for that supplier")
    }

    var suppliers = delivered(state, viewer, id)
    if suppliers.has(sent.supplier) {
      fail error.conflict("that order has been delivered already", code: "delivered")
    }

    suppliers.push(sent.supplier)
    state.deliveries.put(viewer.key(id), viewer.seal(suppliers))
    for division in packages.flat_map(it => it.parts) {
      if division.spare > 0 {
        stock.adjust(edit state, viewer, division.part, division.spare)
      }
    }

    http.empty(204)
  })
}
