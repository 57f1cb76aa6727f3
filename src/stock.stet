// The count of free pieces on the shop's shelf.
import error
import json { Json }
import server/http { Request, Response, SignedIn }
import server/verbs { Verbs }
import ./access { Viewer }
import ./paging
import ./parts { Code }
import ./state { database, State }

pub fn add_routes(edit router: http.Router<Text>) {
  router.read("GET /stock", list)
  router.with(http.Options { max_body: 1 << 20 }, group => group.write("PATCH /stock", recount))
}

pub spec fn free(state: State, viewer: Viewer, part: Code) -> Int {
  viewer.row_of(state.stock, Text(part)) else 0
}

// The table has no row for a part that has run out.
fn set_count(edit state: State, viewer: Viewer, part: Code, count: Size) {
  key = viewer.key(Text(part))
  if count == 0 { state.stock.remove(key) } else { state.stock.put(key, viewer.seal(count)) }
}

// Adds pieces to the shelf, or takes them off if `change` is negative.
pub fn adjust(edit state: State, viewer: Viewer, part: Code, change: Int) {
  claim every other: Code {
    free(state, viewer, other)
      == free(old state, viewer, other) + if other == part { change } else { 0 }
  }

  held = state.stock.read(viewer.key(Text(part)), row => Int(viewer.open(row))) else 0
  count = Size.of(held + change) else panic("a current plan takes only pieces that are free")
  set_count(edit state, viewer, part, count)
}

pub fn read_shelf(state: State, viewer: Viewer) -> Map<Code, Size> {
  claim every part: Code { (result.get(part) else 0) == free(state, viewer, part) }

  var shelf = Map<Code, Size>()
  for row in state.stock.all().under(viewer.shop()) {
    invariant every part: Code {
      (shelf.get(part) else 0)
        == if _rest.rows_left().has(viewer.key(Text(part))) { 0 } else { free(state, viewer, part) }
    }

    // allow(slow-guard): a key is at most 40 bytes.
    shelf[Code(row.key().1)] = viewer.open(row.value())
  }

  shelf
}

data StockLine { part: Text, count: Int }
data StockPage is Json { stock: List<StockLine>, next: Text? }

fn list(caller: SignedIn<Text>, request: Request, wanted: paging.Wanted) -> StockPage {
  database.read(request, state => {
    viewer = access.staff(state, caller)
    rows = state.stock.all().under(viewer.shop())
    page = rows.page(wanted.from, wanted.limit, ((_, part), row) => {
      StockLine { part, count: viewer.open(row) }
    })

    StockPage { stock: page.items, next: page.next }
  })
}

type Counted = Int where 0 <= it <= 1_000_000
data Count { part: Code, count: Counted }
type Counts = List<Count> where it.size <= 10_000
data Recount is Json { stock: Counts }

// Parts that the request leaves out keep their counts.
fn recount(caller: SignedIn<Text>, request: Request, new: Recount) -> Response {
  if parts.find_repeat(new.stock, it => it.part) is some(at) {
    fail error.bad_request("stock[{at}] repeats a part")
  }

  database.write(request, caller, (state, tx) => {
    viewer = access.writing_owner(state, tx)
    for line in new.stock { set_count(edit state, viewer, line.part, line.count) }
    http.empty(204)
  })
}
