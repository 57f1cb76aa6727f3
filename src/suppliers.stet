// The owner's copy of each supplier's catalog.
import error
import json { Json }
import server/http { Request, Response, SignedIn }
import server/verbs { Verbs }
import ./access
import ./catalog { Catalog, Contents, Item, Piece, Replacement }
import ./parts { Code, Label, Price }
import ./state { database }

const max_suppliers = 100
const max_entries = 200_000  // In all of a shop's catalogs.

pub fn add_routes(edit router: http.Router<Text>) {
  router.read("GET /suppliers", list)
  router.write("DELETE /suppliers/:supplier", remove)
  router.with(http.Options { max_body: 16 << 20, cpu: 5s }, group => {
    group.write("PUT /suppliers/:supplier", upload)
    group.read("GET /suppliers/:supplier", show)
  })
}

data Summary { supplier: Text, items: Int, replacements: Int }
data Suppliers is Json { suppliers: List<Summary> }

fn list(caller: SignedIn<Text>, request: Request) -> Suppliers {
  database.read(request, state => {
    viewer = access.owner(state, caller)
    var suppliers = List<Summary>()
    for row in state.catalogs.all().under(viewer.shop()) {
      stored = row.value()
      Catalog { items, replacements } = viewer.open(stored)
      suppliers.push(Summary {
        supplier: row.key().1,
        items: items.size,
        replacements: replacements.size,
      })
    }

    Suppliers { suppliers }
  })
}

fn show(caller: SignedIn<Text>, request: Request, supplier: Label) -> Catalog {
  database.read(request, state => {
    viewer = access.owner(state, caller)
    copy viewer.open(error.found(state.catalogs.get(viewer.key(Text(supplier)))))
  })
}

// An item with no contents is one piece, whose part number is the item's own.
data NewItem { sku: Code, price: Price, contents: Contents? }
data NewCatalog is Json { items: List<NewItem> = [], replacements: List<Replacement> = [] }

fn NewItem.to_item(self) -> Item {
  Item { sku: @sku, price: @price, contents: @contents else [Piece { part: @sku }] }
}

fn check_catalog(new: Catalog) {
  if parts.find_repeat(new.items, it => it.sku) is some(at) {
    fail error.bad_request("items[{at}] repeats a sku")
  }

  for at, item in new.items {
    is_clear = parts.find_repeat(item.contents, it => it.part) is none
    error.check(is_clear, "items[{at}] lists a part twice")
  }

  for at, replacement in new.replacements {
    error.check(replacement.old_part != replacement.new_part, "replacements[{at}] replaces itself")
    if (replacement.first_year, replacement.last_year) is (some(first), some(last)) {
      error.check(first <= last, "replacements[{at}] ends before it begins")
    }
  }
}

// Replaces the supplier's whole catalog.
fn upload(caller: SignedIn<Text>, request: Request, supplier: Label, sent: NewCatalog) -> Response {
  new = Catalog { items: sent.items.map(it => it.to_item()), replacements: sent.replacements }
  check_catalog(new)
  database.write(request, caller, (state, tx) => {
    viewer = access.writing_owner(state, tx)
    state.catalogs.put(viewer.key(Text(supplier)), viewer.seal(new))

    var entries = 0
    for row in state.catalogs.all().under(viewer.shop()) {
      entries += viewer.open(row.value()).entry_count()
    }

    if entries > max_entries or state.catalogs.count_under(viewer.shop()) > max_suppliers {
      fail error.conflict(
        "a shop has at most {max_suppliers} suppliers, with {max_entries} parts and replacements",
        code: "quota",
      )
    }

    http.empty(204)
  })
}

fn remove(caller: SignedIn<Text>, request: Request, supplier: Label) -> Response {
  database.write(request, caller, (state, tx) => {
    key = access.writing_owner(state, tx).key(Text(supplier))
    if not state.catalogs.has(key) { fail error.not_found() }
    state.catalogs.remove(key)
    http.empty(204)
  })
}
