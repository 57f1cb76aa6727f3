// Opening a shop.
import error
import json { Json }
import server/http { Created, Reply, Request, Response, SignedIn }
import server/private_rows { Private }
import server/verbs { Verbs }
import ./access
import ./state { database, Shop, ShopName }

pub fn add_routes(edit router: http.Router<Text>) {
  router.write("POST /shop", open)
  router.read("GET /shop", show)
}

data NewShop is Json { name: ShopName }

fn open(caller: SignedIn<Text>, request: Request, new: NewShop) -> Response {
  database.write(request, caller, (state, tx) => {
    if state.shops.has(tx.user_id) {
      fail error.conflict("you already work in a shop", code: "has_shop")
    }

    state.shops.insert(tx.user_id, Private(tx.user_id, Shop { name: new.name }))
    Created(new).respond()
  })
}

data ShopView is Json { name: Text }

fn show(caller: SignedIn<Text>, request: Request) -> ShopView {
  database.read(request, state => {
    viewer = access.viewer_for(state, caller)
    shop = error.found(state.shops.get(viewer.shop()))
    ShopView { name: viewer.open(shop).name }
  })
}
