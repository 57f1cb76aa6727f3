// Opening a shop, and taking on its rebuilders.
import codec
import error
import json { Json }
import sha256
import server/http { Created, Reply, Request, Response, SignedIn }
import server/private_rows { Private }
import server/verbs { Verbs }
import ./access { Role }
import ./state { database, Invitation, Rebuilder, Shop, ShopName, State }

const invitation_lifetime = 24h * 7
const max_people = 500  // Rebuilders and open invitations, in one shop.

pub fn add_routes(edit router: http.Router<Text>) {
  router.write("POST /shop", open)
  router.read("GET /shop", show)
  router.write("POST /invitations", invite)
  router.write("POST /rebuilders", join)
  router.write("DELETE /rebuilders/:id", dismiss)
}

fn check_has_no_shop(state: State, member: Str) {
  if state.shop_of(member) is not none {
    fail error.conflict("you already work in a shop", code: "has_shop")
  }
}

data NewShop is Json { name: ShopName }

fn open(caller: SignedIn<Text>, request: Request, new: NewShop) -> Response {
  database.write(request, caller, (state, tx) => {
    check_has_no_shop(state, tx.user_id)
    state.shops.insert(tx.user_id, Private(tx.user_id, Shop { name: new.name }))
    Created(new).respond()
  })
}

data RebuilderView { id: Text, name: Text }
data ShopView is Json { name: Text, your_role: Role, rebuilders: List<RebuilderView> }

fn show(caller: SignedIn<Text>, request: Request) -> ShopView {
  database.read(request, state => {
    viewer = access.staff(state, caller)
    shop = error.found(state.shops.get(viewer.shop()))
    var rebuilders = List<RebuilderView>()
    for row in state.rebuilders.all_with_key(it => it.shop, viewer.shop()) {
      rebuilders.push(RebuilderView { id: row.key(), name: viewer.open(row.value()).name })
    }

    ShopView { name: viewer.open(shop).name, your_role: viewer.role(), rebuilders }
  })
}

fn hash_of(code: Str) -> Text { codec.hex(sha256.sha256(code)) }

data NewInvitation is Json { code: Text, expires: Moment }

fn invite(caller: SignedIn<Text>, request: Request) -> Response {
  database.write(request, caller, (state, tx) => {
    viewer = access.writing_owner(state, tx)
    shop = viewer.shop()
    for (hash, invitation) in state.invitations.all_with_key(it => it.shop, shop).to_list() {
      if invitation.expires <= tx.now { state.invitations.remove(hash) }
    }

    people = state.rebuilders.count_by(it => it.shop, shop)
      + state.invitations.count_by(it => it.shop, shop)
    if people >= max_people {
      fail error.conflict(
        "a shop has at most {max_people} rebuilders and invitations",
        code: "quota",
      )
    }

    new = NewInvitation { code: codec.hex(Random.bytes(16)), expires: tx.now + invitation_lifetime }
    state.invitations.insert(hash_of(new.code), Invitation { shop, expires: new.expires })
    tx.mark_response_secret()
    Created(new).respond()
  })
}

data Joining is Json { code: Text }

fn join(caller: SignedIn<Text>, request: Request, joining: Joining) -> Response {
  database.write(request, caller, (state, tx) => {
    check_has_no_shop(state, tx.user_id)
    hash = hash_of(joining.code)
    invitation = error.found(state.invitations.get(hash))
    if invitation.expires <= tx.now { fail error.not_found() }

    name = error.found(tx.members.get(tx.user_id)).name
    state.invitations.remove(hash)
    state.rebuilders.insert(tx.user_id, Private(invitation.shop, Rebuilder { name }))
    http.empty(204)
  })
}

fn dismiss(caller: SignedIn<Text>, request: Request, id: Str) -> Response {
  database.write(request, caller, (state, tx) => {
    viewer = access.writing_staff(state, tx)
    if not viewer.may_dismiss(id, error.found(state.rebuilders.get(id))) { fail error.not_found() }
    state.rebuilders.remove(id)

    // They may hold a spare code, which would let them back in.
    state.withdraw_invitations(viewer.shop())
    tx.withhold_stored_responses(id)
    http.empty(204)
  })
}
