// Who may do what. Handlers look inside rows only through a Viewer, and don't test the caller
// themselves.
import error
import server/http
import server/private_rows { Private, Reader }
import server/saved_state { Tx }
import server/store
import ./state { OpenJob, Rebuilder, ShopTable, State }

pub type Role = owner | rebuilder

// Someone who works in a shop, as of one read or change.
pub check Viewer { reader: Reader, pub readonly member: Text }

// Admits the owner or a rebuilder.
pub fn staff(state: State, caller: http.SignedIn<Text>) -> Viewer {
  claim if succeeds { state.shop_of(caller.id) == result.reader.owner }
  claim if succeeds { result.member == caller.id }

  shop = state.shop_of(caller.id) else fail no_shop()
  Viewer { reader: private_rows.read_as(shop), member: caller.id }
}

// The same for whoever a change is made for, which is who the rules on stored data judge.
pub fn writing_staff(state: State, tx: Tx) -> Viewer {
  claim if succeeds { state.shop_of(tx.user_id) == result.reader.owner }
  claim if succeeds { result.member == tx.user_id }

  shop = state.shop_of(tx.user_id) else fail no_shop()
  Viewer { reader: private_rows.read_as(shop), member: tx.user_id }
}

fn no_shop() -> error.Error {
  error.forbidden("open a shop or join one first", code: "no_shop")
}

// Admits only the owner.
pub fn owner(state: State, caller: http.SignedIn<Text>) -> Viewer {
  claim if succeeds { result.reader.owner == caller.id }

  only_owner(staff(state, caller))
}

pub fn writing_owner(state: State, tx: Tx) -> Viewer {
  claim if succeeds { result.reader.owner == tx.user_id }

  only_owner(writing_staff(state, tx))
}

fn only_owner(take viewer: Viewer) -> Viewer {
  if viewer.role() is not :owner {
    fail error.forbidden("only the shop's owner may do that", code: "owner_only")
  }

  viewer
}

pub fn Viewer.shop(self) -> Str { @reader.owner }

pub fn Viewer.role(self) -> Role {
  if @member == @shop() { :owner } else { :rebuilder }
}

// The key of one of the shop's rows.
pub fn Viewer.key(self, id: Str) -> (Text, Text) { (@shop(), id) }

// Makes a row that belongs to the shop.
pub fn Viewer.seal<T>(self, take row: T) -> Private<T> { Private(@shop(), row) }

// Looks inside one of the shop's rows.
pub fn Viewer.open<T>(self, row: Private<T>) -> read T {
  from row

  row.read(@reader) else panic("a shop's keys lead only to its own rows")
}

// What's in the shop's row with this id, for claims.
pub spec fn Viewer.row_of<T: Copy + Owned, By: store.Indexes<(Text, Text), Private<T>>>(
  self,
  rows: ShopTable<T, By>,
  id: Str,
) -> T? {
  (try rows.row((@reader.owner, id))).read(@reader)
}

// The owner may dismiss any rebuilder of theirs, and a rebuilder may leave.
pub fn Viewer.may_dismiss(self, member: Str, row: Private<Rebuilder>) -> Bool {
  row.owner == @shop() and (@role() is :owner or member == @member)
}

pub fn Viewer.may_change(self, job: OpenJob) -> Bool { @role() is :owner or job.author == @member }
