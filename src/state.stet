// The stored data, and the rules that every change to it has to pass.
import server/private_rows { Private }
import server/saved_state { Tx }
import server/store

pub type ShopName = Text where 1 <= it.size <= 200

pub data Shop { name: ShopName }

// A shop's id is its owner's member id. A `Private` row belongs to a shop.
pub type State { pub shops: store.Table<Text, Private<Shop>> = store.Table() }
pub State is store.Tables

pub const database = saved_state.Database<State>.new()

// When an owner deletes their account, their shop goes too. The library calls this as that member.
pub fn State.remove_member(edit self, edit tx: Tx, _member_id: Str) {
  State { shops: _ } = self  // A new table won't compile until it's listed here.
  @shops.remove(tx.user_id)
}

pub State is saved_state.Stored {
  keeps_members = true

  fn rules(before: State, after: State, edit tx: Tx) {
    State { shops } = after  // A new table won't compile until it's listed here.

    own_shop = shops.all_changes(before.shops, (shop, _, _) => shop == tx.user_id)
    tx.guard_rule("a member changes only their own shop", own_shop)
  }
}
