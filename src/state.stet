// The stored data, and the rules that every change to it has to pass.
part old_versions

import server/private_rows { Private }
import server/saved_state { Tx }
import server/store
import ./batch_rules
import ./batch_size
import ./catalog { Catalog, Piece }
import ./parts { Code, Label }
import ./planning/decisions { Decisions }
import ./planning/plan { Plan }
import ./planning/promises { Missing }
import ./planning/review { Question }
import ./planning/years { Years }
import ./teardown { Bench, Teardown, Unit }

pub type ShopName = Text where 1 <= it.size <= 200

pub data Shop { name: ShopName }
pub data Rebuilder { name: Text }
pub data Invitation { shop: Text, expires: Moment }

// `answers` are the owner's, by listed part.
pub data OpenJob { author: Text, teardown: Teardown, answers: Map<Code, Decisions> = Map() }

// `revision` is the shop's, when the plan was made. `years_left` is what accepting it would narrow
// each job with no year to.
pub data Proposal {
  revision: Int,
  plan: Plan,
  questions: List<Question>,
  year_conflicts: List<Label> = [],
  years_left: Map<Label, Years> = Map(),
}

// A batch from before back orders isn't tracked, so its jobs aren't among the waiting ones.
pub data Batch { accepted_at: Moment, jobs: List<Label>, plan: Plan, is_tracked: Bool = false }

// What's kept of an accepted job's list, for as long as it waits for parts. If its unit has no
// year, `years_left` has those that suit all of its batches.
pub data WaitingJob { bench: Bench, unit: Unit, answers: Map<Code, Decisions>, years_left: Years }

pub fn WaitingJob.list_of(self, take lines: List<Piece>) -> Teardown {
  Teardown { bench: @bench, unit: @unit, lines }
}

// One waiting job's. Each listed part is on just one line, and they're in order.
pub data Backorders { lines: List<Piece> }

pub data ByShop { shop: store.Index<Text> }

pub ByShop is store.Indexes<Text, Private<Rebuilder>> {
  fn add_keys(edit self, _member: Text, row: Private<Rebuilder>) { @shop.add(row.owner) }
}

pub data ByInviter { shop: store.Index<Text> }

pub ByInviter is store.Indexes<Text, Invitation> {
  fn add_keys(edit self, _hash: Text, invitation: Invitation) { @shop.add(invitation.shop) }
}

// Adds up what each shop's batches hold, for its quota.
pub data Held { entries: store.Index<Text> }

pub Held is store.Indexes<(Text, Text), Private<Batch>> {
  fn add_keys(edit self, _key: (Text, Text), row: Private<Batch>) {
    count = batch_size.entries_in(row.read_for_index(@entries).plan)
    @entries.add_amount(row.owner, count)
  }
}

// Adds up the answers that each shop's waiting jobs keep, and their doubts, for its quotas.
pub data Kept { answers: store.Index<Text>, doubts: store.Index<Text> }

pub Kept is store.Indexes<(Text, Text), Private<WaitingJob>> {
  fn add_keys(edit self, _key: (Text, Text), row: Private<WaitingJob>) {
    (answers, doubts) = decisions.sizes_of(row.read_for_index(@answers).answers)
    @answers.add_amount(row.owner, answers)
    @doubts.add_amount(row.owner, doubts)
  }
}

// Adds up each shop's back orders, for its quota.
pub data Owed { count: store.Index<Text> }

pub Owed is store.Indexes<(Text, Text), Private<Backorders>> {
  fn add_keys(edit self, _key: (Text, Text), row: Private<Backorders>) {
    size = row.read_for_index(@count).lines.size
    @count.add_amount(row.owner, size)
  }
}

// Each key begins with the id of the shop that owns the row.
pub type ShopTable<T: Copy + Owned, By: store.Indexes<(Text, Text), Private<T>> = store.NoIndexes> =
  store.Table<(Text, Text), Private<T>, store.InMemory, By>

// A shop's id is its owner's member id. A `Private` row belongs to a shop, and can only be read
// through access.stet.
pub type State {
  pub shops: store.Table<Text, Private<Shop>> = store.Table(),
  // By member id.
  pub rebuilders: store.Table<Text, Private<Rebuilder>, store.InMemory, ByShop> = store.Table(),
  // By the hash of the code.
  pub invitations: store.Table<Text, Invitation, store.InMemory, ByInviter> = store.Table(),
  // Free pieces, by shop and part number.
  pub stock: ShopTable<Size> = store.Table(),
  // By shop and supplier.
  pub catalogs: ShopTable<Catalog> = store.Table(),
  // By shop and job number.
  pub open_jobs: ShopTable<OpenJob> = store.Table(),
  // By shop and id.
  pub proposals: ShopTable<Proposal> = store.Table(),
  // By shop and id.
  pub batches: ShopTable<Batch, Held> = store.Table(),
  // The id of each job's first batch, by shop and job number.
  pub ordered_jobs: ShopTable<Text> = store.Table(),
  // The suppliers who have delivered, by shop and batch.
  pub deliveries: ShopTable<List<Label>> = store.Table(),
  // The copies that didn't come, by shop and batch, and then by supplier.
  pub missing: ShopTable<Map<Label, Missing>> = store.Table(),
  // Those with back orders or with pieces on order, by shop and job number.
  pub waiting_jobs: ShopTable<WaitingJob, Kept> = store.Table(),
  // By shop and job number.
  pub backorders: ShopTable<Backorders, Owed> = store.Table(),
  // The pieces that are promised from undelivered orders, by shop and job number.
  pub on_order: ShopTable<Size> = store.Table(),
  // How often what each shop's proposals are planned from has changed.
  revisions: store.Table<Text, Int> = store.Table(),
}

pub State is store.Tables

pub const database = saved_state.Database<State>.new()

pub fn State.new() -> State { State {} }

// Returns the shop that this member owns or works in.
pub fn State.shop_of(self, member: Str) -> Text? {
  if @shops.has(member) { return member }
  (try @rebuilders.get(member)).owner
}

pub fn State.revision(self, shop: Str) -> Int { @revisions.get(shop) else 0 }

// Returns whether everything that the proposal was worked out from is still as it was.
pub fn State.is_current(self, shop: Str, proposal: Proposal) -> Bool {
  proposal.revision == @revision(shop)
}

pub fn State.withdraw_invitations(edit self, shop: Str) {
  _ = @invitations.remove_range_by(it => it.shop, :exactly(shop))
}

// When an owner deletes their account, their shop goes too. The library calls this as that member,
// in one change after another, for as long as it returns true.
pub fn State.remove_member(edit self, edit tx: Tx, _member_id: Str) -> Bool {
  // A new table won't compile until it's listed here.
  State {
    shops: _,
    rebuilders: _,
    invitations: _,
    stock: _,
    catalogs: _,
    open_jobs: _,
    proposals: _,
    batches: _,
    ordered_jobs: _,
    deliveries: _,
    missing: _,
    waiting_jobs: _,
    backorders: _,
    on_order: _,
    revisions: _,
  } = self

  member = tx.user_id
  if @shop_of(member) is some(shop) {
    @withdraw_invitations(shop)
    @rebuilders.remove(member)
    if shop != member { return false }

    @shops.remove(member)
    _ = @rebuilders.remove_range_by(it => it.shop, :exactly(member))
    @revisions.remove(member)
  }

  // Nobody works in the shop now, so nobody sees its rows go bit by bit.
  limit = 1_000
  removed = [
    @stock.remove_range(:under(member), limit).size,
    @catalogs.remove_range(:under(member), limit).size,
    @open_jobs.remove_range(:under(member), limit).size,
    @proposals.remove_range(:under(member), limit).size,
    @batches.remove_range(:under(member), limit).size,
    @ordered_jobs.remove_range(:under(member), limit).size,
    @deliveries.remove_range(:under(member), limit).size,
    @missing.remove_range(:under(member), limit).size,
    @waiting_jobs.remove_range(:under(member), limit).size,
    @backorders.remove_range(:under(member), limit).size,
    @on_order.remove_range(:under(member), limit).size,
  ]

  removed.any(count => count == limit)
}

pub State is saved_state.Stored {
  keeps_members = true

  // This follows every change, so no route can forget to make a proposal stale. A waiting job is
  // only removed once it has no back orders, so that isn't planned from.
  fn add_to_change(before: State, edit after: State, edit tx: Tx) {
    shop = after.shop_of(tx.user_id) else return
    is_same = after.stock.all_changes(before.stock, (_, _, _) => false)
      and after.catalogs.all_changes(before.catalogs, (_, _, _) => false)
      and after.open_jobs.all_changes(before.open_jobs, (_, _, _) => false)
      and after.backorders.all_changes(before.backorders, (_, _, _) => false)
      and after.waiting_jobs.all_changes(before.waiting_jobs, (_, _, row) => row is none)
    if not is_same { after.revisions.put(shop, before.revision(shop) + 1) }
  }

  fn rules(before: State, after: State, edit tx: Tx) {
    // A new table won't compile until it's listed here.
    State {
      shops,
      rebuilders,
      invitations,
      stock,
      catalogs,
      open_jobs,
      proposals,
      batches,
      ordered_jobs,
      deliveries,
      missing,
      waiting_jobs,
      backorders,
      on_order,
      revisions,
    } = after

    member = tx.user_id

    own_shop = shops.all_changes(before.shops, (shop, _, _) => shop == member)
    kept_own_shop = tx.keeps_rule("a member changes only their own shop", own_shop)
    proved require kept_own_shop

    only_owner_invites =
      invitations.all_new_values(before.invitations, it => it.shop, shop => shop == member)
    kept_only_owner_invites =
      tx.keeps_rule("only its owner invites people to a shop", only_owner_invites)
    proved require kept_only_owner_invites

    joined_or_left = rebuilders.all_changes(before.rebuilders, (id, was, now) => match (was, now) {
      (none, some(row)) => id == member and uses_invitation(before, after, row.owner)
      (some(row), none) => id == member or row.owner == member
      else => false
    })

    tx.guard_rule("a rebuilder joins by invitation, and leaves or is dismissed", joined_or_left)

    own_stock = changes_only(stock, before.stock, member)
    kept_own_stock = tx.keeps_rule("only the owner changes the stock", own_stock)
    proved require kept_own_stock

    own_catalogs = changes_only(catalogs, before.catalogs, member)
    kept_own_catalogs = tx.keeps_rule("only the owner changes a catalog", own_catalogs)
    proved require kept_own_catalogs

    tx.guard_rule(
      "a shop's stock is within its quota",
      stock.count_under(member) <= 100_000,
      message: "a shop stocks at most 100,000 different parts",
    )

    workplace = before.shop_of(member) else member
    own_jobs = changes_only(open_jobs, before.open_jobs, workplace)
    kept_own_jobs = tx.keeps_rule("only its staff change a shop's lists", own_jobs)
    proved require kept_own_jobs

    own_proposals = changes_only(proposals, before.proposals, member)
    kept_own_proposals = tx.keeps_rule("only the owner proposes", own_proposals)
    proved require kept_own_proposals

    only_owner_accepts = changes_only(batches, before.batches, member)
      and changes_only(ordered_jobs, before.ordered_jobs, member)
    kept_only_owner_accepts = tx.keeps_rule("only the owner accepts a batch", only_owner_accepts)
    proved require kept_only_owner_accepts

    own_deliveries = changes_only(deliveries, before.deliveries, member)
      and changes_only(missing, before.missing, member)
    kept_own_deliveries = tx.keeps_rule("only the owner records a delivery", own_deliveries)
    proved require kept_own_deliveries

    own_backorders = changes_only(waiting_jobs, before.waiting_jobs, member)
      and changes_only(backorders, before.backorders, member)
      and changes_only(on_order, before.on_order, member)
    kept_own_backorders = tx.keeps_rule("only the owner changes what a job is owed", own_backorders)
    proved require kept_own_backorders

    is_final = only_grows(batches, before.batches, after)
      and only_grows(ordered_jobs, before.ordered_jobs, after)
    kept_is_final =
      tx.keeps_rule("a batch stays as it was accepted, while its shop lasts", is_final)
    proved require kept_is_final

    ordered_once = open_jobs.all_changes(
      before.open_jobs,
      (key, _, row) => row is none or not ordered_jobs.has(key),
    )
      and ordered_jobs.all_changes(
        before.ordered_jobs,
        (key, _, row) => row is none or not open_jobs.has(key),
      )
    tx.guard_rule("a job that's been ordered for isn't open", ordered_once)

    goes_stale = all_changed_shops(stock, before.stock, shop => is_revised(before, after, shop))
      and all_changed_shops(catalogs, before.catalogs, shop => is_revised(before, after, shop))
      and all_changed_shops(open_jobs, before.open_jobs, shop => is_revised(before, after, shop))
      and all_changed_shops(backorders, before.backorders, shop => is_revised(before, after, shop))
      and waiting_jobs.all_changes(
        before.waiting_jobs,
        ((shop, _), _, row) => row is none or is_revised(before, after, shop),
      )
      and revisions.all_changes(before.revisions, (shop, _, _) => is_revised(before, after, shop))
    tx.guard_rule("a change to what's planned from raises the revision", goes_stale)

    if own_stock and only_owner_accepts and own_deliveries and own_backorders {
      batch_rules.guard(before, after, edit tx)
    }
  }
}

// Returns whether every row that changed is this shop's.
fn changes_only<T: Copy + Owned + Equal, By: store.Indexes<(Text, Text), Private<T>>>(
  rows: ShopTable<T, By>,
  before: ShopTable<T, By>,
  shop: Str,
) -> Bool {
  rows.all_changes(before, ((owner, _), _, row) => {
    owner == shop and (row is none or row?.owner == shop)
  })
}

// Returns whether no row was changed or removed, unless its shop has gone.
fn only_grows<T: Copy + Owned + Equal, By: store.Indexes<(Text, Text), Private<T>>>(
  rows: ShopTable<T, By>,
  before: ShopTable<T, By>,
  after: State,
) -> Bool {
  rows.all_changes(before, ((shop, _), was, _) => was is none or not after.shops.has(shop))
}

fn all_changed_shops<T: Copy + Owned + Equal, By: store.Indexes<(Text, Text), Private<T>>>(
  rows: ShopTable<T, By>,
  before: ShopTable<T, By>,
  rule: fn(Str) -> Bool,
) -> Bool {
  rows.all_changes(before, ((shop, _), _, _) => rule(shop))
}

// Returns whether the shop's revision has gone up, or the shop has gone.
fn is_revised(before: State, after: State, shop: Str) -> Bool {
  after.revision(shop) > before.revision(shop) or not after.shops.has(shop)
}

fn uses_invitation(before: State, after: State, shop: Str) -> Bool {
  after.invitations.count_by(it => it.shop, shop) < before.invitations.count_by(it => it.shop, shop)
}
