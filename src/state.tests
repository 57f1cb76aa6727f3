// These tests break each rule in `State.rules` on purpose. The routes never do, so nothing else
// would notice if a rule were weakened or removed.

// Ann and Cy each own a shop. Bo works for Ann, who has one invitation open.
fn two_shops() -> State {
  var state = State {}
  for owner in ["ann", "cy"] { state.shops.put(owner, Private(owner, Shop { name: owner })) }
  state.rebuilders.put("bo", Private("ann", Rebuilder { name: "bo" }))
  state.invitations.put("hash", invitation_to("ann"))
  state.stock.put(("ann", "SEAL"), Private("ann", 2))
  state.catalogs.put(("ann", "ACME"), Private("ann", Catalog { items: [], replacements: [] }))
  list = Teardown { bench: "1", unit: teardown.Unit { model: "4L60E", year: none }, lines: [] }
  state.open_jobs.put(("ann", "1"), Private("ann", OpenJob { author: "bo", teardown: list }))
  state.proposals.put(("ann", "p"), Private("ann", Proposal {
    revision: 0,
    plan: empty_plan(),
    questions: [],
  }))

  state.batches.put(("ann", "b"), Private("ann", empty_batch()))
  state.ordered_jobs.put(("ann", "0"), Private("ann", "b"))
  state.deliveries.put(("ann", "b"), Private("ann", []))
  state.missing.put(("ann", "b"), Private("ann", Map()))
  state.add_waiting_job("0")
  state
}

fn State.add_waiting_job(edit self, job: Str) {
  waiting = WaitingJob {
    bench: "1",
    unit: Unit { model: "4L60E", year: none },
    answers: Map(),
    years_left: years.all_years(),
  }

  @on_order.put(("ann", job), Private("ann", 1))
  @waiting_jobs.put(("ann", job), Private("ann", waiting))
  @backorders.put(("ann", job), Private("ann", Backorders { lines: [Piece { part: "DRUM" }] }))
}

fn empty_batch() -> Batch {
  Batch { accepted_at: Moment.epoch(), jobs: [], plan: empty_plan(), is_tracked: true }
}

fn empty_plan() -> Plan {
  Plan { lines: [], purchases: [], loose_total: 0, is_cheapest: true }
}

fn invitation_to(shop: Str) -> Invitation { Invitation { shop, expires: Moment.epoch() } }

// Returns the first rule that `member` breaks by making this edit to the two shops.
fn broken_rule(member: Str, make_edit: fn(edit State)) -> Text? {
  before = two_shops()
  var after = copy before, tx = saved_state.fake_tx(member, Moment.epoch())
  make_edit(edit after)
  saved_state.run_rules(before, after, edit tx)
  "{(try tx.broken_rule).text()}"
}

fn is_allowed(member: Str, make_edit: fn(edit State)) -> Bool {
  broken_rule(member, make_edit) is none
}

test "a member changes only their own shop" {
  expect is_allowed("ann", state => state.shops.remove("ann"))
  expect not is_allowed("cy", state => state.shops.remove("ann"))
}

test "only its owner invites people to a shop" {
  expect is_allowed("ann", state => state.invitations.put("new", invitation_to("ann")))
  expect not is_allowed("bo", state => state.invitations.put("new", invitation_to("ann")))
}

test "a rebuilder joins by invitation, and leaves or is dismissed" {
  di = Private("ann", Rebuilder { name: "di" })
  expect not is_allowed("di", state => state.rebuilders.put("di", di))
  expect is_allowed("di", state => {
    state.invitations.remove("hash")
    state.rebuilders.put("di", di)
  })

  member = each("ann", "bo", "cy")
  expect is_allowed(member, state => state.rebuilders.remove("bo")) == (member != "cy")
}

test "only the owner changes the stock, a catalog, a proposal or a delivery" {
  member = each("ann", "bo", "cy")
  expect broken_rule(member, state => state.stock.remove(("ann", "SEAL")))
    == if member == "ann" { none } else { "only the owner changes the stock" }
  expect broken_rule(member, state => state.catalogs.remove(("ann", "ACME")))
    == if member == "ann" { none } else { "only the owner changes a catalog" }
  expect is_allowed(member, state => state.proposals.remove(("ann", "p"))) == (member == "ann")
  expect is_allowed(member, state => state.deliveries.remove(("ann", "b"))) == (member == "ann")
  expect not is_allowed("ann", state => state.stock.put(("ann", "SEAL"), Private("cy", 2)))
}

test "a shop stocks at most 100,000 different parts" {
  more = each(99_999, 100_000)
  expect (more < 100_000) == is_allowed("ann", state => {
    for part in 0..more { state.stock.put(("ann", "{part}"), Private("ann", 1)) }
  })
}

test "only its staff change a shop's lists" {
  member = each("ann", "bo", "cy")
  expect broken_rule(member, state => state.open_jobs.remove(("ann", "1")))
    == if member == "cy" { "only its staff change a shop's lists" } else { none }
}

test "only the owner accepts a batch, and then it stays as it is" {
  (member, batch) = (each("ann", "bo", "cy"), Private("ann", empty_batch()))
  expect is_allowed(member, state => state.batches.put(("ann", "p"), batch)) == (member == "ann")
  expect not is_allowed("ann", state => state.batches.remove(("ann", "b")))
  expect not is_allowed("ann", state => state.ordered_jobs.remove(("ann", "0")))
}

test "only the owner changes what a job is owed" {
  member = each("ann", "bo", "cy")
  expect broken_rule(member, state => state.backorders.remove(("ann", "0")))
    == if member == "ann" { none } else { "only the owner changes what a job is owed" }
  other = each("bo", "cy")
  expect not is_allowed(other, state => state.waiting_jobs.remove(("ann", "0")))
  expect not is_allowed(other, state => state.on_order.remove(("ann", "0")))
  expect not is_allowed(other, state => state.missing.remove(("ann", "b")))
}

test "a job that's been ordered for isn't open" {
  open = try two_shops().open_jobs.get(("ann", "1"))
  expect not is_allowed("ann", state => state.open_jobs.put(("ann", "0"), open))
  expect not is_allowed("ann", state => state.ordered_jobs.put(("ann", "1"), Private("ann", "b")))
}

test "a revision never goes back, which could make a stale proposal current" {
  expect is_allowed("ann", state => state.revisions.put("ann", 1))
  expect not is_allowed("ann", state => state.revisions.put("ann", -1))
}

test "an owner who leaves takes their shop, and nobody else's" {
  var state = two_shops(), tx = saved_state.fake_tx("ann", Moment.epoch())
  expect not state.remove_member(edit tx, "ann")
  expect state.shops.all().keys() == ["cy"]
  expect state.rebuilders.size() == 0 and state.invitations.size() == 0 and state.stock.size() == 0
  expect state.catalogs.size() == 0 and state.open_jobs.size() == 0
  expect state.proposals.size() == 0 and state.batches.size() == 0
  expect state.ordered_jobs.size() == 0 and state.deliveries.size() == 0
  expect state.waiting_jobs.size() == 0 and state.backorders.size() == 0
  expect state.missing.size() == 0 and state.on_order.size() == 0
}

test "a rebuilder who deletes their account leaves their lists, but no spare invitation" {
  var state = two_shops(), tx = saved_state.fake_tx("bo", Moment.epoch())
  expect not state.remove_member(edit tx, "bo")
  expect state.rebuilders.size() == 0 and state.invitations.size() == 0
  expect state.open_jobs.size() == 1
}

// Ann's shop has this many more rows in each table that can grow large, and Cy's has one part.
fn grown_shops(parts: Size, batches: Size, jobs: Size) -> State {
  var state = two_shops()
  state.stock.put(("cy", "SEAL"), Private("cy", 1))
  for part in 0..parts { state.stock.put(("ann", "{part}"), Private("ann", 1)) }
  for job in 0..jobs {
    state.ordered_jobs.put(("ann", "J{job}"), Private("ann", "b"))
    state.add_waiting_job("J{job}")
  }

  for id in 0..batches {
    state.batches.put(("ann", "{id}"), Private("ann", empty_batch()))
    state.deliveries.put(("ann", "{id}"), Private("ann", []))
    state.missing.put(("ann", "{id}"), Private("ann", Map()))
  }

  state
}

fn State.row_count(self) -> Int {
  @shops.size()
    + @rebuilders.size()
    + @invitations.size()
    + @stock.size()
    + @catalogs.size()
    + @open_jobs.size()
    + @proposals.size()
    + @batches.size()
    + @ordered_jobs.size()
    + @deliveries.size()
    + @waiting_jobs.size()
    + @backorders.size()
    + @on_order.size()
    + @missing.size()
    + @revisions.size()
}

// The store refuses a change that's too large, and every other shop waits for one that's nearly so.
test "a shop of any size goes in small changes, and its staff are out after the first" {
  set_time_limit(5m)
  var state = grown_shops(each(0, 999, 12_000), each(0, 999, 4_999), each(0, 999, 12_000))
  var has_more = true
  while has_more {
    before = copy state
    var tx = saved_state.fake_tx("ann", Moment.epoch())
    has_more = state.remove_member(edit tx, "ann")
    saved_state.run_rules(before, state, edit tx)
    expect tx.broken_rule is none and state.shop_of("bo") is none
    expect before.row_count() - state.row_count() <= 10_000
  }

  expect state.row_count() == 2 and state.shops.has("cy") and state.stock.has(("cy", "SEAL"))
}

test "a job that was saved before approvals kept their doubts has just its rejections" {
  list = Teardown { bench: "1", unit: teardown.Unit { model: "4L60E", year: none }, lines: [] }
  given: Answers = Map.of_pairs([(Code("B"), true), (Code("C"), false)])
  open = OpenJob.upgrade(OpenJobV1 {
    author: "bo",
    teardown: list,
    answers: Map.of_pairs([(Code("A"), given)]),
  })

  expect open.author == "bo" and open.teardown == list and open.answers.keys() == ["A"]
  expect (try open.answers.get("A")) == Map.of_pairs([(Code("C"), decisions.Decision.rejected)])
}

test "a proposal that was saved before back orders is stale, and keeps its questions" {
  answer: Bool? = each(none, true, false)
  question = Question {
    job: "1",
    unit: teardown.Unit { model: "4L60E", year: none },
    listed: "A",
    old_part: "A",
    new_part: "B",
    reason: :year_unknown,
    note: "",
    answer,
  }

  second = ProposalV2.upgrade(ProposalV1 { revision: 0, plan: empty_plan(), questions: [question] })
  expect (second.revision == 0) == (answer != true)
  proposal = Proposal.upgrade(second)
  expect not two_shops().is_current("ann", proposal)
  expect proposal.questions == [question]
}
