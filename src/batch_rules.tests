// These tests break each rule on purpose, as state.tests does.
import ./planning/planner
import ./planning/review { Question }
import ./planning/samples { counts, market_of, needs_of }
import ./state { OpenJob, Proposal, Shop }
import ./teardown { Teardown, Unit }

const not_proposed = "a batch is a current, reviewed proposal, and closes its jobs"
const not_once = "each of a batch's orders is delivered at most once"
const wrong_stock = "a batch takes just its shelf pieces, and a delivery adds just its spares"

fn unit() -> Unit { Unit { model: "48RE", year: none } }

// Job 0 takes two As from the shelf and one from a kit, which leaves an A and a B to spare.
fn sample_plan() -> Plan {
  planner.make_plan(needs_of([("A", 3)]), counts("AA"), market_of([("AAB", 5)]))
}

fn sample_proposal() -> Proposal { Proposal { revision: 0, plan: sample_plan(), questions: [] } }

fn State.set(edit self, part: Str, count: Size) { @stock.put(("ann", part), Private("ann", count)) }

fn proposed(proposal: Proposal) -> State {
  var shop = State()
  shop.shops.put("ann", Private("ann", Shop { name: "ann" }))
  shop.set("A", 2)
  list = Teardown { bench: "1", unit: unit(), lines: [] }
  shop.open_jobs.put(("ann", "0"), Private("ann", OpenJob { author: "ann", teardown: list }))
  shop.proposals.put(("ann", "p"), Private("ann", proposal))
  shop
}

fn State.accept(edit self) {
  @set("A", 0)
  @open_jobs.remove(("ann", "0"))
  @ordered_jobs.put(("ann", "0"), Private("ann", "p"))
  batch = Batch { accepted_at: Moment.epoch(), jobs: ["0"], plan: sample_plan() }
  @batches.put(("ann", "p"), Private("ann", batch))
}

fn State.mark_delivered(edit self, suppliers: List<Label>) {
  @deliveries.put(("ann", "p"), Private("ann", suppliers))
}

fn State.deliver(edit self) {
  @mark_delivered(["ACME"])
  @set("A", 1)
  @set("B", 1)
}

fn broken_rule(before: State, make_edit: fn(edit State)) -> Text? {
  var after = copy before, tx = saved_state.fake_tx("ann", Moment.epoch())
  make_edit(edit after)
  saved_state.run_rules(before, after, edit tx)
  "{(try tx.broken_rule).text()}"
}

fn accepting(proposal: Proposal) -> Text? { broken_rule(proposed(proposal), shop => shop.accept()) }

fn accepting_but(slip: fn(edit State)) -> Text? {
  broken_rule(proposed(sample_proposal()), shop => {
    shop.accept()
    slip(edit shop)
  })
}

fn delivering_but(slip: fn(edit State)) -> Text? {
  var accepted = proposed(sample_proposal())
  accepted.accept()
  broken_rule(accepted, shop => {
    shop.deliver()
    slip(edit shop)
  })
}

expect accepting_but(_ => {}) is none and delivering_but(_ => {}) is none

test "a batch is a current, reviewed proposal, and closes its jobs" {
  var other = sample_proposal()
  other.plan.purchases[0].count = 2
  expect accepting(other) == not_proposed
  expect accepting(Proposal { ..sample_proposal(), revision: -1 }) == not_proposed

  open = Question {
    job: "0",
    unit: unit(),
    listed: "A",
    old_part: "A",
    new_part: "B",
    reason: :supplier_unsure,
    note: "",
    answer: none,
  }

  expect accepting(Proposal { ..sample_proposal(), questions: [open] }) == not_proposed
  expect accepting(Proposal { ..sample_proposal(), year_conflicts: ["0"] }) == not_proposed
  expect accepting_but(shop => shop.ordered_jobs.remove(("ann", "0"))) == not_proposed
}

test "a batch takes just its shelf pieces" {
  expect accepting_but(shop => shop.set("A", each(1, 2))) == wrong_stock
  expect accepting_but(shop => shop.set("B", 1)) == wrong_stock
}

test "a delivery adds just its spares" {
  expect delivering_but(shop => shop.set("A", each(0, 2))) == wrong_stock
  expect delivering_but(shop => shop.stock.remove(("ann", "B"))) == wrong_stock
  expect delivering_but(shop => shop.set("C", 1)) == wrong_stock
}

test "an order isn't delivered twice, by another supplier, or undelivered" {
  expect delivering_but(shop => shop.mark_delivered(["ACME", "ACME"])) == not_once
  expect delivering_but(shop => shop.mark_delivered(["ACME", "OTHER"])) == not_once

  var delivered = proposed(sample_proposal())
  delivered.accept()
  delivered.deliver()
  expect broken_rule(delivered, shop => shop.deliveries.remove(("ann", "p"))) == not_once
}
