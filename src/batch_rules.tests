// These tests break each rule on purpose, as state.tests does.
import ./catalog { Piece }
import ./parts { Code, Quantity }
import ./planning/planner
import ./planning/review { Question }
import ./planning/samples { counts, market_of, needs_of }
import ./planning/years { Years }
import ./state { Backorders, OpenJob, Proposal, Shop, WaitingJob }
import ./teardown { Teardown, Unit }

const not_proposed = "a batch is a current, reviewed proposal, and closes its jobs"
const not_once = "each of a batch's orders is delivered at most once"
const wrong_stock = "a batch takes just its shelf pieces, and a delivery adds just its spares"
const missing_later = "what's missing is recorded with its delivery, and stays"
const wrong_backorders = "a piece is promised and not missing, on back order, or cancelled"
const not_kept = "a job is kept just while it's owed something"
const other_unit = "a job keeps its unit, whose years only narrow, and never run out"

fn unit() -> Unit { Unit { model: "48RE", year: none } }

// Job 0 takes two As from the shelf and one from a kit, which leaves an A and a B to spare.
fn sample_plan() -> Plan {
  planner.make_plan(needs_of([("A", 3)]), counts("AA"), market_of([("AAB", 5)]))
}

fn sample_proposal() -> Proposal { Proposal { revision: 0, plan: sample_plan(), questions: [] } }

fn State.set(edit self, part: Str, count: Size) { @stock.put(("ann", part), Private("ann", count)) }

fn proposed(proposal: Proposal) -> State {
  var shop = State()
  shop.shops.put("ann", Private("ann", Shop { name: "ann" }))
  shop.set("A", 2)
  list = Teardown { bench: "1", unit: unit(), lines: [] }
  shop.open_jobs.put(("ann", "0"), Private("ann", OpenJob { author: "ann", teardown: list }))
  shop.proposals.put(("ann", "p"), Private("ann", proposal))
  shop
}

fn State.accept(edit self) {
  @set("A", 0)
  @open_jobs.remove(("ann", "0"))
  @ordered_jobs.put(("ann", "0"), Private("ann", "p"))
  batch = Batch { accepted_at: Moment.epoch(), jobs: ["0"], plan: sample_plan(), is_tracked: true }
  @batches.put(("ann", "p"), Private("ann", batch))
}

fn State.mark_delivered(edit self, suppliers: List<Label>) {
  @deliveries.put(("ann", "p"), Private("ann", suppliers))
}

fn State.deliver(edit self) {
  @mark_delivered(["ACME"])
  @set("A", 1)
  @set("B", 1)
}

fn broken_rule(before: State, make_edit: fn(edit State)) -> Text? {
  var after = copy before, tx = saved_state.fake_tx("ann", Moment.epoch())
  make_edit(edit after)
  saved_state.run_rules(before, after, edit tx)
  "{(try tx.broken_rule).text()}"
}

fn accepting(proposal: Proposal) -> Text? { broken_rule(proposed(proposal), shop => shop.accept()) }

fn accepting_but(slip: fn(edit State)) -> Text? {
  broken_rule(proposed(sample_proposal()), shop => {
    shop.accept()
    slip(edit shop)
  })
}

fn delivering_but(slip: fn(edit State)) -> Text? {
  var accepted = proposed(sample_proposal())
  accepted.accept()
  broken_rule(accepted, shop => {
    shop.deliver()
    slip(edit shop)
  })
}

expect accepting_but(_ => {}) is none and delivering_but(_ => {}) is none

test "a batch is a current, reviewed proposal, and closes its jobs" {
  var other = sample_proposal()
  other.plan.purchases[0].count = 2
  expect accepting(other) == not_proposed
  expect accepting(Proposal { ..sample_proposal(), revision: -1 }) == not_proposed

  open = Question {
    job: "0",
    unit: unit(),
    listed: "A",
    old_part: "A",
    new_part: "B",
    reason: :supplier_unsure,
    note: "",
    answer: none,
  }

  expect accepting(Proposal { ..sample_proposal(), questions: [open] }) == not_proposed
  expect accepting(Proposal { ..sample_proposal(), year_conflicts: ["0"] }) == not_proposed
  expect accepting_but(shop => shop.ordered_jobs.remove(("ann", "0"))) == not_proposed
}

test "a batch takes just its shelf pieces" {
  expect accepting_but(shop => shop.set("A", each(1, 2))) == wrong_stock
  expect accepting_but(shop => shop.set("B", 1)) == wrong_stock
}

test "a delivery adds just its spares" {
  expect delivering_but(shop => shop.set("A", each(0, 2))) == wrong_stock
  expect delivering_but(shop => shop.stock.remove(("ann", "B"))) == wrong_stock
  expect delivering_but(shop => shop.set("C", 1)) == wrong_stock
}

test "an order isn't delivered twice, by another supplier, or undelivered" {
  expect delivering_but(shop => shop.mark_delivered(["ACME", "ACME"])) == not_once
  expect delivering_but(shop => shop.mark_delivered(["ACME", "OTHER"])) == not_once

  var delivered = proposed(sample_proposal())
  delivered.accept()
  delivered.deliver()
  expect broken_rule(delivered, shop => shop.deliveries.remove(("ann", "p"))) == not_once
}

fn State.keep_job(edit self, years_left: Years = Years.of([1, 2]), kept: Unit = unit()) {
  job = WaitingJob { bench: "1", unit: kept, answers: Map(), years_left }
  @waiting_jobs.put(("ann", "0"), Private("ann", job))
}

fn State.owe(edit self, count: Quantity, part: Code = "A") {
  @keep_job()
  @backorders.put(("ann", "0"), Private("ann", Backorders {
    lines: [Piece { part, quantity: count }],
  }))
}

fn State.owe_nothing(edit self) {
  @backorders.remove(("ann", "0"))
  @waiting_jobs.remove(("ann", "0"))
}

fn State.mark_missing(edit self, supplier: Label = "ACME") {
  missing: Missing = Map.of_pairs([(Code("AAB"), Size(1))])
  @missing.put(("ann", "p"), Private("ann", Map.of_pairs([(supplier, missing)])))
}

// The kit doesn't come, so the job is owed its A, and there are no spares.
fn State.lose_kit(edit self) {
  @mark_delivered(["ACME"])
  @mark_missing()
  @owe(1)
}

fn accepted_shop() -> State {
  var shop = proposed(sample_proposal())
  shop.accept()
  shop
}

fn losing_kit_but(slip: fn(edit State)) -> Text? {
  broken_rule(accepted_shop(), shop => {
    shop.lose_kit()
    slip(edit shop)
  })
}

fn after_losing_kit(make_edit: fn(edit State)) -> Text? {
  var shop = accepted_shop()
  shop.lose_kit()
  broken_rule(shop, make_edit)
}

expect losing_kit_but(_ => {}) is none and after_losing_kit(shop => shop.owe_nothing()) is none

test "a piece that didn't come isn't shelved" {
  expect losing_kit_but(shop => shop.set(each("A", "B"), 1)) == wrong_stock
}

test "what's missing is recorded with its delivery, and stays" {
  expect losing_kit_but(shop => shop.mark_missing("OTHER")) == missing_later
  expect after_losing_kit(shop => shop.missing.remove(("ann", "p"))) == missing_later

  var delivered = accepted_shop()
  delivered.deliver()
  expect broken_rule(delivered, shop => shop.mark_missing()) == missing_later
}

test "a piece is promised and not missing, on back order, or cancelled" {
  expect accepting_but(shop => shop.owe(1)) == wrong_backorders
  expect delivering_but(shop => shop.owe(1)) == wrong_backorders
  expect losing_kit_but(shop => shop.owe_nothing()) == wrong_backorders
  expect losing_kit_but(shop => shop.owe(2)) == wrong_backorders
  expect losing_kit_but(shop => shop.owe(1, "B")) == wrong_backorders
  expect after_losing_kit(shop => shop.owe(2)) == wrong_backorders
}

test "a job comes into a later batch only for its back orders, which that covers" {
  owed: Quantity = each(2, 3, 4)
  var before = proposed(sample_proposal())
  before.open_jobs.remove(("ann", "0"))
  before.ordered_jobs.put(("ann", "0"), Private("ann", "p"))
  expect broken_rule(before, shop => shop.accept()) == not_proposed

  before.owe(owed)
  expect broken_rule(before, shop => shop.accept())
    == if owed == 3 { wrong_backorders } else { not_proposed }
  expect (owed == 3)
    == (broken_rule(before, shop => {
      shop.accept()
      shop.owe_nothing()
    }) is none)
}

test "a job is kept just while it's owed something" {
  expect after_losing_kit(shop => shop.waiting_jobs.remove(("ann", "0"))) == not_kept
  expect after_losing_kit(shop => shop.backorders.remove(("ann", "0"))) == not_kept
  expect accepting_but(shop => shop.on_order.put(("ann", "0"), Private("ann", 1))) == not_kept
}

test "a job keeps its unit, and its years narrow just as its batches say" {
  expect after_losing_kit(shop => shop.keep_job(Years.of([2]))) is none
  expect after_losing_kit(shop => shop.keep_job(each(Years(), Years.of([2, 3])))) == other_unit
  expect after_losing_kit(shop => shop.keep_job(kept: Unit { ..unit(), year: 1999 })) == other_unit

  (narrowed, kept) = (Years.of([1]), Years.of([each(1, 2)]))
  proposal = Proposal { ..sample_proposal(), years_left: Map.of_pairs([(Label("0"), narrowed)]) }
  expect (kept == narrowed)
    == (broken_rule(proposed(proposal), shop => {
      shop.accept()
      shop.on_order.put(("ann", "0"), Private("ann", 1))
      shop.keep_job(years_left: kept)
    }) is none)
}

test "a job gains only a year that it has left, once, and keeps no answers" {
  dated = Unit { ..unit(), year: 1901 }
  expect after_losing_kit(shop => shop.keep_job(kept: dated)) is none
  for other in [
    Unit { ..dated, year: 1900 },
    Unit { ..dated, year: 1903 },
    Unit { ..dated, model: "47RE" },
  ] {
    expect after_losing_kit(shop => shop.keep_job(kept: other)) == other_unit
  }

  var answered = WaitingJob {
    bench: "1",
    unit: dated,
    answers: Map(),
    years_left: Years.of([1, 2]),
  }

  answered.answers.get_or_insert("A", Map()).put("B", :rejected)
  expect after_losing_kit(shop => shop.waiting_jobs.put(("ann", "0"), Private("ann", answered)))
    == other_unit

  var given = accepted_shop()
  given.lose_kit()
  given.keep_job(kept: dated)
  for other in [unit(), Unit { ..dated, year: 1902 }] {
    expect broken_rule(given, shop => shop.keep_job(kept: other)) == other_unit
  }
}
