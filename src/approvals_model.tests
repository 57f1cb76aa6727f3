// Takes a shop through random catalogs, lists, proposals, answers and back orders, and compares the
// server with a plain model. The model is written from the owner's rules, and shares no code with
// the server.
import json { Json }
import random { Rng }
import server/scenarios { Reply, TestClient }
import ./helpers {
  backorders_of, cancel_backorder, deliver_short, give_year, is_refused, open_shop, propose,
  upload_lists, with_server,
}

// A and B get listed. Each later letter is sold for less, so a line orders the last that fits it.
const items = `[{"sku":"C","price":3},{"sku":"D","price":2},{"sku":"E","price":1}]`
const sold: List<Text> = ["C", "D", "E"]

data Swap is Json {
  old_part: Text,
  new_part: Text,
  model: Text?,
  first_year: Int?,
  last_year: Int?,
  is_uncertain: Bool,
  note: Text,
}

data Unit { model: Text, year: Int? }

fn Swap.applies_to(self, unit: Unit) -> Bool {
  (@model else unit.model) == unit.model
    and (unit.year is not some(year) or (@first_year else 0) <= year <= (@last_year else 9999))
}

fn Swap.is_sure_for(self, unit: Unit) -> Bool {
  not @is_uncertain and (unit.year is not none or (@first_year is none and @last_year is none))
}

// The parts of a proposal that the model looks at.
data Doubt { old_part: Text, first_year: Int?, last_year: Int?, reason: Text, note: Text }

data Question {
  number: Int,
  job: Text,
  model: Text,
  year: Int?,
  listed: Text,
  new_part: Text,
  is_approved: Bool?,
  doubts: List<Doubt>,
}

data Ordered { part: Text, supplier: Text }
data Need { job: Text, listed: Text, ordered: List<Ordered> }
data Plan { needs: List<Need> }

data Proposal is Json {
  id: Text,
  uncertain_fits: List<Question>,
  year_conflicts: List<Text>,
  plan: Plan,
}

// `seen` has the doubts in the question that was answered.
data Answer { is_approved: Bool, seen: List<Doubt> }

// `answers` are by the new number.
data Line { listed: Text, answers: Map<Text, Answer> = Map() }

// Once it's accepted, its lines are its back orders. `years_left` is narrowed as the owner's rule
// says. `years_offered` has those in which the catalogs offered every part that it was ever sent.
data Job {
  unit: Unit,
  lines: List<Line>,
  is_accepted: Bool = false,
  years_left: List<Int> = years,
  years_offered: List<Int> = years,
}

// A line whose one piece is in an undelivered order.
data Awaited { batch: Reply, piece: Ordered, job: Text, line: Line }

data Shop {
  owner: TestClient,
  catalogs: Map<Text, List<Swap>> = Map(),
  jobs: Map<Text, Job> = Map(),
  latest: Proposal? = none,
  awaited: List<Awaited> = [],
  week: Int = 0,
}

fn Shop.job(self, name: Str) -> read Job { @jobs.get(name) else panic("that job isn't known") }

fn Shop.swaps_for(self, unit: Unit) -> List<Swap> {
  @catalogs.values().flat_map(swaps => swaps.filter(swap => swap.applies_to(unit)))
}

fn Shop.reach(self, listed: Str, unit: Unit, may_use: fn(Swap) -> Bool) -> Set<Text> {
  var found = Set.of([Text(listed)])
  for _ in 0..4 {
    for swap in @swaps_for(unit) {
      if found.has(swap.old_part) and may_use(swap) { found.add(swap.new_part) }
    }
  }

  found
}

// The numbers that the line could reach if the owner approved all that they haven't rejected.
fn Shop.possible(self, line: Line, unit: Unit) -> Set<Text> {
  @reach(line.listed, unit, swap => line.answers.get(swap.new_part)?.is_approved != false)
}

fn Shop.fits(self, listed: Str, unit: Unit, answers: Map<Text, Bool>) -> Set<Text> {
  @reach(listed, unit, swap => answers.get(swap.new_part) else swap.is_sure_for(unit))
}

fn Shop.doubts(self, line: Line, unit: Unit, new_part: Str) -> Set<Doubt> {
  possible = @possible(line, unit)
  var doubts = Set<Doubt>()
  for swap in @swaps_for(unit) {
    if swap.new_part == new_part and possible.has(swap.old_part) and not swap.is_sure_for(unit) {
      Swap { old_part, first_year, last_year, note, .. } = swap
      reason = if swap.is_uncertain { "supplier_unsure" } else { "year_unknown" }
      doubts.add(Doubt { old_part, first_year, last_year, reason, note })
    }
  }

  doubts
}

// A rejection always counts, and an approval while the owner has seen each present doubt.
fn Shop.counted(self, line: Line, unit: Unit) -> Map<Text, Bool> {
  var counted = Map<Text, Bool>()
  for new_part, Answer { is_approved, seen } in line.answers {
    if not is_approved or @doubts(line, unit, new_part).all(doubt => seen.has(doubt)) {
      counted[new_part] = is_approved
    }
  }

  counted
}

fn Shop.check_line(self, job: Str, line: Line, unit: Unit, proposal: Proposal) {
  answers = @counted(line, unit)
  (possible, fits) = (@possible(line, unit), @fits(line.listed, unit, answers))
  needs = proposal.plan.needs.filter(need => need.job == job and need.listed == line.listed)
  expect needs.size == 1
  expect needs[0].ordered.map(it => it.part) == sold.filter(part => fits.has(part)).last_items(1)

  is_worth_asking = sold.any(part => possible.has(part) and not fits.has(part))
  var due = Map<Text, Bool?>()
  for swap in @swaps_for(unit).filter(swap => possible.has(swap.old_part)) {
    is_open = is_worth_asking and not swap.is_sure_for(unit) and not fits.has(swap.new_part)
    if is_open or answers.has(swap.new_part) { due[swap.new_part] = answers.get(swap.new_part) }
  }

  asked = proposal.uncertain_fits.filter(it => it.job == job and it.listed == line.listed)
  expect asked.size == due.size and Map.of(asked, it => (it.new_part, it.is_approved)) == due
  for question in asked {
    doubts = @doubts(line, unit, question.new_part)
    expect question.doubts.size == doubts.size and Set.of(question.doubts) == doubts
  }
}

// One for each stretch of years that the drawn replacements tell apart.
const years: List<Int> = [1996, 1997, 1998, 2001, 2006]

fn Shop.has_year_conflict(self, job: Job) -> Bool {
  job.unit.year is none and @years_that_suit(job).is_empty()
}

fn Shop.years_that_suit(self, job: Job) -> List<Int> {
  job.years_left.filter(year => job.lines.all(line => {
    answers = @counted(line, job.unit)
    then = @fits(line.listed, Unit { ..job.unit, year }, answers)
    then.has_all(@fits(line.listed, job.unit, answers))
  }))
}

fn Shop.propose(edit self) -> ignorable Proposal {
  proposal = json.decode<Proposal>(propose(@owner).body)
  for name, job in @jobs {
    for line in job.lines { @check_line(name, line, job.unit, proposal) }
  }

  expect proposal.plan.needs.size == @jobs.values().sum(job => job.lines.size)
  in_order = Set.of(proposal.plan.needs.map(need => need.job)).keys()
  expect in_order.is_sorted()
  expect proposal.year_conflicts == in_order.filter(name => @has_year_conflict(@job(name)))
  @latest = proposal
  proposal
}

// The years for which the catalogs offer all that the job gets, whatever was asked or answered.
fn Shop.years_offered(self, name: Str, plan: Plan) -> List<Int> {
  unit = @job(name).unit
  @job(name).years_offered.filter(year => plan.needs.filter(need => need.job == name).all(need => {
    offered = @reach(need.listed, Unit { ..unit, year: unit.year else year }, _ => true)
    need.ordered.all(it => offered.has(it.part))
  }))
}

// An accepted batch's jobs are followed by new ones.
fn Shop.accept(edit self) {
  proposal = @propose()
  reply = @owner.post("/batches", json.object().put("proposal", proposal.id).finish())
  if proposal.uncertain_fits.any(it => it.is_approved is none) {
    expect reply.status() == 409 and reply.text_at("error") == "unreviewed"
  } else if not proposal.year_conflicts.is_empty() {
    expect reply.status() == 409 and reply.text_at("error") == "year_conflict"
  } else {
    expect reply.status() == 201
    for name in @jobs.keys() { @carry_over(name, proposal.plan, reply) }
    @start_week()
  }
}

fn Shop.carry_over(edit self, name: Str, plan: Plan, batch: Reply) {
  (left, offered) = (@years_that_suit(@job(name)), @years_offered(name, plan))
  expect not offered.is_empty()
  edit job = @jobs.get(name) else panic("that job isn't known")
  (job.is_accepted, job.years_left, job.years_offered) = (true, left, offered)
  for need in plan.needs.filter(need => need.job == name) {
    piece = need.ordered.first() else continue
    at = job.lines.find_where(line => line.listed == need.listed) else panic("nobody listed that")
    @awaited.push(Awaited { batch, piece, job: name, line: job.lines.remove(at) })
  }
}

// Each item comes whole or not at all. A line that loses its piece comes back with its answers.
fn Shop.deliver(edit self, edit rng: Rng) {
  chosen = copy rng.choice(@awaited) else return
  (batch, supplier) = (chosen.batch, chosen.piece.supplier)
  groups = @awaited.group_by(it => it.batch.body == batch.body and it.piece.supplier == supplier)
  @awaited = groups.get(false) else []

  var missing = List<(Text, Int)>()
  for sku, lost in (groups.get(true) else []).group_by(it => it.piece.part) {
    if rng.below(3) == 0 { continue }
    missing.push((sku, lost.size))
    for it in lost {
      edit job = @jobs.get(it.job) else panic("that job isn't known")
      job.lines.push(it.line)
    }
  }

  expect deliver_short(@owner, batch, missing, supplier).status() == 204
}

fn Shop.owed(self) -> List<(Text, Text)> {
  var owed = List<(Text, Text)>()
  for name, job in @jobs {
    if job.is_accepted { owed.append(job.lines.map(line => (name, line.listed))) }
  }

  owed.sorted()
}

fn Shop.cancel(edit self, edit rng: Rng) {
  expect backorders_of(@owner) == @owed().map(((name, listed)) => "{name} {listed} 1")
  (name, listed) = rng.choice(@owed()) else return
  expect cancel_backorder(@owner, name, listed).status() == 204
  edit job = @jobs.get(name) else panic("that job isn't known")
  job.lines.retain(line => line.listed != listed)
}

// Few back orders have had their years narrowed, so each of those is tried too.
fn Shop.learn_years(edit self, edit rng: Rng) {
  narrowed = @jobs.filter((_, job) => job.years_left != years and not job.lines.is_empty()).keys()
  for name in narrowed + [pick(edit rng, @jobs.keys())] { @learn_year(name, pick(edit rng, years)) }
}

fn Shop.learn_year(edit self, name: Str, year: Int) {
  reply = give_year(@owner, name, year)
  edit job = @jobs.get(name) else panic("that job isn't known")
  if not job.is_accepted or job.lines.is_empty() {
    expect reply.status() == 404
  } else if job.unit.year is not none {
    expect is_refused(reply, "has_year")
  } else if not job.years_left.has(year) {
    expect is_refused(reply, "year_conflict")
  } else {
    // Each part that it has been sent was offered for that year.
    expect reply.status() == 204 and job.years_offered.has(year)
    job.unit.year = year
    for edit line in job.lines { line.answers.clear() }
    for edit it in @awaited {
      if it.job == name { it.line.answers.clear() }
    }
  }
}

fn Shop.start_week(edit self) {
  (@latest, @week) = (none, @week + 1)
  for job in [2, 1] {
    @upload("{@week}0{job}", Unit { model: "4L60E", year: none }, "A B")
  }
}

// The question is the latest proposal's, however much has changed since.
fn Shop.answer(edit self, id: Str, question: Question, is_approved: Bool) {
  verb = if is_approved { "approve" } else { "reject" }
  body = json.object().put("proposal", id).put(verb, [question.number]).finish()
  reply = @owner.post("/proposal/answers", body)

  edit job = @jobs.get(question.job) else panic("no job is withdrawn")
  is_same_unit = job.unit == Unit { model: question.model, year: question.year }
  if is_same_unit and job.lines.find_where(it => it.listed == question.listed) is some(at) {
    expect reply.status() == 204
    job.lines[at].answers[question.new_part] = Answer { is_approved, seen: question.doubts }
  } else {
    expect reply.status() == 409 and reply.text_at("error") == "stale"
  }
}

fn Shop.answer_some(edit self, edit rng: Rng) {
  proposal = copy @latest else return
  for question in proposal.uncertain_fits {
    if rng.below(4) > 0 { @answer(proposal.id, question, rng.below(6) > 0) }
  }
}

fn pick<T: Copy>(edit rng: Rng, choices: List<T>) -> T { choices[rng.below(choices.size)] }

fn draw_swap(edit rng: Rng) -> Swap {
  route = pick<Text>(edit rng, ["AC", "AC", "AD", "BD", "BE", "BE", "CD", "CE", "DC", "DE", "EA"])
  (first_year, last_year) = pick<(Int?, Int?)>(edit rng, [
    (none, none),
    (none, none),
    (none, 1996),
    (none, 1997),
    (1997, none),
    (2001, 2005),
  ])

  Swap {
    old_part: route[..1],
    new_part: route[1..],
    model: pick<Text?>(edit rng, [none, none, none, "4L60E"]),
    first_year,
    last_year,
    is_uncertain: rng.below(3) == 0,
    note: pick<Text>(edit rng, ["", "", "Check the plug"]),
  }
}

// Adds a replacement to a catalog, drops one, or both.
fn Shop.change_catalog(edit self, edit rng: Rng) {
  supplier = pick<Text>(edit rng, ["acme", "best"])
  edit swaps = @catalogs.get_or_insert(supplier, [])
  if rng.below(5) < swaps.size { _ = swaps.remove(rng.below(swaps.size)) }
  if rng.below(5) > 0 { swaps.push(draw_swap(edit rng)) }
  catalog = `{"items":` + items + `,"replacements":` + json.encode(swaps) + "}"
  expect @owner.put("/suppliers/{supplier}", catalog).status() == 204
}

fn Shop.upload(edit self, name: Str, unit: Unit, parts: Str) {
  var lines = parts.words().map(listed => Line { listed })
  if @jobs.get(name) is some(earlier) and earlier.unit == unit {
    for edit line in lines {
      if earlier.lines.first_where(it => it.listed == line.listed) is some(same) {
        line = copy same
      }
    }
  }

  year = unit.year.map(it => "{it}") else ""
  upload_lists(@owner, lines.map(line => "{name},Left,{unit.model},{year},{line.listed},1"))
  @jobs[name] = Job { unit, lines }
}

// Most uploads keep the unit, and the rest change just its model or just its year.
fn Shop.change_list(edit self, edit rng: Rng) {
  name = pick(edit rng, @jobs.keys().filter(it => not @job(it).is_accepted))
  var unit = copy @job(name).unit
  match rng.below(4) {
    0 => unit.model = pick<Text>(edit rng, ["4L60E", "4L80E"])
    1 => unit.year = pick<Int?>(edit rng, [none, none, none, 1996, 1997])
    else => {}
  }

  @upload(name, unit, pick<Text>(edit rng, ["A B", "B A", "A", "B"]))
}

test "a shop asks, orders and accepts just as the owner's rules say" (seed: u64) with scenarios {
  set_time_limit(5m)
  with_server(() => {
    var rng = random.new(seed), shop = Shop { owner: open_shop("ann") }
    shop.start_week()
    for _ in 0..6 { shop.change_catalog(edit rng) }
    for _ in 0..195 {
      match rng.below(13) {
        0 | 1 => shop.change_catalog(edit rng)
        2 | 3 => shop.change_list(edit rng)
        4 | 5 => shop.answer_some(edit rng)
        6 => shop.accept()
        7 => shop.cancel(edit rng)
        8 => shop.deliver(edit rng)
        9 => shop.learn_years(edit rng)
        else => { shop.propose() }
      }
    }
  })
}
