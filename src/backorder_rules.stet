// The rules on stored data about what jobs are owed. As in batch_rules.stet, they cover any route
// that's added later, and work out the movements without the routes' own helpers.
import server/private_rows { Private }
import server/saved_state { Tx }
import ./access { Viewer }
import ./catalog { Piece }
import ./parts { Code, Label }
import ./planning/plan { Plan, Purchase }
import ./planning/promises { Missing }
import ./planning/years
import ./state { Backorders, State, WaitingJob }

// For a change whose rows are all its own shop's, and whose batches and deliveries are in order.
pub fn guard(before: State, after: State, viewer: Viewer, edit tx: Tx) {
  tx.guard_rule(
    "a piece is promised and not missing, on back order, or cancelled",
    backorders_add_up(before, after, viewer),
  )

  is_kept = after.backorders.all_changes(
    before.backorders,
    (key, _, _) => is_kept_if_owed(after, key),
  )
    and after.on_order.all_changes(before.on_order, (key, _, _) => is_kept_if_owed(after, key))
    and after.waiting_jobs.all_changes(
      before.waiting_jobs,
      (key, _, _) => is_kept_if_owed(after, key),
    )
  tx.guard_rule("a job is kept just while it's owed something", is_kept)

  is_one_unit = after.waiting_jobs.all_changes(before.waiting_jobs, (_, was, now) => {
    job = viewer.open(now else return true)
    if job.years_left.is_empty() { return false }
    earlier = viewer.open(was else return true)
    (job.unit == earlier.unit or gains_year(earlier, job))
      and earlier.years_left.has_all(job.years_left)
  })

  tx.guard_rule("a job keeps its unit, whose years only narrow, and never run out", is_one_unit)
}

// Its unknown year becomes one that its batches allow, and no answer from before that is kept.
fn gains_year(earlier: WaitingJob, job: WaitingJob) -> Bool {
  year = job.unit.year else return false
  earlier.unit.year is none
    and job.unit.model == earlier.unit.model
    and years.includes(earlier.years_left, year)
    and job.answers.is_empty()
}

fn is_kept_if_owed(state: State, job: (Text, Text)) -> Bool {
  state.waiting_jobs.has(job) == (state.backorders.has(job) or state.on_order.has(job))
}

// The pieces that back orders gain, by job and listed part.
type Movements = Map<(Text, Code), Int>

// A change with no batch or delivery in it may only cancel whole back orders.
fn backorders_add_up(before: State, after: State, viewer: Viewer) -> Bool {
  is_cancellation = after.batches.all_changes(before.batches, (_, _, _) => false)
    and after.deliveries.all_changes(before.deliveries, (_, _, _) => false)
  if is_cancellation {
    return after.backorders.all_changes(before.backorders, (_, was, now) => {
      earlier = lines_in(was, viewer)
      lines_in(now, viewer).all(line => earlier.has(line))
    })
  }

  var due = Movements()
  _ = after.batches.all_changes(before.batches, (_, _, row) => {
    for line in viewer.open(row else return true).plan.lines {
      job = Text(line.need.job)
      was_owed = if before.open_jobs.has(viewer.key(job)) { 0 } else { Int(line.need.quantity) }
      due.get_or_insert((job, line.need.listed), 0) += line.unavailable - was_owed
    }

    true
  })

  _ = after.missing.all_changes(before.missing, (key, was, now) => {
    var added = copy viewer.open(now else return true)
    if was is some(row) {
      added.retain((supplier, _) => not viewer.open(row).has(supplier))
    }

    _ = after.batches.read(key, row => add_losses(edit due, viewer.open(row).plan, added))
    true
  })

  _ = after.backorders.all_changes(before.backorders, ((_, job), was, now) => {
    for line in lines_in(was, viewer) { due.get_or_insert((job, line.part), 0) += line.quantity }
    for line in lines_in(now, viewer) { due.get_or_insert((job, line.part), 0) -= line.quantity }
    true
  })

  due.all((_, left) => left == 0)
}

fn lines_in(row: Private<Backorders>?, viewer: Viewer) -> List<Piece> {
  copy viewer.open(row else return []).lines
}

// Hands out the pieces that came in the sheet's order, which is by bench, until they run out.
fn add_losses(edit due: Movements, made: Plan, missing: Map<Label, Missing>) {
  var came = Map<(Size, Code), Int>(), to_lose = copy missing
  for is_whole in [false, true] {
    for at, Purchase { offer, count } in made.purchases {
      if offer.is_whole() != is_whole { continue }
      edit by_sku = to_lose.get(offer.supplier) else continue
      edit copies = by_sku.get(offer.sku) else continue
      lost = min(copies, count)
      copies -= lost
      for piece in offer.contents { came[(at, piece.part)] = piece.quantity * (count - lost) }
    }
  }

  for line in made.lines.sorted_by(it => it.need.bench) {
    for pick in line.picks {
      :purchase(at) = pick.source else continue
      edit left = came.get((at, pick.part)) else continue
      given = min(pick.count, left)
      left -= given
      due.get_or_insert((Text(line.need.job), line.need.listed), 0) += pick.count - given
    }
  }
}
