// What's kept of a job from when it's accepted until it's owed nothing: its bench, its unit, its
// answers and the years that it could be. All changes to that row are here.
import error
import json { Json }
import server/http { Request, Response, SignedIn }
import server/verbs { Verbs }
import ./access { Viewer }
import ./parts { Code, Label, Year }
import ./planning/decisions { Decisions }
import ./planning/years { Years }
import ./state { database, OpenJob, State, WaitingJob }
import ./teardown { Unit }

pub fn add_routes(edit router: http.Router<Text>) {
  // One job may have 100,000 answers to drop.
  router.with(http.Options { cpu: 2s }, group => group.write("POST /backorders/years", give_year))
}

// Returns a copy of a job that's waiting for parts.
pub fn find(state: State, viewer: Viewer, job: Label) -> WaitingJob {
  state.waiting_jobs.read(viewer.key(Text(job)), row => copy viewer.open(row))
    else panic("a job is kept while it waits for parts")
}

// Turns an open job into a waiting one. A job that's only in the batch for its back orders has no
// list to close.
pub fn close_list(edit state: State, viewer: Viewer, job: Label, batch: Str) {
  key = viewer.key(Text(job))
  stored = state.open_jobs.get(key) else return
  OpenJob { teardown: list, answers, .. } = viewer.open(stored)
  waiting = WaitingJob {
    bench: list.bench,
    unit: list.unit,
    answers,
    years_left: years.all_years(),
  }

  state.waiting_jobs.insert(key, viewer.seal(waiting))
  state.open_jobs.remove(key)
  state.ordered_jobs.insert(key, viewer.seal(Text(batch)))
}

pub fn narrow_years(edit state: State, viewer: Viewer, job: Label, years_left: Years) {
  waiting = find(state, viewer, job)

  // Its answers may be large, so the row isn't written again for nothing.
  if years_left != waiting.years_left {
    state.waiting_jobs.put(viewer.key(Text(job)), viewer.seal(WaitingJob { ..waiting, years_left }))
  }
}

// `change` is given the job's answers, and the unit that they're about.
pub fn change_answers<E>(
  edit state: State,
  viewer: Viewer,
  job: Label,
  change: fn(edit Map<Code, Decisions>, Unit) fails E,
) {
  var waiting = find(state, viewer, job)
  change(edit waiting.answers, waiting.unit)
  state.waiting_jobs.put(viewer.key(Text(job)), viewer.seal(waiting))
}

// For a job that can't come into another batch. Its answers stop counting toward the quotas.
pub fn forget(edit state: State, viewer: Viewer, job: Label) {
  state.waiting_jobs.remove(viewer.key(Text(job)))
}

fn set_year(edit state: State, viewer: Viewer, job: Label, year: Year) {
  // Just a job on back order that has no year can be given one, and just one that it has left.
  claim succeeds
    == ((old state).backorders.has(viewer.key(Text(job)))
      and viewer.row_of((old state).waiting_jobs, Text(job)) is some(earlier)
      and earlier.unit.year is none
      and years.includes(earlier.years_left, year))

  claim if succeeds {
    viewer.row_of((old state).waiting_jobs, Text(job)) is some(earlier)
      and viewer.row_of(state.waiting_jobs, Text(job)) is some(now)
      and now.unit == Unit { model: earlier.unit.model, year }
      and now.bench == earlier.bench
      and now.answers.is_empty()
  }

  // No job is owed more or fewer pieces, and the batches and the stock stay.
  claim identical(state.backorders, (old state).backorders)
    and identical(state.on_order, (old state).on_order)
    and identical(state.batches, (old state).batches)
    and identical(state.stock, (old state).stock)

  // Every other job keeps its year and its answers.
  claim identical(state.open_jobs, (old state).open_jobs)
  claim every other: (Text, Text) {
    if other != viewer.key(Text(job)) {
      identical(state.waiting_jobs.row(other), (old state).waiting_jobs.row(other))
    }
  }

  key = viewer.key(Text(job))
  if not state.backorders.has(key) { fail error.not_found("that job has no back order") }

  WaitingJob { bench, unit, years_left, .. } = find(state, viewer, job)
  if unit.year is not none {
    fail error.conflict("that job has a year already", code: "has_year")
  }

  if not years.includes(years_left, year) {
    fail error.conflict(
      "the job was accepted with an approved replacement that isn't for that year",
      code: "year_conflict",
    )
  }

  dated = WaitingJob { bench, unit: Unit { ..unit, year }, answers: Map(), years_left }
  state.waiting_jobs.put(key, viewer.seal(dated))
}

data GivenYear is Json { job: Label, year: Year }

fn give_year(caller: SignedIn<Text>, request: Request, sent: GivenYear) -> Response {
  database.write(request, caller, (state, tx) => {
    set_year(edit state, access.writing_owner(state, tx), sent.job, sent.year)
    http.empty(204)
  })
}
