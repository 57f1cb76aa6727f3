// Proposals that the owner has accepted.
import error
import json { Json }
import settings
import server/http { Created, Reply, Request, Response, SignedIn }
import server/verbs { Verbs }
import ./access { Viewer }
import ./backorders
import ./batch_size
import ./paging
import ./parts { Code, Label }
import ./plan_view { PlanView }
import ./planning/plan { Line, Plan }
import ./planning/promises { promised, promised_to }
import ./proposals
import ./state { Batch, database, Proposal, State }
import ./stock
import ./waiting_jobs

const max_batches = 5_000

// How much a shop's batches may hold between them. They're kept in memory for good.
pub data Quota { entries: Int }

pub fn add_routes(edit router: http.Router<Text>) {
  router.read("GET /batches", list)

  // With the most back orders, a batch has 90,000 lines.
  router.with(http.Options { cpu: 10s, memory: 768 << 20 }, group => {
    group.write("POST /batches", accept)
    group.read("GET /batches/:id", show)
  })
}

pub fn find(state: State, viewer: Viewer, id: Str) -> Batch {
  copy viewer.open(error.found(state.batches.get(viewer.key(id))))
}

data BatchView is Json { id: Text, accepted_at: Moment, plan: PlanView }

fn view_of(id: Str, batch: Batch) -> BatchView {
  BatchView { id, accepted_at: batch.accepted_at, plan: plan_view.view_of(batch.plan) }
}

fn check_acceptable(state: State, shop: Str, proposal: Proposal) {
  claim succeeds
    == (state.is_current(shop, proposal)
      and proposal.year_conflicts.is_empty()
      and every question in proposal.questions { question.answer is not none })

  if not state.is_current(shop, proposal) {
    fail error.conflict(
      "the lists, back orders, stock or catalogs have changed, so propose again",
      code: "stale",
    )
  }

  if proposal.questions.any(question => question.answer is none) {
    fail error.conflict("approve or reject each uncertain fit first", code: "unreviewed")
  }

  if not proposal.year_conflicts.is_empty() {
    fail error.conflict(
      "a unit's replacements fit no one year, so reject one, give its year or cancel a back order",
      code: "year_conflict",
    )
  }
}

fn take_off_shelf(edit state: State, viewer: Viewer, lines: [Line]) {
  claim every part: Code {
    stock.free(state, viewer, part)
      == stock.free(old state, viewer, part) - promised(lines, :shelf, part)
  }

  for at, line in lines {
    for done, pick in line.picks {
      invariant every part: Code {
        stock.free(state, viewer, part)
          == stock.free(old state, viewer, part)
            - promised(lines[..at], :shelf, part)
            - promised_to(line.picks[..done], :shelf, part)
      }

      if pick.source is :shelf { stock.adjust(edit state, viewer, pick.part, -pick.count) }
    }
  }
}

// Promises the plan's shelf pieces, closes its lists and leaves its unavailable pieces on back
// order, in the same change that saves it.
fn save(edit state: State, viewer: Viewer, id: Str, take proposal: Proposal, now: Moment) -> Batch {
  claim if succeeds {
    (old proposal).revision == (old state).revision(viewer.shop())
      and (old proposal).year_conflicts.is_empty()
      and every question in (old proposal).questions { question.answer is not none }
  }

  // Just the plan's shelf pieces leave the stock.
  claim if succeeds {
    every part: Code {
      stock.free(state, viewer, part)
        == stock.free(old state, viewer, part) - promised((old proposal).plan.lines, :shelf, part)
    }
  }

  claim if succeeds {
    result.plan == (old proposal).plan and viewer.row_of(state.batches, id) == result
  }

  check_acceptable(state, viewer.shop(), proposal)
  take_off_shelf(edit state, viewer, proposal.plan.lines)
  by_job = proposal.plan.lines.group_by(line => line.need.job)
  for job, lines in by_job {
    waiting_jobs.close_list(edit state, viewer, job, id)
    if proposal.years_left.get(job) is some(left) {
      waiting_jobs.narrow_years(edit state, viewer, job, left)
    }

    backorders.carry_over(edit state, viewer, job, lines)
  }

  batch = Batch { accepted_at: now, jobs: by_job.keys(), plan: proposal.plan, is_tracked: true }
  state.proposals.remove(viewer.key(id))
  state.batches.insert(viewer.key(id), viewer.seal(batch))
  batch
}

fn check_has_room(state: State, viewer: Viewer, made: Plan) {
  if state.batches.count_under(viewer.shop()) >= max_batches {
    fail error.conflict("a shop has at most {max_batches} batches", code: "quota")
  }

  entries = state.batches.sum_by(it => it.entries, viewer.shop()) + batch_size.entries_in(made)
  most = settings.Given<Quota>.get().entries
  if entries > most {
    fail error.conflict("a shop's batches hold at most {most} entries", code: "quota")
  }
}

data Acceptance is Json { proposal: Text }

// A batch keeps its proposal's id, so an owner who gets no reply can look for it.
fn accept(caller: SignedIn<Text>, request: Request, sent: Acceptance) -> Response {
  database.write(request, caller, (state, tx) => {
    (viewer, id) = (access.writing_owner(state, tx), sent.proposal)
    if state.batches.has(viewer.key(id)) {
      fail error.conflict("that proposal has been accepted already", code: "accepted")
    }

    proposal = proposals.find(state, viewer, id)
    check_has_room(state, viewer, proposal.plan)
    batch = save(edit state, viewer, id, proposal, tx.now)
    backorders.check_quota(state, viewer)
    Created(view_of(id, batch)).respond()
  })
}

fn show(caller: SignedIn<Text>, request: Request, id: Str) -> BatchView {
  database.read(request, state => view_of(id, find(state, access.owner(state, caller), id)))
}

data Summary { id: Text, accepted_at: Moment, jobs: List<Label> }
data BatchPage is Json { batches: List<Summary>, next: Text? }

// Newest first.
fn list(caller: SignedIn<Text>, request: Request, wanted: paging.Wanted) -> BatchPage {
  database.read(request, state => {
    viewer = access.staff(state, caller)
    rows = state.batches.all().under(viewer.shop()).reversed()
    page = rows.page(wanted.from, wanted.limit, ((_, id), stored) => {
      batch = viewer.open(stored)
      Summary { id, accepted_at: batch.accepted_at, jobs: batch.jobs }
    })

    BatchPage { batches: page.items, next: page.next }
  })
}
