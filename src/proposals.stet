// The proposed order for all of a shop's open lists and back orders. A shop has one proposal at a
// time.
import error
import json { Json }
import tasks
import server/http { Created, Reply, Request, Response, SignedIn }
import server/verbs { Verbs }
import ./access { Viewer }
import ./backorders
import ./catalog { Piece }
import ./parts { Code, Label }
import ./plan_inputs { Inputs }
import ./planning/audit
import ./planning/decisions { Decision, Decisions }
import ./planning/planner
import ./planning/review { Question }
import ./proposal_view { ProposalView }
import ./refusals { about_job }
import ./state { database, Proposal, State }
import ./teardown { Unit }
import ./waiting_jobs

// In all of a shop's open lists and waiting jobs, which keep answers about numbers that the
// catalogs have dropped.
const max_answers = 100_000
const max_approved_doubts = 100_000  // As many as one proposal can show.

// This leaves the rest of 30 seconds to save and send the largest plan.
const max_planning_time = 25s

pub fn add_routes(edit router: http.Router<Text>) {
  // With the most doubts, a proposal's JSON can be 165 MB.
  limits = http.Options { max_body: 1 << 20, time_limit: 120s, cpu: 5s, memory: 768 << 20 }
  router.with(limits, group => {
    group.write("POST /proposal", create)
    group.read("GET /proposal", show)
    group.write("POST /proposal/answers", answer_fits)
  })
}

fn work_out(state: State, viewer: Viewer) -> Proposal {
  // The plan keeps the rules for the shop's own lists, back orders, stock and catalogs, as they are
  // now.
  claim if succeeds {
    state.is_current(viewer.shop(), result) and any stored: Inputs {
      stored.are_as_stored(state, viewer)
        and audit.keeps_rules(result.plan, stored.found.needs, stored.shelf, stored.market)
        and result.questions == stored.found.questions
        and result.year_conflicts == stored.found.year_conflicts
        and identical(result.years_left, stored.found.years_left)
    }
  }

  // No job goes without a piece that it could have been sold.
  claim if succeeds {
    every line in result.plan.lines {
      every part in line.need.fits {
        if plan_inputs.is_sold(part, state, viewer) { line.unavailable == 0 }
      }
    }
  }

  inputs = plan_inputs.read_inputs(state, viewer)
  proof plan_inputs.market_has_all_that_is_sold(inputs, state, viewer)
  found = inputs.found
  if found.needs.is_empty() {
    fail error.conflict("there are no open lists or back orders", code: "no_lists")
  }

  made = planner.make_plan(found.needs, inputs.shelf, inputs.market)
  Proposal {
    revision: state.revision(viewer.shop()),
    plan: made,
    questions: found.questions,
    year_conflicts: found.year_conflicts,
    years_left: found.years_left,
  }
}

// The limits on a week's size don't bound every step's time, so this covers them all together.
fn work_out_in_time(caller: SignedIn<Text>, request: Request) -> Proposal {
  tasks.limit_waits(max_planning_time, () => {
    database.read(request, state => work_out(state, access.owner(state, caller))) catch e {
      if tasks.cancel_reason() is not some(:timed_out) { fail e }
      fail error.new(
        422,
        "the week takes over {max_planning_time} to plan, so withdraw some lists or cancel back orders",
        code: "too_large",
      )
    }
  })
}

// Planning can take seconds, so it's done before the change, which only checks that it still holds.
fn create(caller: SignedIn<Text>, request: Request) -> Response {
  proposal = work_out_in_time(caller, request)
  database.write(request, caller, (state, tx) => {
    viewer = access.writing_owner(state, tx)
    if not state.is_current(viewer.shop(), proposal) {
      fail error.conflict("the shop's data changed meanwhile, so ask again", code: "stale")
    }

    id = tx.new_id()
    _ = state.proposals.remove_range(:under(viewer.shop()))
    state.proposals.insert(viewer.key(id), viewer.seal(proposal))
    Created(proposal_view.view_of(id, proposal, true)).respond()
  })
}

fn show(caller: SignedIn<Text>, request: Request) -> ProposalView {
  database.read(request, state => {
    viewer = access.owner(state, caller)
    for row in state.proposals.all().under(viewer.shop()) {
      stored = row.value()
      proposal = viewer.open(stored)
      return proposal_view.view_of(row.key().1, proposal, state.is_current(viewer.shop(), proposal))
    }

    fail error.not_found()
  })
}

// Returns a copy of the proposal with this id, which may be stale.
pub fn find(state: State, viewer: Viewer, id: Str) -> Proposal {
  stored = state.proposals.get(viewer.key(id))
    else fail error.not_found("that isn't the shop's latest proposal")
  copy viewer.open(stored)
}

// The numbers are those of the proposal's uncertain fits.
data Review is Json { proposal: Text, approve: List<Size> = [], reject: List<Size> = [] }

// Answers take effect in the next proposal. They may come in several requests, so this accepts them
// for a stale one, as long as each question still applies.
fn answer_fits(caller: SignedIn<Text>, request: Request, sent: Review) -> Response {
  answers = sent.approve.map(number => (number, true)) + sent.reject.map(number => (number, false))
  error.check(parts.find_repeat(answers, it => it.0) is none, "a fit is answered twice")
  database.write(request, caller, (state, tx) => {
    viewer = access.writing_owner(state, tx)
    questions = find(state, viewer, sent.proposal).questions
    answered = answers.map(((number, is_approved)) => {
      question = questions.get(number) else fail error.bad_request("there's no fit number {number}")
      Answered { question, is_approved }
    })

    for job, own in answered.group_by(it => it.question.job) {
      save_answers(edit state, viewer, job, own)
    }

    check_answer_quota(state, viewer)
    http.empty(204)
  })
}

data Answered { question: Question, is_approved: Bool }

// A job's row may be large, so it's copied and saved once for all its answers.
fn save_answers(edit state: State, viewer: Viewer, job: Label, answered: [Answered]) {
  key = viewer.key(Text(job))
  if state.open_jobs.get(key) is some(stored) {
    var open = copy viewer.open(stored)
    add_answers(edit open.answers, open.teardown.unit, open.teardown.lines, answered)
    state.open_jobs.put(key, viewer.seal(open))
  } else {
    owed = backorders.of_job(state, viewer, job)
    if owed.is_empty() { fail list_changed(job) }
    waiting_jobs.change_answers(edit state, viewer, job, (answers, unit) => {
      add_answers(edit answers, unit, owed, answered)
    })
  }
}

fn add_answers(
  edit answers: Map<Code, Decisions>,
  unit: Unit,
  lines: [Piece],
  answered: [Answered],
) {
  for Answered { question, is_approved } in answered {
    if unit != question.unit or not lines.any(line => line.part == question.listed) {
      fail list_changed(question.job)
    }

    decision: Decision = if is_approved { :approved(Frozen.of(question.doubts)) } else { :rejected }
    answers.get_or_insert(question.listed, Map()).put(question.new_part, decision)
  }
}

const ways_to_drop_answers = "withdraw some lists, record deliveries or cancel back orders"

fn check_answer_quota(state: State, viewer: Viewer) {
  var count: Int = state.waiting_jobs.sum_by(it => it.answers, viewer.shop())
  var doubt_count: Int = state.waiting_jobs.sum_by(it => it.doubts, viewer.shop())
  for row in state.open_jobs.all().under(viewer.shop()) {
    stored = row.value()
    (answers, kept) = decisions.sizes_of(viewer.open(stored).answers)
    count += answers
    doubt_count += kept
  }

  if count > max_answers {
    fail error.conflict(
      "a shop's jobs keep at most {max_answers} answers, so {ways_to_drop_answers}",
      code: "quota",
    )
  }

  if doubt_count > max_approved_doubts {
    fail error.conflict(
      "approvals keep at most {max_approved_doubts} doubts, so {ways_to_drop_answers}",
      code: "quota",
    )
  }
}

fn list_changed(job: Label) -> error.Error {
  about_job(job, error.conflict("the job's list has changed, so propose again", code: "stale"))
}
