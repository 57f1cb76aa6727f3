// The owner's answers about uncertain fits: storing them with their jobs, which of them outlast a
// new list, and their quotas. planning/decisions.stet works out which of them count.
import error
import json { Json }
import server/http { Request, Response, SignedIn }
import server/verbs { Verbs }
import ./access { Viewer }
import ./backorders
import ./catalog { Piece }
import ./parts { Code, Label }
import ./planning/decisions { Decision, Decisions }
import ./planning/review { Question }
import ./proposals
import ./refusals { about_job }
import ./state { database, OpenJob, State }
import ./teardown { Teardown, Unit }
import ./waiting_jobs

// In all of a shop's open lists and waiting jobs, which keep answers about numbers that the
// catalogs have dropped.
const max_answers = 100_000
const max_approved_doubts = 100_000  // As many as one proposal can show.

pub fn add_routes(edit router: http.Router<Text>) {
  router.with(proposals.limits, group => group.write("POST /proposal/answers", answer_fits))
}

// The numbers are those of the proposal's uncertain fits.
data Review is Json { proposal: Text, approve: List<Size> = [], reject: List<Size> = [] }

// Answers take effect in the next proposal. They may come in several requests, so this accepts them
// for a stale one, as long as each question still applies.
fn answer_fits(caller: SignedIn<Text>, request: Request, sent: Review) -> Response {
  answers = sent.approve.map(number => (number, true)) + sent.reject.map(number => (number, false))
  error.check(parts.find_repeat(answers, it => it.0) is none, "a fit is answered twice")
  database.write(request, caller, (state, tx) => {
    viewer = access.writing_owner(state, tx)
    questions = proposals.find(state, viewer, sent.proposal).questions
    answered = answers.map(((number, is_approved)) => {
      question = questions.get(number) else fail error.bad_request("there's no fit number {number}")
      Answered { question, is_approved }
    })

    for job, own in answered.group_by(it => it.question.job) {
      save_answers(edit state, viewer, job, own)
    }

    check_quota(state, viewer)
    http.empty(204)
  })
}

data Answered { question: Question, is_approved: Bool }

// A job's row may be large, so it's copied and saved once for all its answers.
fn save_answers(edit state: State, viewer: Viewer, job: Label, answered: [Answered]) {
  key = viewer.key(Text(job))
  if state.open_jobs.get(key) is some(stored) {
    var open = copy viewer.open(stored)
    add_answers(edit open.answers, open.teardown.unit, open.teardown.lines, answered)
    state.open_jobs.put(key, viewer.seal(open))
  } else {
    owed = backorders.of_job(state, viewer, job)
    if owed.is_empty() { fail list_changed(job) }
    waiting_jobs.change_answers(edit state, viewer, job, (answers, unit) => {
      add_answers(edit answers, unit, owed, answered)
    })
  }
}

fn add_answers(
  edit answers: Map<Code, Decisions>,
  unit: Unit,
  lines: [Piece],
  answered: [Answered],
) {
  for Answered { question, is_approved } in answered {
    if unit != question.unit or not lines.any(line => line.part == question.listed) {
      fail list_changed(question.job)
    }

    decision: Decision = if is_approved { :approved(Frozen.of(question.doubts)) } else { :rejected }
    answers.get_or_insert(question.listed, Map()).put(question.new_part, decision)
  }
}

// Returns the answers that a job keeps when `new` replaces its list.
pub fn kept_for(new: Teardown, earlier: OpenJob) -> Map<Code, Decisions> {
  // What fits one model or year says nothing about another.
  if new.unit != earlier.teardown.unit { return Map() }
  earlier.answers.filter((listed, _) => new.lists(listed))
}

const ways_to_drop_answers = "withdraw some lists, record deliveries or cancel back orders"

fn check_quota(state: State, viewer: Viewer) {
  var count: Int = state.waiting_jobs.sum_by(it => it.answers, viewer.shop())
  var doubt_count: Int = state.waiting_jobs.sum_by(it => it.doubts, viewer.shop())
  for row in state.open_jobs.all().under(viewer.shop()) {
    stored = row.value()
    (answers, kept) = decisions.sizes_of(viewer.open(stored).answers)
    count += answers
    doubt_count += kept
  }

  if count > max_answers {
    fail error.conflict(
      "a shop's jobs keep at most {max_answers} answers, so {ways_to_drop_answers}",
      code: "quota",
    )
  }

  if doubt_count > max_approved_doubts {
    fail error.conflict(
      "approvals keep at most {max_approved_doubts} doubts, so {ways_to_drop_answers}",
      code: "quota",
    )
  }
}

fn list_changed(job: Label) -> error.Error {
  about_job(job, error.conflict("the job's list has changed, so propose again", code: "stale"))
}
