// The pieces that accepted jobs are still owed, and that nobody is ordering yet.
import codec
import error
import json { Json }
import server/http { Request, Response, SignedIn }
import server/verbs { Verbs }
import ./access { Viewer }
import ./catalog { Piece }
import ./paging
import ./parts { Code, Label, Quantity, Year }
import ./planning/plan { Line }
import ./state { Backorders, database, State, WaitingJob }

const max_backorders = 60_000  // Twice the lines that a shop's open lists can have.

pub fn add_routes(edit router: http.Router<Text>) {
  router.read("GET /backorders", list)
  router.write("POST /backorders/cancellations", cancel)
}

// Returns a copy of a job that's waiting for parts.
pub fn waiting_job(state: State, viewer: Viewer, job: Label) -> WaitingJob {
  state.waiting_jobs.read(viewer.key(Text(job)), row => copy viewer.open(row))
    else panic("a job is kept while it waits for parts")
}

pub fn of_job(state: State, viewer: Viewer, job: Label) -> List<Piece> {
  state.backorders.read(viewer.key(Text(job)), row => copy viewer.open(row).lines) else []
}

// The table has no row for a job that has none.
fn set_backorders(edit state: State, viewer: Viewer, job: Label, take owed: List<Piece>) {
  key = viewer.key(Text(job))
  if owed.is_empty() {
    state.backorders.remove(key)
    state.waiting_jobs.remove(key)
  } else {
    state.backorders.put(key, viewer.seal(Backorders {
      lines: owed.sorted_by(it => Text(it.part)),
    }))
  }
}

// `lines` are all of the job's, in a batch that's being accepted. They include any back orders that
// it had, so what's unavailable takes the place of those.
pub fn carry_over(edit state: State, viewer: Viewer, job: Label, lines: [Line]) {
  owed = lines
    .filter(line => line.unavailable > 0)
    .map(line => Piece { part: line.need.listed, quantity: Quantity(line.unavailable) })
  set_backorders(edit state, viewer, job, owed)
}

pub fn check_quota(state: State, viewer: Viewer) {
  if state.backorders.sum_by(it => it.count, viewer.shop()) > max_backorders {
    fail error.conflict(
      "a shop has at most {max_backorders} back orders, so cancel some",
      code: "quota",
    )
  }
}

data Cancellation is Json { job: Label, listed: Code }

fn cancel(caller: SignedIn<Text>, request: Request, sent: Cancellation) -> Response {
  database.write(request, caller, (state, tx) => {
    viewer = access.writing_owner(state, tx)
    owed = of_job(state, viewer, sent.job)
    if not owed.any(it => it.part == sent.listed) { fail error.not_found() }
    set_backorders(edit state, viewer, sent.job, owed.filter(it => it.part != sent.listed))
    http.empty(204)
  })
}

data Backorder { job: Text, bench: Text, model: Code, year: Year?, listed: Code, count: Int }
Backorder is Json { writes_null = true }

data BackorderPage is Json { backorders: List<Backorder>, next: Text? }

// A page may begin inside a job's row, so the store's cursors won't do. No job has a slash.
fn cursor_for(job: Str, listed: Code) -> Text { codec.hex("{job}/{listed}") }

// Returns the job and the listed part that a page begins at. As for the stock, anything that isn't
// a cursor gets the first page.
fn start_of(cursor: Str) -> (Text, Text) {
  text = codec.from_hex(cursor)?.into_text() else ""
  (job, some(listed)) = text.cut('/') else return ("", "")
  (job, listed)
}

// By job, and then by listed part.
fn list(caller: SignedIn<Text>, request: Request, wanted: paging.Wanted) -> BackorderPage {
  (first_job, first_listed) = start_of(wanted.from)
  database.read(request, state => {
    viewer = access.staff(state, caller)
    var backorders = List<Backorder>()
    for row in state.backorders.all().under(viewer.shop()).from(viewer.key(first_job)) {
      (job, stored) = (row.key().1, row.value())
      WaitingJob { bench, unit, .. } = waiting_job(state, viewer, Label(job))
      for Piece { part: listed, quantity: count } in viewer.open(stored).lines {
        if job == first_job and Text(listed) < first_listed { continue }
        if backorders.size == wanted.limit {
          return BackorderPage { backorders, next: cursor_for(job, listed) }
        }

        backorders.push(Backorder { job, bench, model: unit.model, year: unit.year, listed, count })
      }
    }

    BackorderPage { backorders, next: none }
  })
}
