// The pieces that accepted jobs are still owed, and that nobody is ordering yet.
import codec
import error
import json { Json }
import server/http { Request, Response, SignedIn }
import server/verbs { Verbs }
import ./access { Viewer }
import ./catalog { Piece }
import ./paging
import ./parts { Code, Label, Quantity, Year }
import ./planning/plan { Line, Plan }
import ./shortfall { Loss }
import ./state { Backorders, database, State, WaitingJob }
import ./waiting_jobs

const max_backorders = 60_000  // Twice the lines that a shop's open lists can have.

pub fn add_routes(edit router: http.Router<Text>) {
  router.read("GET /backorders", list)
  router.write("POST /backorders/cancellations", cancel)
}

pub fn of_job(state: State, viewer: Viewer, job: Label) -> List<Piece> {
  state.backorders.read(viewer.key(Text(job)), row => copy viewer.open(row).lines) else []
}

fn pieces_on_order(state: State, viewer: Viewer, job: Label) -> Int {
  state.on_order.read(viewer.key(Text(job)), row => Int(viewer.open(row))) else 0
}

// Saves a job's back orders, and adds `ordered` to its pieces on order. A job with neither is
// forgotten.
fn set_owed(edit state: State, viewer: Viewer, job: Label, owed: [Piece], ordered: Int = 0) {
  key = viewer.key(Text(job))
  if owed.is_empty() {
    state.backorders.remove(key)
  } else {
    state.backorders.put(key, viewer.seal(Backorders {
      lines: owed.sorted_by(it => Text(it.part)),
    }))
  }

  count = Size.of(pieces_on_order(state, viewer, job) + ordered)
    else panic("a delivery has only pieces that were on order")
  if count == 0 { state.on_order.remove(key) } else { state.on_order.put(key, viewer.seal(count)) }
  if owed.is_empty() and count == 0 { waiting_jobs.forget(edit state, viewer, job) }
}

// `lines` are all of the job's, in a batch that's being accepted. They include any back orders that
// it had, so what's unavailable takes the place of those.
pub fn carry_over(edit state: State, viewer: Viewer, job: Label, lines: [Line]) {
  owed = lines
    .filter(line => line.unavailable > 0)
    .map(line => Piece { part: line.need.listed, quantity: Quantity(line.unavailable) })
  set_owed(edit state, viewer, job, owed, ordered: lines.sum(line => line.ordered()))
}

// Takes a delivered order's portions off what their jobs have on order, and puts the pieces that
// they lost on back order.
pub fn settle(edit state: State, viewer: Viewer, made: Plan, supplier: Label, losses: [Loss]) {
  lost = losses.group_by(it => it.job)
  for job, count in pieces_by_job(made, supplier) {
    var owed = of_job(state, viewer, job)
    if lost.get(job) is some(own) {
      for loss in own { add_pieces(edit owed, loss.listed, loss.count) }
    }

    set_owed(edit state, viewer, job, owed, ordered: -count)
  }
}

fn pieces_by_job(made: Plan, supplier: Label) -> Map<Label, Int> {
  var counts = Map<Label, Int>()
  for line in made.lines {
    for pick in line.picks {
      if pick.source is :purchase(at) and made.purchases[at].offer.supplier == supplier {
        counts.get_or_insert(line.need.job, 0) += pick.count
      }
    }
  }

  counts
}

// A job is never owed more than it listed, so the sum is still a Quantity.
fn add_pieces(edit owed: List<Piece>, part: Code, count: Int) {
  if owed.find_where(it => it.part == part) is some(at) {
    owed[at].quantity = Quantity(owed[at].quantity + count)
  } else {
    owed.push(Piece { part, quantity: Quantity(count) })
  }
}

pub fn check_quota(state: State, viewer: Viewer) {
  if state.backorders.sum_by(it => it.count, viewer.shop()) > max_backorders {
    fail error.conflict(
      "a shop has at most {max_backorders} back orders, so cancel some",
      code: "quota",
    )
  }
}

data Cancellation is Json { job: Label, listed: Code }

fn cancel(caller: SignedIn<Text>, request: Request, sent: Cancellation) -> Response {
  database.write(request, caller, (state, tx) => {
    viewer = access.writing_owner(state, tx)
    owed = of_job(state, viewer, sent.job)
    if not owed.any(it => it.part == sent.listed) { fail error.not_found() }
    set_owed(edit state, viewer, sent.job, owed.filter(it => it.part != sent.listed))
    http.empty(204)
  })
}

data Backorder { job: Text, bench: Text, model: Code, year: Year?, listed: Code, count: Int }
Backorder is Json { writes_null = true }

data BackorderPage is Json { backorders: List<Backorder>, next: Text? }

// A page may begin inside a job's row, so the store's cursors won't do. No job has a slash.
fn cursor_for(job: Str, listed: Code) -> Text { codec.hex("{job}/{listed}") }

// Returns the job and the listed part that a page begins at. As for the stock, anything that isn't
// a cursor gets the first page.
fn start_of(cursor: Str) -> (Text, Text) {
  text = codec.from_hex(cursor)?.into_text() else ""
  (job, some(listed)) = text.cut('/') else return ("", "")
  (job, listed)
}

// By job, and then by listed part.
fn list(caller: SignedIn<Text>, request: Request, wanted: paging.Wanted) -> BackorderPage {
  (first_job, first_listed) = start_of(wanted.from)
  database.read(request, state => {
    viewer = access.staff(state, caller)
    var backorders = List<Backorder>()
    for row in state.backorders.all().under(viewer.shop()).from(viewer.key(first_job)) {
      (job, stored) = (row.key().1, row.value())

      // allow(slow-guard): a key is at most 40 bytes.
      WaitingJob { bench, unit, .. } = waiting_jobs.find(state, viewer, Label(job))
      for Piece { part: listed, quantity: count } in viewer.open(stored).lines {
        if job == first_job and Text(listed) < first_listed { continue }
        if backorders.size == wanted.limit {
          return BackorderPage { backorders, next: cursor_for(job, listed) }
        }

        backorders.push(Backorder { job, bench, model: unit.model, year: unit.year, listed, count })
      }
    }

    BackorderPage { backorders, next: none }
  })
}
