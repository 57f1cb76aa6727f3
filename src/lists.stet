// The teardown lists that are waiting for the next batch.
import csv
import error
import json { Json }
import server/http { Request, Response, SignedIn }
import server/verbs { Verbs }
import ./access { Viewer }
import ./answers
import ./catalog { Piece }
import ./parts { Code, Label, Quantity, Year }
import ./refusals { about_job }
import ./state { database, OpenJob, State }
import ./teardown { Bench, max_lines, Teardown, Unit }

const max_open_jobs = 200

pub fn add_routes(edit router: http.Router<Text>) {
  router.read("GET /lists", list)
  router.read("GET /lists/:job", show)
  router.write("PUT /lists/:job", upload)
  router.write("DELETE /lists/:job", withdraw)
  router.with(http.Options { max_body: 8 << 20, cpu: 2s }, group => {
    group.write("POST /lists", upload_spreadsheet)
  })
}

data Summary { job: Text, bench: Text, model: Code, year: Year?, lines: Int }
data Summaries is Json { lists: List<Summary> }

fn list(caller: SignedIn<Text>, request: Request) -> Summaries {
  database.read(request, state => {
    viewer = access.staff(state, caller)
    var lists = List<Summary>()
    for row in state.open_jobs.all().under(viewer.shop()) {
      stored = row.value()
      Teardown { bench, unit, lines } = viewer.open(stored).teardown
      lists.push(Summary {
        job: row.key().1,
        bench,
        model: unit.model,
        year: unit.year,
        lines: lines.size,
      })
    }

    Summaries { lists }
  })
}

// A list as it's uploaded and shown.
data Upload is Json { bench: Bench, model: Code, year: Year?, lines: List<Piece> }

fn show(caller: SignedIn<Text>, request: Request, job: Label) -> Upload {
  database.read(request, state => {
    viewer = access.staff(state, caller)
    stored = error.found(state.open_jobs.get(viewer.key(Text(job))))
    Teardown { bench, unit, lines } = viewer.open(stored).teardown
    Upload { bench, model: unit.model, year: unit.year, lines }
  })
}

spec fn pieces_listed(lines: [Piece], part: Code) -> Int {
  lines.sum(line => if line.part == part { line.quantity } else { 0 })
}

// A part that's used in two places is often listed twice, so its lines are added up.
fn Upload.to_teardown(self, job: Label) -> Teardown {
  claim if succeeds {
    result.bench == @bench and result.unit.model == @model and result.unit.year == @year
  }

  claim if succeeds {
    every part: Code {
      pieces_listed(result.lines, part) == pieces_listed(@lines, part)
    }
  }

  var totals = Map<Code, Int>()
  for at, line in @lines {
    invariant every part: Code {
      (totals.get(part) else 0) == pieces_listed(@lines[..at], part)
    }

    totals.get_or_insert(line.part, 0) += line.quantity
  }

  if not (1 <= totals.size <= max_lines) {
    fail about_job(job, error.bad_request("a list has 1 to {max_lines} different parts"))
  }

  var lines = List<Piece>()
  for part, total in totals {
    invariant every done: Code {
      pieces_listed(lines, done) == if _rest.has(done) { 0 } else { totals.get(done) else 0 }
    }

    quantity = Quantity.of(total)
      else fail about_job(job, error.bad_request("a list has at most 999 of one part"))
    lines.push(Piece { part, quantity })
  }

  Teardown { bench: @bench, unit: Unit { model: @model, year: @year }, lines }
}

fn check_may_change(viewer: Viewer, job: Label, open: OpenJob) {
  if not viewer.may_change(open) {
    fail about_job(job, error.forbidden("someone else uploaded that list", code: "not_yours"))
  }
}

// Adds a list, or replaces the one that the job has.
fn save(edit state: State, viewer: Viewer, job: Label, take new: Teardown) {
  key = viewer.key(Text(job))
  if state.ordered_jobs.has(key) {
    fail about_job(job, error.conflict("that job has been ordered for", code: "already_ordered"))
  }

  var open = OpenJob { author: viewer.member, teardown: new }
  if state.open_jobs.get(key) is some(stored) {
    earlier = viewer.open(stored)
    check_may_change(viewer, job, earlier)
    open.author = earlier.author
    open.answers = answers.kept_for(open.teardown, earlier)
  } else if state.open_jobs.count_under(viewer.shop()) >= max_open_jobs {
    fail error.conflict("a shop has at most {max_open_jobs} open lists", code: "quota")
  }

  state.open_jobs.put(key, viewer.seal(open))
}

fn upload(caller: SignedIn<Text>, request: Request, job: Label, sent: Upload) -> Response {
  new = sent.to_teardown(job)
  database.write(request, caller, (state, tx) => {
    save(edit state, access.writing_staff(state, tx), job, new)
    http.empty(204)
  })
}

fn withdraw(caller: SignedIn<Text>, request: Request, job: Label) -> Response {
  database.write(request, caller, (state, tx) => {
    viewer = access.writing_staff(state, tx)
    key = viewer.key(Text(job))
    check_may_change(viewer, job, viewer.open(error.found(state.open_jobs.get(key))))
    state.open_jobs.remove(key)
    http.empty(204)
  })
}

// One line of a spreadsheet. Any other columns, such as a description, are ignored.
data Row is csv.Csv {
  job: Label,
  bench: Bench,
  model: Code,
  year: Year?,
  part: Code,
  quantity: Quantity,
}

// CSV lets a quoted cell go on for several lines, so two ditto marks would swallow a row. This
// doesn't use the CSV reader, since a lone quote can also upset the guess at the separator.
fn check_rows_are_lines(text: Str) {
  var line = 1, is_in_quotes = false
  for byte in text.bytes {
    if is_in_quotes and byte is '\n' | '\r' {
      fail error.bad_request("a cell has a line break or a lone quote in it, on line {line}")
    }

    if byte == '"' { is_in_quotes = not is_in_quotes }
    if byte == '\n' { line += 1 }
  }
}

fn read_rows(bytes: [u8]) -> List<Row> {
  text = bytes.utf8() else fail error.bad_request("the file isn't UTF-8")
  check_rows_are_lines(text)
  csv.decode_with<Row>(
    text,
    csv.Options { separator: csv.guess_separator(text) },
    skip_empty_rows: true,
    records: csv.RecordOptions { trim_cells: true },
  ) catch e {
    match e {
      csv.ParseError(failure) => fail failure.error()
      csv.RecordError(failure) => fail failure.error()
    }
  }
}

// Returns a list for each job in the file, whose rows may come in any order.
fn read_spreadsheet(bytes: [u8]) -> Map<Label, Teardown> {
  var uploads = Map<Label, Upload>()
  for Row { job, bench, model, year, part, quantity } in read_rows(bytes) {
    edit sent = uploads.get_or_insert(job, Upload { bench, model, year, lines: [] })
    if sent.bench != bench or sent.model != model or sent.year != year {
      fail about_job(job, error.bad_request("the job's rows differ in bench, model or year"))
    }

    sent.lines.push(Piece { part, quantity })
  }

  error.check(not uploads.is_empty(), "the file has no rows")
  var teardowns = Map<Label, Teardown>()
  for job, sent in uploads { teardowns[job] = sent.to_teardown(job) }
  teardowns
}

data Uploaded is Json { jobs: List<Label> }

// Saves all of the file's lists, or none.
fn upload_spreadsheet(caller: SignedIn<Text>, request: Request, file: http.Body) -> Response {
  teardowns = read_spreadsheet(file.bytes)
  database.write(request, caller, (state, tx) => {
    viewer = access.writing_staff(state, tx)
    for job, new in teardowns { save(edit state, viewer, job, new) }
    http.json_of(200, Uploaded { jobs: teardowns.keys() })
  })
}
