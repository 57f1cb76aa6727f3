// Giving the year of a job that's on back order. approvals_model.tests draws more such cases.
import tasks
import server/scenarios { kill, Reply, start, TestClient }
import ./helpers {
  accept_latest, accept_proposal, answer, backorders_of, cancel_backorder, deliver_in_full,
  deliver_short, give_year, hire, is_refused, open_shop, path_of, propose, upload_lists,
  with_server,
}

const catalog = `
  {
    "items": [
      {"sku": "BAND", "price": 30}, {"sku": "SOL-L", "price": 40}, {"sku": "PUMP-E", "price": 80}
    ],
    "replacements": [
      {"old_part": "SOL", "new_part": "SOL-L", "first_year": 1997},
      {"old_part": "PUMP", "new_part": "PUMP-E", "last_year": 1996}
    ]
  }
  `

fn new_shop(acme: Str = catalog) -> TestClient {
  owner = open_shop("ann")
  expect owner.put("/suppliers/acme", acme).status() == 204
  owner
}

// Leaves each job with SOL on back order, SOL-L rejected and a band on order. Returns the batch.
fn leave_waiting(owner: TestClient, jobs: List<Text> = ["101"]) -> Reply {
  for job in jobs {
    upload_lists(owner, ["{job},Left,4L60E,,BAND,1", "{job},Left,4L60E,,SOL,1"])
  }

  _ = answer(owner, propose(owner), reject: List.filled_by(jobs.size, number => Int(number)))
  batch = accept_latest(owner)
  expect batch.json_at("plan.total") == "{30 * jobs.size}.00"
  expect backorders_of(owner) == jobs.map(job => "{job} SOL 1")
  batch
}

// Returns each back order's year, as JSON.
fn years_shown(staff: TestClient) -> List<Text> {
  page = staff.get("/backorders")
  List.filled_by(page.int_at("backorders.size"), at => page.json_at("backorders.{at}.year"))
}

const one_solenoid = `[{"sku":"SOL-L","count":1,"price":40.00,"cost":40.00}]`

test "a given year settles a fit, and leaves the first batch as it was" with scenarios {
  with_server(() => {
    ann = new_shop()
    path = path_of(leave_waiting(ann))
    fixed: List<Text> = [path, "{path}/orders/acme", "{path}/sheet", "{path}/sheet.html", "/stock"]
    before = fixed.map(it => ann.get(it).body)

    expect give_year(ann, "101", 1997).status() == 204
    expect backorders_of(ann) == ["101 SOL 1"] and years_shown(ann) == ["1997"]
    kill()
    start([])
    expect backorders_of(ann) == ["101 SOL 1"] and years_shown(ann) == ["1997"]

    next = propose(ann)
    expect next.json_at("uncertain_fits") == "[]" and next.json_at("plan.total") == "40.00"
    expect next.json_at("plan.orders.0.lines") == one_solenoid
    expect accept_proposal(ann, next).status() == 201 and backorders_of(ann) == []
    expect fixed.map(it => ann.get(it).body) == before
  })
}

test "a given year can rule a replacement out, and can't be given again" with scenarios {
  with_server(() => {
    ann = new_shop()
    _ = leave_waiting(ann)
    expect give_year(ann, "101", 1996).status() == 204
    next = propose(ann)
    expect next.json_at("uncertain_fits") == "[]" and next.json_at("plan.total") == "0.00"
    expect next.text_at("plan.unavailable.0.listed") == "SOL"

    for year in [1997, 1996] { expect is_refused(give_year(ann, "101", year), "has_year") }
    expect years_shown(ann) == ["1996"] and ann.get("/proposal").body == next.body
  })
}

test "a year isn't given to a job whose list had one" with scenarios {
  with_server(() => {
    ann = new_shop()
    upload_lists(ann, ["101,Left,4L60E,1995,SOL,1", "102,Left,4L60E,1995,BAND,1"])
    _ = accept_latest(ann)
    expect is_refused(give_year(ann, "101", 1999), "has_year") and years_shown(ann) == ["1995"]
    expect give_year(ann, "102", 1999).status() == 404
  })
}

test "a year is given only by the owner, in range, to a job on back order" with scenarios {
  with_server(() => {
    ann = new_shop()
    _ = leave_waiting(ann)
    _ = propose(ann)
    expect give_year(hire(ann, "bo"), "101", 1999).status() == 403
    expect give_year(open_shop("cy"), "101", 1999).status() == 404
    for year in [1899, 2201] { expect give_year(ann, "101", year).status() == 400 }
    for body in [`{"job":"101","year":null}`, `{"job":"101"}`] {
      expect ann.post("/backorders/years", body).status() == 400
    }

    expect give_year(ann, "999", 1999).status() == 404
    expect ann.get("/proposal").json_at("is_current") == "true" and years_shown(ann) == ["null"]

    upload_lists(ann, ["103,Left,4L60E,,SOL,1"])
    expect give_year(ann, "103", 1999).status() == 404
    expect cancel_backorder(ann, "101", "SOL").status() == 204
    expect give_year(ann, "101", 1999).status() == 404
  })
}

test "a given year may be at either end of the range" with scenarios {
  year = each(1900, 2200)
  with_server(() => {
    ann = new_shop()
    _ = leave_waiting(ann)
    expect give_year(ann, "101", year).status() == 204 and years_shown(ann) == ["{year}"]
  })
}

test "a given year makes the proposal stale, and leaves other jobs alone" with scenarios {
  with_server(() => {
    ann = new_shop()
    _ = leave_waiting(ann, ["101", "102"])
    earlier = propose(ann)
    expect give_year(ann, "101", 1999).status() == 204
    expect is_refused(accept_proposal(ann, earlier), "stale")
    expect is_refused(answer(ann, earlier, approve: [0]), "stale")

    next = propose(ann)
    expect next.json_at("plan.orders.0.lines") == one_solenoid
    expect next.text_at("plan.needs.0.job") == "101"
    expect next.text_at("plan.needs.0.ordered.0.part") == "SOL-L"
    expect next.int_at("uncertain_fits.size") == 1 and next.text_at("uncertain_fits.0.job") == "102"
    expect next.json_at("uncertain_fits.0.is_approved") == "false"
    expect years_shown(ann) == ["1999", "null"]
  })
}

test "a given year drops an approval, so a supplier's doubt is asked about again" with scenarios {
  with_server(() => {
    ann = new_shop(catalog.replace("1997", `1997, "is_uncertain": true`))
    upload_lists(ann, ["101,Left,4L60E,,SOL,1"])
    _ = answer(ann, propose(ann), approve: [0])
    _ = deliver_short(ann, accept_latest(ann), [("SOL-L", 1)])
    expect give_year(ann, "101", 1999).status() == 204

    next = propose(ann)
    expect next.int_at("uncertain_fits.size") == 1 and next.int_at("uncertain_fits.0.year") == 1999
    expect next.json_at("uncertain_fits.0.is_approved") == "null"
    expect is_refused(accept_proposal(ann, next), "unreviewed")
    expect answer(ann, next, approve: [0]).status() == 204
    expect accept_latest(ann).json_at("plan.total") == "40.00"
  })
}

test "a given year is kept for a part that comes short later" with scenarios {
  with_server(() => {
    ann = new_shop()
    first = leave_waiting(ann)
    expect give_year(ann, "101", 1999).status() == 204
    expect accept_latest(ann).json_at("plan.total") == "40.00"
    expect deliver_short(ann, first, [("BAND", 1)]).status() == 204
    expect backorders_of(ann) == ["101 BAND 1"] and years_shown(ann) == ["1999"]
  })
}

test "a unit with an early pump can't be given a late year, even if it didn't come" with scenarios {
  is_missing = each(false, true)
  with_server(() => {
    ann = new_shop()
    upload_lists(ann, ["101,Left,4L60E,,PUMP,1", "101,Left,4L60E,,SOL,1"])
    _ = answer(ann, propose(ann), approve: [0], reject: [1])
    batch = accept_latest(ann)
    delivery = if is_missing {
      deliver_short(ann, batch, [("PUMP-E", 1)])
    } else {
      deliver_in_full(ann, batch)
    }

    expect delivery.status() == 204

    earlier = propose(ann)
    expect is_refused(give_year(ann, "101", 1997), "year_conflict")
    expect ann.get("/proposal").body == earlier.body and years_shown(ann).all(it => it == "null")
    expect propose(ann).json_at("uncertain_fits") == earlier.json_at("uncertain_fits")

    expect give_year(ann, "101", 1996).status() == 204
    expect accept_latest(ann).status() == 201 and backorders_of(ann) == ["101 SOL 1"]
    expect is_refused(give_year(ann, "101", 1997), "has_year")
  })
}

test "when two years race with an answer, one year counts and the answer goes" with scenarios {
  with_server(() => {
    ann = new_shop()
    _ = leave_waiting(ann)
    earlier = propose(ann)
    statuses = simulate(only: [], () => tasks.map_index(3, i => match i {
      0 => give_year(ann, "101", 1998).status()
      1 => give_year(ann, "101", 1999).status()
      else => answer(ann, earlier, reject: [0]).status()
    }))

    expect statuses[..2].sorted() == [204, 409]
    expect years_shown(ann) == [if statuses[0] == 204 { "1998" } else { "1999" }]
    expect propose(ann).json_at("uncertain_fits") == "[]"
  })
}

test "when an early year races with a batch for a late part, only one counts" with scenarios {
  with_server(() => {
    ann = new_shop()
    _ = leave_waiting(ann)
    _ = answer(ann, propose(ann), approve: [0])
    proposal = propose(ann)
    statuses = simulate(only: [], () => tasks.map_index(2, i => match i {
      0 => give_year(ann, "101", 1996).status()
      else => accept_proposal(ann, proposal).status()
    }))

    expect statuses == [204, 409] or statuses == [404, 201]
    expect backorders_of(ann).size == if statuses[0] == 204 { 1 } else { 0 }
  })
}

test "whatever fails, a year is saved along with dropping the answers" with scenarios {
  with_server(() => {
    ann = new_shop()
    _ = leave_waiting(ann)
    retrying = ann.with_header("idempotency-key", "k")
    first = simulate(() => give_year(retrying, "101", 1999))

    is_saved = years_shown(ann) == ["1999"]
    if first.end is :status(204) { expect is_saved }
    expect propose(ann).int_at("uncertain_fits.size") == if is_saved { 0 } else { 1 }

    expect give_year(retrying, "101", 1999).status() == 204
    expect backorders_of(ann) == ["101 SOL 1"] and years_shown(ann) == ["1999"]
  })
}
