// What an answer about an uncertain fit covers. approvals_model.tests draws more such cases.
import tasks
import server/scenarios { Reply, TestClient }
import ./helpers {
  accept_latest, accept_proposal, answer, backorders_of, cancel_backorder, deliver_in_full,
  deliver_short, is_refused, open_shop, propose, upload_lists, with_server,
}

const plug = `{"old_part":"SOL","new_part":"SOL-L","is_uncertain":true,"note":"Check the plug"}`

const early = `{"old_part":"PUMP","new_part":"PUMP-E","last_year":1996}`
const late = `{"old_part":"SOL","new_part":"SOL-L","first_year":1997}`

const acme_items = `
  [{"sku":"PUMP-E","price":80},{"sku":"PUMP-F","price":70},{"sku":"SOL-L","price":40}]
  `

fn announce(owner: TestClient, supplier: Str, replacements: [Str], items: Str = "[]") {
  catalog = `{"items":` + items + `,"replacements":[` + replacements.join(",") + "]}"
  expect owner.put("/suppliers/{supplier}", catalog).status() == 204
}

fn upload(owner: TestClient, parts: Str, year: Str = "", model: Str = "4L60E", job: Str = "101") {
  upload_lists(owner, parts.words().map(part => "{job},Left,{model},{year},{part},1"))
}

// Returns the owner of a shop whose job 101 lists these parts.
fn shop_with(replacements: [Str], parts: Str, year: Str = "") -> TestClient {
  owner = open_shop("ann")
  announce(owner, "acme", replacements, acme_items)
  upload(owner, parts, year)
  owner
}

// Approves each fit of a new proposal, and returns that proposal.
fn approve_all(owner: TestClient) -> Reply {
  proposal = propose(owner)
  numbers = List.filled_by(proposal.int_at("uncertain_fits.size"), number => Int(number))
  expect answer(owner, proposal, approve: numbers).status() == 204
  proposal
}

// A new proposal's `is_approved` for its first fit, and its total.
fn outcome(owner: TestClient) -> Text {
  proposal = propose(owner)
  "{proposal.json_at("uncertain_fits.0.is_approved")} {proposal.json_at("plan.total")}"
}

test "an approval goes when the model changes, and can't be given late" with scenarios {
  with_server(() => {
    ann = shop_with([plug], "SOL", "1999")
    about_4l60e = approve_all(ann)
    upload(ann, "SOL", "1999", "4L80E")
    expect is_refused(answer(ann, about_4l60e, approve: [0]), "stale")
    expect outcome(ann) == "null 0.00"
  })
}

test "an approval goes when its part is no longer listed, and can't be given late" with scenarios {
  with_server(() => {
    ann = shop_with([plug], "SOL", "1999")
    about_solenoid = approve_all(ann)
    upload(ann, "BAND", "1999")
    expect is_refused(answer(ann, about_solenoid, approve: [0]), "stale")
    upload(ann, "SOL", "1999")
    expect outcome(ann) == "null 0.00"
  })
}

test "a question shows each supplier's warning, once" with scenarios {
  with_server(() => {
    ann = shop_with([plug], "SOL", "1999")
    announce(ann, "best", [plug])
    announce(ann, "core", [plug.replace("Check the plug", "Not with the PWM valve body")])
    proposal = propose(ann)
    expect proposal.contains("Not with the PWM valve body")
    expect proposal.int_at("uncertain_fits.size") == 1
    expect proposal.text_at("uncertain_fits.0.note") == "Check the plug"

    doubt =
      `{"old_part":"SOL","first_year":null,"last_year":null,"reason":"supplier_unsure","note":`
    expect proposal.json_at("uncertain_fits.0.doubts")
      == "[" + doubt + `"Check the plug"},` + doubt + `"Not with the PWM valve body"}]`
  })
}

test "an approval outlasts new prices, but not a new doubt" with scenarios {
  with_server(() => {
    ann = shop_with([late], "SOL")
    _ = approve_all(ann)
    announce(ann, "acme", [late], acme_items.replace("40", "45"))
    expect outcome(ann) == "true 45.00"

    announce(ann, "acme", [late.replace("1997", "2006")], acme_items)
    expect outcome(ann) == "null 0.00"
    proposal = propose(ann)
    expect proposal.text_at("plan.unavailable.0.listed") == "SOL"
    expect is_refused(accept_proposal(ann, proposal), "unreviewed")
  })
}

test "a rejection stands whatever the catalogs say" with scenarios {
  with_server(() => {
    ann = shop_with([late], "SOL")
    expect answer(ann, propose(ann), reject: [0]).status() == 204
    announce(ann, "acme", [late], acme_items.replace("40", "45"))
    expect outcome(ann) == "false 0.00"
    announce(ann, "acme", [late.replace("1997", "2006")], acme_items)
    expect outcome(ann) == "false 0.00"
  })
}

test "a late approval covers only the doubts in the proposal that it answers" with scenarios {
  with_server(() => {
    ann = shop_with([late], "SOL")
    from_1997 = propose(ann)
    announce(ann, "acme", [late.replace("1997", "2006")], acme_items)
    expect answer(ann, from_1997, approve: [0]).status() == 204
    expect approve_all(ann).json_at("uncertain_fits.0.is_approved") == "null"
    expect outcome(ann) == "true 40.00"
    expect propose(ann).text_at("plan.needs.0.ordered.0.part") == "SOL-L"
  })
}

test "an approval that races with a new catalog never covers its doubt" with scenarios {
  with_server(() => {
    ann = shop_with([late], "SOL")
    from_1997 = propose(ann)
    _ = simulate(only: [], () => tasks.map_index(2, i => {
      if i == 0 {
        announce(ann, "acme", [late.replace("1997", "2006")], acme_items)
      } else {
        expect answer(ann, from_1997, approve: [0]).status() == 204
      }
    }))

    expect outcome(ann) == "null 0.00"
  })
}

// A new proposal's total and its year conflicts.
fn conflicts(owner: TestClient) -> Text {
  proposal = propose(owner)
  proposal.json_at("plan.total") + " " + proposal.json_at("year_conflicts")
}

test "early and late parts aren't accepted for one unit, until one is rejected" with scenarios {
  with_server(() => {
    ann = shop_with([early, late], "PUMP SOL")
    _ = approve_all(ann)
    both = propose(ann)
    expect is_refused(accept_proposal(ann, both), "year_conflict")
    expect ann.get("/proposal").body == both.body
      and ann.get("/batches").int_at("batches.size") == 0
    expect conflicts(ann) == `120.00 ["101"]`

    expect answer(ann, propose(ann), reject: [0]).status() == 204
    expect conflicts(ann) == "40.00 []"
    proposal = propose(ann)
    expect proposal.text_at("plan.unavailable.0.listed") == "PUMP"
    expect accept_proposal(ann, proposal).status() == 201
  })
}

test "early and late parts don't conflict if their years meet, or in two units" with scenarios {
  with_server(() => {
    ann = shop_with([early, late], "PUMP SOL")
    match each(0..3) {
      0 => announce(ann, "acme", [early.replace("1996", "1997"), late], acme_items)
      1 => {
        upload(ann, "PUMP")
        upload(ann, "SOL", job: "102")
      }
      else => {
        again = early.replace("1996", `2005,"first_year":2001`)
        announce(ann, "acme", [early, late, again], acme_items)
        expect propose(ann).int_at("uncertain_fits.0.doubts.size") == 2
      }
    }

    expect approve_all(ann).int_at("uncertain_fits.size") == 2
    expect conflicts(ann) == "120.00 []"
    expect accept_latest(ann).status() == 201
  })
}

test "one chain of replacements can have a year conflict, until the year is given" with scenarios {
  with_server(() => {
    ann = shop_with([early, `{"old_part":"PUMP-E","new_part":"PUMP-F","first_year":1997}`], "PUMP")
    _ = approve_all(ann)
    expect conflicts(ann) == `70.00 ["101"]`

    upload(ann, "PUMP", "1995")
    expect conflicts(ann) == "80.00 []"
    proposal = propose(ann)
    expect proposal.int_at("uncertain_fits.size") == 0
    expect proposal.text_at("plan.needs.0.ordered.0.part") == "PUMP-E"
  })
}

test "stale and unreviewed come before a year conflict" with scenarios {
  with_server(() => {
    ann = shop_with([early, late], "PUMP SOL")
    _ = approve_all(ann)
    reviewed = propose(ann)
    upload(ann, "SOL", job: "102")
    expect is_refused(accept_proposal(ann, reviewed), "stale")
    expect conflicts(ann) == `120.00 ["101"]`
    expect is_refused(accept_latest(ann), "unreviewed")
  })
}

test "a rejection carries over to a back order, and the owner can change it" with scenarios {
  with_server(() => {
    ann = shop_with([plug], "SOL", "1999")
    _ = answer(ann, propose(ann), reject: [0])
    expect accept_latest(ann).status() == 201 and outcome(ann) == "false 0.00"

    expect is_refused(accept_proposal(ann, approve_all(ann)), "stale")
    expect outcome(ann) == "true 40.00"
  })
}

test "a back order that's been cancelled can't be answered about" with scenarios {
  parts = each("SOL", "SOL DRUM")
  with_server(() => {
    ann = shop_with([], parts, "1999")
    _ = accept_latest(ann)
    announce(ann, "acme", [plug], acme_items)
    proposal = propose(ann)
    expect is_refused(accept_proposal(ann, proposal), "unreviewed")
    _ = cancel_backorder(ann, "101", "SOL")
    expect is_refused(answer(ann, proposal, approve: [0]), "stale")
  })
}

test "a back order has to suit the years that its job's earlier batches left" with scenarios {
  with_server(() => {
    ann = shop_with([early], "PUMP SOL")
    _ = approve_all(ann)
    expect accept_latest(ann).json_at("plan.total") == "80.00"
    expect backorders_of(ann) == ["101 SOL 1"]

    announce(ann, "acme", [late], acme_items)
    _ = approve_all(ann)
    expect conflicts(ann) == `40.00 ["101"]` and is_refused(accept_latest(ann), "year_conflict")

    expect answer(ann, propose(ann), reject: [0]).status() == 204
    expect conflicts(ann) == "0.00 []" and accept_latest(ann).status() == 201
    expect backorders_of(ann) == ["101 SOL 1"]

    // That batch would have suited any year, but the first one still counts.
    _ = approve_all(ann)
    expect conflicts(ann) == `40.00 ["101"]`
    upload(ann, "PUMP", job: "102")
    _ = cancel_backorder(ann, "101", "SOL")
    expect conflicts(ann) == "0.00 []"
  })
}

test "a back order needs to suit only one year that its job's batches left" with scenarios {
  with_server(() => {
    ann = shop_with([early], "PUMP SOL")
    _ = approve_all(ann)
    _ = accept_latest(ann)
    announce(ann, "acme", [late.replace("1997", "1996")], acme_items)
    _ = approve_all(ann)
    expect conflicts(ann) == "40.00 []" and accept_latest(ann).json_at("plan.total") == "40.00"
  })
}

test "a batch of back orders narrows the years that their job could be" with scenarios {
  with_server(() => {
    ann = shop_with([], "PUMP SOL")
    _ = accept_latest(ann)
    for (replacement, status) in [(early, 201), (late, 409)] {
      announce(ann, "acme", [replacement], acme_items)
      _ = approve_all(ann)
      expect accept_latest(ann).status() == status
    }

    expect conflicts(ann) == `40.00 ["101"]`
  })
}

test "an approval carries over to a part that didn't come, until a new doubt" with scenarios {
  with_server(() => {
    ann = shop_with([late], "SOL")
    _ = approve_all(ann)
    expect deliver_short(ann, accept_latest(ann), [("SOL-L", 1)]).status() == 204
    expect backorders_of(ann) == ["101 SOL 1"]
    expect ann.get("/backorders").json_at("backorders.0.year") == "null"
    expect outcome(ann) == "true 40.00"

    announce(ann, "acme", [late.replace("1997", "2006")], acme_items)
    expect outcome(ann) == "null 0.00" and is_refused(accept_latest(ann), "unreviewed")
    _ = approve_all(ann)
    expect accept_latest(ann).json_at("plan.total") == "40.00"
  })
}

test "a part that comes short is held to the years of its job's later batches" with scenarios {
  with_server(() => {
    ann = shop_with([`{"old_part":"PUMP","new_part":"PUMP-E"}`], "PUMP SOL")
    first = accept_latest(ann)
    announce(ann, "acme", [late], acme_items)
    _ = approve_all(ann)
    expect deliver_in_full(ann, accept_latest(ann)).status() == 204

    expect deliver_short(ann, first, [("PUMP-E", 1)]).status() == 204
    announce(ann, "acme", [early], acme_items)
    _ = approve_all(ann)
    expect conflicts(ann) == `80.00 ["101"]`
  })
}
