// What an answer about an uncertain fit covers. approvals_model.tests draws more such cases.
import server/scenarios { Reply, TestClient }
import ./helpers { accept_proposal, answer, open_shop, with_server }

const plug = `{"old_part":"SOL","new_part":"SOL-L","is_uncertain":true,"note":"Check the plug"}`

const late = `{"old_part":"SOL","new_part":"SOL-L","first_year":1997}`

const acme_items = `
  [{"sku":"PUMP-E","price":80},{"sku":"PUMP-F","price":70},{"sku":"SOL-L","price":40}]
  `

fn announce(owner: TestClient, supplier: Str, replacements: [Str], items: Str = "[]") {
  catalog = `{"items":` + items + `,"replacements":[` + replacements.join(",") + "]}"
  expect owner.put("/suppliers/{supplier}", catalog).status() == 204
}

fn upload(owner: TestClient, parts: Str, year: Str = "", model: Str = "4L60E", job: Str = "101") {
  rows = parts.words().map(part => "{job},Left,{model},{year},{part},1\n")
  expect owner.post("/lists", "job,bench,model,year,part,quantity\n" + rows.join(""), :text)
      .status()
    == 200
}

// Returns the owner of a shop whose job 101 lists these parts.
fn shop_with(replacements: [Str], parts: Str, year: Str = "") -> TestClient {
  owner = open_shop("ann")
  announce(owner, "acme", replacements, acme_items)
  upload(owner, parts, year)
  owner
}

fn propose(owner: TestClient) -> Reply { owner.post("/proposal", "") }

// Approves each fit of a new proposal, and returns that proposal.
fn approve_all(owner: TestClient) -> Reply {
  proposal = propose(owner)
  numbers = List.filled_by(proposal.int_at("uncertain_fits.size"), number => Int(number))
  expect answer(owner, proposal, approve: numbers).status() == 204
  proposal
}

// A new proposal's `is_approved` for its first fit, and its total.
fn outcome(owner: TestClient) -> Text {
  proposal = propose(owner)
  "{proposal.json_at("uncertain_fits.0.is_approved")} {proposal.json_at("plan.total")}"
}

fn is_refused(reply: Reply, code: Str) -> Bool {
  reply.status() == 409 and reply.text_at("error") == code
}

test "an approval goes when the model changes, and can't be given late" with scenarios {
  with_server(() => {
    ann = shop_with([plug], "SOL", "1999")
    about_4l60e = approve_all(ann)
    upload(ann, "SOL", "1999", "4L80E")
    expect is_refused(answer(ann, about_4l60e, approve: [0]), "stale")
    expect outcome(ann) == "null 0.00"
  })
}

test "an approval goes when its part is no longer listed, and can't be given late" with scenarios {
  with_server(() => {
    ann = shop_with([plug], "SOL", "1999")
    about_solenoid = approve_all(ann)
    upload(ann, "BAND", "1999")
    expect is_refused(answer(ann, about_solenoid, approve: [0]), "stale")
    upload(ann, "SOL", "1999")
    expect outcome(ann) == "null 0.00"
  })
}

test "a question shows each supplier's warning, once" with scenarios {
  with_server(() => {
    ann = shop_with([plug], "SOL", "1999")
    announce(ann, "best", [plug])
    announce(ann, "core", [plug.replace("Check the plug", "Not with the PWM valve body")])
    proposal = propose(ann)
    expect proposal.contains("Not with the PWM valve body")
    expect proposal.int_at("uncertain_fits.size") == 1
    expect proposal.text_at("uncertain_fits.0.note") == "Check the plug"

    doubt =
      `{"old_part":"SOL","first_year":null,"last_year":null,"reason":"supplier_unsure","note":`
    expect proposal.json_at("uncertain_fits.0.doubts")
      == "[" + doubt + `"Check the plug"},` + doubt + `"Not with the PWM valve body"}]`
  })
}

test "an approval outlasts new prices, but not a new doubt" with scenarios {
  with_server(() => {
    ann = shop_with([late], "SOL")
    _ = approve_all(ann)
    announce(ann, "acme", [late], acme_items.replace("40", "45"))
    expect outcome(ann) == "true 45.00"

    announce(ann, "acme", [late.replace("1997", "2006")], acme_items)
    expect outcome(ann) == "null 0.00"
    proposal = propose(ann)
    expect proposal.text_at("plan.unavailable.0.listed") == "SOL"
    expect is_refused(accept_proposal(ann, proposal), "unreviewed")
  })
}

test "a rejection stands whatever the catalogs say" with scenarios {
  with_server(() => {
    ann = shop_with([late], "SOL")
    expect answer(ann, propose(ann), reject: [0]).status() == 204
    announce(ann, "acme", [late], acme_items.replace("40", "45"))
    expect outcome(ann) == "false 0.00"
    announce(ann, "acme", [late.replace("1997", "2006")], acme_items)
    expect outcome(ann) == "false 0.00"
  })
}

test "a late approval covers only the doubts in the proposal that it answers" with scenarios {
  with_server(() => {
    ann = shop_with([late], "SOL")
    from_1997 = propose(ann)
    announce(ann, "acme", [late.replace("1997", "2006")], acme_items)
    expect answer(ann, from_1997, approve: [0]).status() == 204
    expect approve_all(ann).json_at("uncertain_fits.0.is_approved") == "null"
    expect outcome(ann) == "true 40.00"
    expect propose(ann).text_at("plan.needs.0.ordered.0.part") == "SOL-L"
  })
}
